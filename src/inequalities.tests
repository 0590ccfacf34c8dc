test "parts can't all be 0" {
  expect not is_unsolvable([], 1) and not is_unsolvable([[0]], 1)
  expect is_unsolvable([[-1]], 1) and is_unsolvable([], 0)
}

type Small = Int where -3 <= it <= 3

// If there's any solution, there's one at a corner, whose parts are determinants of at most 18.
fn has_small_solution(rows: [Row]) -> Bool {
  for x in 0..=18 {
    for y in 0..=18 {
      for z in 0..=18 {
        if x + y + z > 0 and rows.all(row => x * row[0] + y * row[1] + z * row[2] >= 0) {
          return true
        }
      }
    }
  }

  false
}

test "matches trying all small parts" (drawn: [[Small; 3]; 4]) {
  rows: List<Row> = drawn[..].map(row => row[..].map(number => Int(number)))
  expect is_unsolvable(rows, 3) == not has_small_solution(rows)
}
