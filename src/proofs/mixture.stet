// Why a mixture that keeps a limit or a most satisfies its row. The sums are over the first `count`
// parts.
part of mixture

proof fn spares_add_up(parts: [Int], contents: [Content], limit: Limit, row: [Int], count: Int) {
  require 0 <= count <= parts.size, parts.size == contents.size, parts.size == row.size

  spec sign = if limit.side is :min { 1 } else { -1 }

  require every at, spare in row { spare == sign * (contents[at].units - limit.bound.units) }

  claim sign * range_list(0, count).sum(at => parts[at] * row[at])
    == range_list(0, count).sum(at => parts[at] * contents[at].units)
      - limit.bound.units * parts[..count].sum()

  if count > 0 { spares_add_up(parts, contents, limit, row, count - 1) }
}

proof fn room_adds_up(
  parts: [Int],
  ingredient: Size,
  most: Int,
  batch: Int,
  row: [Int],
  count: Int,
) {
  require 0 <= count <= parts.size, parts.size == row.size
  require every at, room in row {
    room == if at == ingredient { most - batch } else { most }
  }

  claim range_list(0, count).sum(at => parts[at] * row[at])
    == most * parts[..count].sum() - if ingredient < count { parts[ingredient] * batch } else { 0 }

  if count > 0 { room_adds_up(parts, ingredient, most, batch, row, count - 1) }
}
