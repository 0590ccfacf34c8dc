// Decides, in exact arithmetic, whether any parts satisfy a list of inequalities.
//
// If none do, then some sum of multiples of the inequalities is negative for every unknown (Ville's
// theorem). A simplex method proposes those multiples, and a proved check decides.
part proofs/inequalities

import big { Integer, Nat }

// Parts satisfy a row if its numbers, weighted by them, add up to 0 or more.
pub type Row = List<Int>

pub spec fn satisfies(parts: [Int], row: [Int]) -> Bool {
  row.size == parts.size and range_list(0, parts.size).sum(at => parts[at] * row[at]) >= 0
}

pub spec fn solves(parts: [Int], rows: [Row]) -> Bool {
  (every part in parts { part >= 0 })
    and parts.sum() > 0
    and every row in rows { satisfies(parts, row) }
}

pub fn is_unsolvable(rows: [Row], unknowns: Size) -> Bool {
  require every row in rows { row.size == unknowns }
  claim if result {
    every parts: List<Int> { not (parts.size == unknowns and solves(parts, rows)) }
  }

  factors = refuting_factors(rows, unknowns) else return false
  if not refutes(factors, rows, unknowns) { panic("the simplex method is exact") }
  true
}

spec fn weighted(parts: [Int], totals: [Integer]) -> Int {
  range_list(0, min(parts.size, totals.size)).sum(at => parts[at] * totals[at].value())
}

// Whether the rows, each times its factor, add up to a row that's negative throughout.
fn refutes(factors: [Nat], rows: [Row], unknowns: Size) -> Bool {
  require factors.size == rows.size, every row in rows { row.size == unknowns }
  claim if result {
    every parts: List<Int> { not (parts.size == unknowns and solves(parts, rows)) }
  }

  zero = Integer.from_int(0)
  var totals = List.filled(unknowns, zero)
  for at, row in rows {
    invariant every parts: List<Int> {
      if solves(parts, rows) { weighted(parts, totals) >= 0 }
    }

    totals = with_multiple(totals, factors[at].to_integer(), row)
  }

  if not totals.all(total => total.compare(zero) < 0) { return false }
  prove every parts: List<Int> { not (parts.size == unknowns and solves(parts, rows)) } by {
    if parts.size == unknowns and solves(parts, rows) { negatives_add_up(parts, totals, unknowns) }
  }

  true
}

fn with_multiple(totals: [Integer], factor: Integer, row: Row) -> List<Integer> {
  require totals.size == row.size, factor.sign() >= 0
  claim result.size == totals.size
  claim every parts: List<Int> {
    if satisfies(parts, row) { weighted(parts, result) >= weighted(parts, totals) }
  }

  sums = List.filled_by(totals.size, at => totals[at].add(factor.mul_int(row[at])))
  prove every parts: List<Int> {
    if satisfies(parts, row) { weighted(parts, sums) >= weighted(parts, totals) }
  } by {
    multiples_add_up(parts, totals, factor.value(), row, sums, row.size)
  }

  sums
}

// The variables are the unknowns, each row's sum, and how far the unknowns' total is above 1. None
// may be negative. Line r gives `basic[r]`, times the divisor, in terms of the `nonbasic`
// variables, and ends with a constant.
type Tableau {
  basic: List<Size>,
  nonbasic: List<Size>,
  lines: List<List<Integer>>,
  divisor: Integer,  // It's positive.
}

// Returns none if the rows can be satisfied. Taking the lowest variable each time can't cycle
// (Bland's rule).
fn refuting_factors(rows: [Row], unknowns: Size) -> List<Nat>? {
  var tableau = Tableau(rows, unknowns)
  loop {
    line = try lowest_where(tableau.basic, at => tableau.lines[at][unknowns].sign() < 0)
    column = lowest_where(tableau.nonbasic, at => tableau.lines[line][at].sign() > 0)
      else return List.filled_by(rows.size, row => tableau.factor(line, unknowns + row))
    tableau.pivot(line, column)
  }
}

// The position of the lowest variable, of those whose positions pass the test.
fn lowest_where(variables: [Size], test: fn(Size) -> Bool) -> Size? {
  List.filled_by(variables.size, at => Size(at)).filter(test).min_by(at => variables[at])
}

fn Tableau.new(rows: [Row], unknowns: Size) -> Tableau {
  lines = rows.map(row => row + [0]) + [List.filled(unknowns, 1) + [-1]]
  Tableau {
    basic: List.filled_by(lines.size, at => Size(unknowns + at)),
    nonbasic: List.filled_by(unknowns, at => Size(at)),
    lines: lines.map(line => line.map(Integer.from_int)),
    divisor: Integer.from_int(1),
  }
}

// How many times a variable is counted in a line that's negative, and that nothing can raise.
fn Tableau.factor(self, line: Size, variable: Size) -> Nat {
  if variable == @basic[line] { return @divisor.magnitude }
  column = @nonbasic.find(variable) else return Nat.zero()
  @lines[line][column].magnitude
}

// Has the line's variable and the column's change places. Every division is exact (Bareiss's
// method), which keeps the numbers short.
fn Tableau.pivot(edit self, line: Size, column: Size) {
  weight = copy @lines[line][column]
  var solved = @lines[line].map(other => other.neg())
  solved[column] = @divisor
  for at, edit other in @lines {
    if at == line { continue }
    times = replace(edit other[column], Integer.from_int(0))
    for place, edit number in other {
      sum = number.mul(weight).add(times.mul(solved[place]))
      number = sum.div_rem_truncated(@divisor)?.quotient else panic("the divisor is positive")
    }
  }

  @lines[line] = solved
  @divisor = weight
  @basic[line] = replace(edit @nonbasic[column], @basic[line])
}
