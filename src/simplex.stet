// Minimizes a linear cost by the dual simplex method, with bounds on variables and constraints.
//
// The dual method suits feed, which has few variables and many limits: it starts from the cheapest
// point, and mends one broken bound at a time. It can also carry on after a bound is tightened.
import math

// The end of its range at which a variable is cheapest has to be finite.
pub data Variable { cost: F64, low: F64, high: F64 }

// Bounds on a weighted sum of all the variables.
pub data Constraint { weights: List<F64>, low: F64, high: F64 }

// `stalled` means that rounding errors kept the solver from finding out.
pub type Outcome = optimal | infeasible | stalled

// Callers scale their problems so that the numbers that matter are near 1.
pub const tolerance = 1e-9

// Each constraint's sum counts as one more variable, numbered after the caller's. Row r of the
// tableau gives the variable `basic[r]` in terms of the `nonbasic` ones, which are each at a bound.
pub type Solver {
  variables: List<Variable>,
  values: List<F64>,
  basic: List<Size>,
  nonbasic: List<Size>,
  tableau: List<F64>,
  reduced_costs: List<F64>,
}

pub fn Solver.new(variables: [Variable], constraints: [Constraint]) -> Solver {
  require every constraint in constraints { constraint.weights.size == variables.size }

  cheapest =
    variables.map(variable => if variable.cost < 0.0 { variable.high } else { variable.low })
  var solver = Solver {
    variables: copy variables,
    values: cheapest,
    basic: List.filled_by(constraints.size, row => Size(variables.size + row)),
    nonbasic: List.filled_by(variables.size, column => Size(column)),
    tableau: [],
    reduced_costs: variables.map(variable => variable.cost),
  }

  for constraint in constraints {
    solver.variables.push(Variable { cost: 0.0, low: constraint.low, high: constraint.high })
    solver.values.push(math.dot(constraint.weights, cheapest))
    solver.tableau.extend(constraint.weights)
  }

  solver
}

pub fn Solver.value(self, variable: Size) -> F64 { @values[variable] }

pub fn Solver.variable(self, variable: Size) -> Variable { @variables[variable] }

pub fn Solver.cost(self) -> F64 {
  var total = 0.0
  for at in 0..@nonbasic.size { total += @variables[at].cost * @values[at] }
  total
}

// Narrows a variable's range. The next `solve` starts from the last one's answer.
pub fn Solver.restrict(edit self, variable: Size, low: F64, high: F64) {
  require @variables[variable].low <= low <= high <= @variables[variable].high

  @variables[variable].low = low
  @variables[variable].high = high
  if @nonbasic.find(variable) is some(column) { @move(column, @values[variable].clamp(low, high)) }
}

pub fn Solver.solve(edit self) -> Outcome {
  for pivots in 0..50 * (@variables.size + 1) {
    // Bland's rule is slow, but it can't cycle, so it takes over if the quick rules go on too long.
    by_blands_rule = pivots > 5 * @variables.size
    row = @leaving_row(by_blands_rule) else return :optimal
    column = @entering_column(row, by_blands_rule) else return :infeasible
    @pivot(row, column)
  }

  :stalled
}

fn Solver.row(self, row: Size) -> [F64] { @tableau.chunk(row, @nonbasic.size) }

pub fn Solver.nearest_in_range(self, variable: Size) -> F64 {
  @values[variable].clamp(@variables[variable].low, @variables[variable].high)
}

// The row whose broken bound is farthest from the current point, or none if no bound is broken.
fn Solver.leaving_row(self, by_blands_rule: Bool) -> Size? {
  var best: Size? = none, best_score = -F64.infinity()
  for row, variable in @basic {
    gap = @nearest_in_range(variable) - @values[variable]
    if gap.abs() <= tolerance { continue }
    score = if by_blands_rule {
      -F64(variable)
    } else {
      gap * gap / (1.0 + math.dot(@row(row), @row(row)))
    }

    if score > best_score { (best, best_score) = (row, score) }
  }

  best
}

// The column that mends this row most cheaply, or none if nothing can. Among near ties it takes the
// largest pivot, which keeps rounding errors small (Harris's test).
fn Solver.entering_column(self, row: Size, by_blands_rule: Bool) -> Size? {
  var cheapest = F64.infinity()
  @each_helpful_column(row, (_, gain, cost) => {
    cheapest = min(cheapest, (cost + tolerance) / gain)
  })

  var best: Size? = none, best_score = -F64.infinity()
  @each_helpful_column(row, (column, gain, cost) => {
    score = if by_blands_rule { -F64(@nonbasic[column]) } else { gain }
    if cost / gain <= cheapest and score > best_score { (best, best_score) = (column, score) }
  })

  best
}

// Visits each column that moves the row toward its range as it leaves its own bound, with how far
// a unit of it moves the row, and what that costs.
fn Solver.each_helpful_column(self, row: Size, visit: fn(Size, F64, F64)) {
  leaving = @basic[row]
  wanted = if @values[leaving] < @variables[leaving].low { 1.0 } else { -1.0 }
  for column, weight in @row(row) {
    variable = @variables[@nonbasic[column]]
    if variable.low == variable.high { continue }
    direction = if @values[@nonbasic[column]] == variable.low { 1.0 } else { -1.0 }
    gain = weight * direction * wanted
    if gain > tolerance {
      visit(column, gain, max(@reduced_costs[column] * direction, 0.0))
    }
  }
}

// Gives a nonbasic variable a new value, and has the basic ones follow.
fn Solver.move(edit self, column: Size, value: F64) {
  change = value - @values[@nonbasic[column]]
  @values[@nonbasic[column]] = value
  for row, variable in @basic {
    @values[variable] += change * @tableau[row * @nonbasic.size + column]
  }
}

// Brings the row's variable to its bound by moving the column's, and has the two change places.
fn Solver.pivot(edit self, row: Size, column: Size) {
  leaving = @basic[row]
  weight = @row(row)[column]
  bound = @nearest_in_range(leaving)
  @move(column, @values[@nonbasic[column]] + (bound - @values[leaving]) / weight)
  @values[leaving] = bound
  @basic[row] = replace(edit @nonbasic[column], leaving)

  var solved = @row(row).map(other => -other / weight)
  solved[column] = 1.0 / weight
  width = solved.size
  for at in 0..@basic.size {
    substitute(edit @tableau[at * width..(at + 1) * width], column, solved)
  }

  @tableau[row * width..(row + 1) * width].copy_from(solved)
  substitute(edit @reduced_costs, column, solved)
}

// Replaces the variable in one column of a sum by the expression that it equals.
simd fn substitute(edit sum: [F64], column: Size, expression: [F64]) {
  require sum.size == expression.size

  weight = replace(edit sum[column], 0.0)
  if weight == 0.0 { return }
  for at in 0..sum.size { sum[at] += weight * expression[at] }
}
