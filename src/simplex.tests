import random

type Small = Int where -3 <= it <= 3

// The points where a * x + b * y >= c.
data HalfPlane { a: Small, b: Small, c: Small }

const square: List<HalfPlane> = [
  HalfPlane { a: 1, b: 0, c: 0 },
  HalfPlane { a: 0, b: 1, c: 0 },
  HalfPlane { a: -1, b: 0, c: -3 },
  HalfPlane { a: 0, b: -1, c: -3 },
]

// Tries every point where two edges cross.
fn cheapest_corner(costs: (Small, Small), planes: [HalfPlane]) -> F64? {
  var corners = List<F64>()
  for p in planes {
    for q in planes {
      (x, y, divisor) = (p.c * q.b - p.b * q.c, p.a * q.c - p.c * q.a, p.a * q.b - p.b * q.a)
      if divisor > 0 and planes.all(r => r.a * x + r.b * y >= r.c * divisor) {
        corners.push(F64(costs.0 * x + costs.1 * y) / F64(divisor))
      }
    }
  }

  corners.min_by(cost => cost)
}

fn finds(edit solver: Solver, cheapest: F64?) -> Bool {
  outcome = solver.solve()
  cost = cheapest else return outcome == :infeasible
  outcome == :optimal and (solver.cost() - cost).abs() < 1e-7
}

test "finds the cheapest corner, before and after a range is narrowed" (
  costs: (Small, Small),
  planes: [HalfPlane; 3],
) {
  var solver = Solver(
    [costs.0, costs.1].map(cost => Variable { cost: F64(cost), low: 0.0, high: 3.0 }),
    planes.map(p => Constraint {
      weights: [F64(p.a), F64(p.b)],
      low: F64(p.c),
      high: F64.infinity(),
    }),
  )
  var edges = copy square
  edges.extend(planes)
  expect finds(edit solver, cheapest_corner(costs, edges))

  solver.restrict(0, 1.0, 2.0)
  edges.extend([HalfPlane { a: 1, b: 0, c: 1 }, HalfPlane { a: -1, b: 0, c: -2 }])
  expect finds(edit solver, cheapest_corner(costs, edges))
}

// A point is optimal if the costs are a sum of constraints that it just meets. Far more of them
// pass through it than there are variables, which is what makes a simplex method cycle.
test "finds a planted optimum among many ties" (seed: u32) {
  var rng = random.new(seed), costs = List.filled(15, 0.0), constraints = List<Constraint>()
  optimum = List.filled_by(15, _ => F64(rng.between(0, 3)))
  for _ in 0..60 {
    weights = List.filled_by(15, _ => F64(rng.between(-2, 2)))
    sum = math.dot(weights, optimum)
    slack = F64(rng.below(2))
    if slack == 0.0 and rng.chance(0.1) {
      for at, weight in weights { costs[at] += weight }
    }

    constraints.push(Constraint { weights, low: sum - slack, high: sum + F64(rng.below(9)) })
  }

  var solver = Solver(costs.map(cost => Variable { cost, low: 0.0, high: 3.0 }), constraints)
  expect finds(edit solver, math.dot(costs, optimum))
  found = List.filled_by(15, at => solver.value(at))
  expect constraints.all(c => c.low - 1e-7 <= math.dot(c.weights, found) <= c.high + 1e-7)
}
