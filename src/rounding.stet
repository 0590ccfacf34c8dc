// Finds recipes in whole weighing steps for given blends, by branch and bound. Rounding each weight
// to its nearest step wouldn't do, since least-cost recipes sit right at their limits.
import ./farm { Farm, Grams }
import ./ladder { Ladder }
import ./model { Model }
import ./plan { Draft, Percent, Plan, Recipes, accept }
import ./simplex { Solver }

// A plan, with its cost in the model's units.
pub data Rounded { plan: Plan, cost: F64 }

// Keeps one variable within a range, from one rung of its ladder to another.
data Split { variable: Size, low: Grams, high: Grams }

// A part of the search that's been put off, and the least that its recipes could cost.
data Branch { splits: List<Split>, cost: F64 }

type Tree {
  ladders: List<Ladder>,     // one for each variable
  order: List<Size>,         // the variables, in the order in which they're rounded
  with_a_least: List<Size>,  // those whose lightest weight is more than one step
  cutoff: F64,
  splits_left: Int,
  waiting: Heap<Branch> = Heap(),
}

// The cheapest plan below `cutoff` that's found within `max_splits`.
//
// Among many narrow limits, always rounding the cheap way can leave no room for the last few
// ingredients. A margin, in weighing steps, keeps some room for them, but may miss the cheapest
// plan.
pub fn round(
  farm: Farm,
  model: Model,
  blends: [Percent],
  cutoff: F64,
  max_splits: Int,
  margin: Int = 0,
) -> Rounded? {
  claim if result is some(rounded) { rounded.plan.farm == farm }

  steps_per_batch = F64(farm.equipment.steps_per_batch())
  var root = model.strict_solver(to_shares(blends), F64(margin) / steps_per_batch)
  var best: Rounded? = none
  var tree = Tree {
    ladders: model.ladders + model.ladders,
    order: model.most_potent_first().sorted_by(variable => -model.ladder(variable).step),
    with_a_least: model.most_potent_first()
      .filter(at => model.ladder(at).least > model.ladder(at).step),
    cutoff,
    splits_left: max_splits,
  }

  tree.put_off([], tree.solved_cost(edit root))

  while tree.splits_left > 0 {
    branch = tree.waiting.pop(is_cheaper) else break
    if branch.cost >= tree.cutoff { break }

    // Starting each dive from the root keeps rounding errors from building up.
    var solver = copy root
    for split in branch.splits { tree.apply(edit solver, split) }
    if not tree.dive(edit solver, branch.splits) { continue }
    plan = accept(farm, Draft { recipes: tree.recipes(solver), blends: copy blends }) else continue

    cost = tree.feed_cost(solver)
    best = Rounded { plan, cost }
    tree.cutoff = just_below(cost)
  }

  best
}

pub fn to_shares(blends: [Percent]) -> List<F64> { blends.map(blend => F64(blend) / 100.0) }

// A smaller saving than this isn't worth searching for.
pub fn just_below(cost: F64) -> F64 { cost * (1.0 - 1e-6) }

fn is_cheaper(a: Branch, b: Branch) -> Bool { a.cost < b.cost }

fn Tree.solved_cost(self, edit solver: Solver) -> F64 {
  if solver.solve() is :optimal { @feed_cost(solver) } else { F64.infinity() }
}

// The solver's own cost also has a penalty for using up the margin.
fn Tree.feed_cost(self, solver: Solver) -> F64 {
  var total = 0.0
  for variable in @order {
    total += solver.variable(variable).cost * solver.value(variable)
  }

  total
}

// Rounds one variable after another in the cheaper direction, and puts off the other. Returns
// whether that ends with whole steps below the cutoff.
fn Tree.dive(edit self, edit solver: Solver, take splits: List<Split>) -> Bool {
  var cost = @solved_cost(edit solver)
  while cost < @cutoff {
    (down, up) = @next_halves(solver) else return true
    if @splits_left == 0 { return false }
    @splits_left -= 1

    is_again = splits.any(split => split.variable == down.variable)
    var raised = copy solver
    @apply(edit solver, down)
    @apply(edit raised, up)
    (down_cost, up_cost) = (@solved_cost(edit solver), @solved_cost(edit raised))
    if up_cost < @cutoff and (down_cost >= @cutoff or raised.cost() < solver.cost()) {
      @put_off(splits + [down], down_cost)
      splits.push(up)
      (solver, cost) = (raised, up_cost)
    } else {
      @put_off(splits + [up], up_cost)
      splits.push(down)
      cost = down_cost
    }

    if is_again and cost < @cutoff {
      @pin(edit solver, edit splits, if splits.last() == up { up.low } else { down.high }, cost)
      cost = @solved_cost(edit solver)
    }
  }

  false
}

// Narrows the last split to just this rung, and puts off the rest of its range.
//
// Two ingredients that are much alike can pass a fraction back and forth, a step at a time, for as
// long as there are splits left. Pinning a variable at its second split makes every dive short.
fn Tree.pin(edit self, edit solver: Solver, edit splits: List<Split>, rung: Grams, cost: F64) {
  last = splits.pop() else panic("a split was just made")
  ladder = @ladders[last.variable]
  if rung > last.low {
    @put_off(splits + [Split { ..last, high: ladder.at_most(rung - 1) }], cost)
  }

  if rung < last.high and ladder.above(rung) is some(low) {
    @put_off(splits + [Split { ..last, low }], cost)
  }

  pinned = Split { ..last, low: rung, high: rung }
  @apply(edit solver, pinned)
  splits.push(pinned)
}

fn Tree.put_off(edit self, take splits: List<Split>, cost: F64) {
  if cost < @cutoff { @waiting.push(Branch { splits, cost }, is_cheaper) }
}

fn Tree.apply(self, edit solver: Solver, split: Split) {
  ladder = @ladders[split.variable]
  solver.restrict(split.variable, ladder.fraction(split.low), ladder.fraction(split.high))
}

// For the next variable to be rounded, the part of its range below its value, and the part above.
// Whether an ingredient with a least is used at all matters more than any step, so that goes first.
fn Tree.next_halves(self, solver: Solver) -> (Split, Split)? {
  for variable in @with_a_least {
    ladder = @ladders[variable]
    if solver.value(variable) < ladder.fraction(ladder.least)
        and @halves(solver, variable) is some(halves) {
      return halves
    }
  }

  for variable in @order {
    if @halves(solver, variable) is some(halves) { return halves }
  }

  none
}

// Returns none if the variable is on a rung.
fn Tree.halves(self, solver: Solver, variable: Size) -> (Split, Split)? {
  ladder = @ladders[variable]

  // The solver may leave a value outside its range, by less than its tolerance.
  gap = try ladder.gap_around(solver.nearest_in_range(variable), 1e-6)
  range = solver.variable(variable)
  (
    Split { variable, low: ladder.nearest(range.low), high: gap.below },
    Split { variable, low: gap.above, high: ladder.nearest(range.high) },
  )
}

fn Tree.recipes(self, solver: Solver) -> Recipes {
  var a = List.filled_by(@ladders.size, at => @ladders[at].nearest(solver.nearest_in_range(at)))
  b = a.split_off(a.size / 2)
  Recipes { a, b }
}
