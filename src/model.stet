// The farm in floats, and its two linear programs. A stage's feed is a share times a recipe, so the
// problem is linear in the recipes or in the shares, but not in both at once.
import math
import ./farm { Farm, Limit, Stage }
import ./ladder { Ladder }
import ./schedule { Schedule }
import ./simplex { Constraint, Solver, Variable }

// What it costs to miss a limit by its whole size, as a multiple of the dearest price, so that it's
// cheaper to buy whatever is needed. Limits may be missed, at this cost, so that the search can
// start from shares that no recipes suit.
const miss_penalty = 1000.0

// A limit, scaled so that its bound is about 1, and turned so that it's a minimum.
pub data Requirement { contents: List<F64>, least: F64 }

// A stage, whose `portion` is its part of all that a piglet eats.
pub data Diet {
  portion: F64,
  requirements: List<Requirement>,
  barred: List<Size>,
  ruled_out: List<Size>,  // those, and the ingredients that its limits leave no room for
}

// Keeps one of the recipes' fractions within a range. Silo A's are numbered first, and then B's.
pub data Hold { variable: Size, low: F64, high: F64 }

// Keeps one stage's share within a range.
pub data ShareHold { stage: Size, low: F64, high: F64 }

pub data Model {
  prices: List<F64>,      // multiples of the typical price
  ladders: List<Ladder>,  // with only the steps that the other ingredients can make up for
  diets: List<Diet>,
  schedules: List<Schedule>,
  cost_unit: F64,     // the kroner per piglet that a cost of 1 stands for
  least_share: F64?,  // the least that a running silo can be set to, if the feeder can stall
  holds: List<Hold> = [],
  share_holds: List<ShareHold> = [],
}

// A plan before rounding. The recipes are fractions of a batch, and each stage's share is the
// fraction that it draws from silo A. The cost is per kilogram, and includes the penalties.
pub data Mix { a: List<F64>, b: List<F64>, shares: List<F64>, cost: F64 }

// The fraction of each stage's feed that's this ingredient.
pub fn Mix.fed(self, ingredient: Size) -> List<F64> {
  @shares.map(share => share * @a[ingredient] + (1.0 - share) * @b[ingredient])
}

pub fn Model.new(farm: Farm) -> Model {
  paid = farm.ingredients.map(ingredient => ingredient.price).filter(price => price > 0).sorted()
  typical_price = if paid.is_empty() { 1.0 } else { F64(paid[(paid.size - 1) / 2]) }
  total_feed = math.sum(farm.stages.map(stage => F64(stage.feed)))
  ladders = usable_ladders(farm)
  least_blend = farm.equipment.blend_at_least(1)
  Model {
    prices: farm.ingredients.map(ingredient => F64(ingredient.price) / typical_price),
    ladders,
    diets: farm.stages.map(stage => Diet {
      portion: F64(stage.feed) / total_feed,
      requirements: stage.limits.map(limit => requirement(farm, limit)),
      barred: stage.barred,
      ruled_out: ruled_out(farm, stage),
    }),
    schedules: List
      .filled_by(ladders.size, at => Schedule.of(farm, at, ladders[at]))
      .filter_map(found => found),
    cost_unit: typical_price * total_feed,
    least_share: if farm.equipment.can_stall() { F64(least_blend) / 100.0 } else { none },
  }
}

fn usable_ladders(farm: Farm) -> List<Ladder> {
  var ladders = ladder.all_for(farm)
  for at, edit each in ladders { each.step = farm.usable_step([at]).units }
  ladders
}

// If no ingredient has anything to spare on a limit, such as a max of 0, then nothing can make up
// for one that misses it, so that's as good as barred.
fn ruled_out(farm: Farm, stage: Stage) -> List<Size> {
  var absent = copy stage.barred
  loop {
    left = List.filled_by(farm.ingredients.size, at => Size(at)).filter(at => not absent.has(at))
    tight = stage.limits.first_where(limit => {
      left.all(at => farm.spare(limit, at) <= 0) and left.any(at => farm.spare(limit, at) < 0)
    }) else return absent

    absent.append(left.filter(at => farm.spare(tight, at) < 0))
  }
}

fn requirement(farm: Farm, limit: Limit) -> Requirement {
  contents = farm.measures[limit.measure].contents.map(content => F64(content))

  // A bound at or near 0 would make the contents too large for the solver.
  var scale = F64(limit.bound).abs()
  for content in contents { scale = max(scale, content.abs() / 1000.0) }
  if scale == 0.0 { scale = 1.0 }
  if limit.side is :max { scale = -scale }
  Requirement {
    contents: contents.map(content => content / scale),
    least: F64(limit.bound) / scale,
  }
}

pub fn Model.ladder(self, variable: Size) -> Ladder { @ladders[variable % @ladders.size] }

// How many times its limit a level would be, at most, if this fraction were the whole feed.
pub fn Model.potency(self, variable: Size) -> F64 {
  var most = 0.0
  for diet in @diets {
    for needed in diet.requirements {
      most = max(most, needed.contents[variable % @prices.size].abs())
    }
  }

  most
}

// A step of an amino acid moves a level far more than a step of barley does. Those are rounded
// first, while the grain is still free to make up for them.
pub fn Model.most_potent_first(self) -> List<Size> {
  potency = List.filled_by(2 * @prices.size, at => @potency(at))
  List.filled_by(potency.size, at => Size(at)).sorted_by(at => -potency[at])
}

// The cheapest recipes for these shares. There are none if the bars and mosts leave a silo short,
// or if a silo is held to something that they bar from it.
pub fn Model.best_recipes(self, shares: [F64]) -> Mix? {
  program = @recipe_program(shares)
  if program.variables.any(variable => variable.low > variable.high) { return none }

  var solver = program.solver()
  if solver.solve() is not :optimal { return none }
  Mix {
    a: List.filled_by(@prices.size, at => solver.value(at)),
    b: List.filled_by(@prices.size, at => solver.value(@prices.size + at)),
    shares: copy shares,
    cost: solver.cost(),
  }
}

// The program for the recipes, with no limit allowed to be missed. Its first variables are silo A's
// fractions, and then silo B's. It stays as much of `margin` inside the limits as it can.
pub fn Model.strict_solver(self, shares: [F64], margin: F64 = 0.0) -> Solver {
  var program = @recipe_program(shares), row = 0
  for stage, diet in @diets {
    miss = 2 * @prices.size + stage
    program.variables[miss].high = margin

    // The limits imply this, but rounding errors can keep the solver from finding the few feeds
    // that they leave.
    for ingredient in diet.ruled_out {
      if shares[stage] > 0.0 { program.narrow(ingredient, 0.0, 0.0) }
      if shares[stage] < 1.0 { program.narrow(@prices.size + ingredient, 0.0, 0.0) }
    }

    for needed in diet.requirements {
      edit constraint = program.constraints[row]
      if needed.wants_margin() { constraint.low += margin } else { constraint.weights[miss] = 0.0 }
      row += 1
    }
  }

  program.solver()
}

// A limit of 0, or a fixed dose of one ingredient, may leave no room for a margin, and would then
// use up the whole stage's.
fn Requirement.wants_margin(self) -> Bool {
  @least != 0.0 and @contents.count(content => content != 0.0) > 1
}

// The cheapest shares within `reach` of the mix's.
//
// Least-cost recipes leave the stages right at their limits, so with the recipes held still hardly
// any share could move. This program lets the recipes follow, and ignores only the product of the
// two changes, which is small if `reach` is.
pub fn Model.best_shares(self, mix: Mix, reach: F64) -> List<F64>? {
  var program = @recipe_program(mix.shares)
  first_share = program.variables.size
  difference = List.filled_by(@prices.size, at => mix.a[at] - mix.b[at])
  for edit constraint in program.constraints { constraint.weights.grow_by(@diets.size, 0.0) }

  var row = 0
  for stage, diet in @diets {
    share = mix.shares[stage]
    program.variables.push(Variable {
      cost: diet.portion * math.dot(@prices, difference),
      low: if diet.allows(mix.b) { max(share - reach, 0.0) } else { share },
      high: if diet.allows(mix.a) { min(share + reach, 1.0) } else { share },
    })

    for needed in diet.requirements {
      slope = math.dot(needed.contents, difference)
      program.constraints[row].weights[first_share + stage] = slope
      program.constraints[row].low += slope * share
      row += 1
    }
  }

  for hold in @share_holds {
    program.narrow(first_share + hold.stage, hold.low, hold.high)
  }

  var solver = program.solver()
  if solver.solve() is not :optimal { return none }
  List.filled_by(@diets.size, stage => without_traces(solver.value(first_share + stage)))
}

pub fn Diet.allows(self, recipe: [F64]) -> Bool {
  @barred.all(ingredient => recipe[ingredient] <= simplex.tolerance)
}

// A stage that drew a rounding error from a silo would bar ingredients from it for nothing.
fn without_traces(share: F64) -> F64 {
  if share < 1e-6 { 0.0 } else if share > 1.0 - 1e-6 { 1.0 } else { share }
}

data Program { variables: List<Variable> = [], constraints: List<Constraint> = [] }

fn Program.solver(self) -> Solver { Solver(@variables, @constraints) }

fn Program.narrow(edit self, at: Size, low: F64, high: F64) {
  edit variable = @variables[at]
  variable.low = max(variable.low, low)
  variable.high = min(variable.high, high)
}

// The variables are silo A's fractions, silo B's, and how far each stage misses its limits. The
// constraints are each stage's requirements, in order, and then that each recipe adds up to 1.
fn Model.recipe_program(self, shares: [F64]) -> Program {
  var program = Program {}
  program.variables.append(@fractions(shares))
  program.variables.append(@fractions(shares.map(share => 1.0 - share)))
  for hold in @holds { program.narrow(hold.variable, hold.low, hold.high) }

  dearest = @prices.max() else panic("a farm has ingredients")
  first_miss = program.variables.size
  program.variables.grow_by(@diets.size, Variable {
    cost: miss_penalty * max(dearest, 1.0),  // They may all be free.
    low: 0.0,
    high: F64.infinity(),
  })

  for stage, diet in @diets {
    for needed in diet.requirements {
      var weights = @blended(needed.contents, shares[stage])
      weights[first_miss + stage] = 1.0
      program.constraints.push(Constraint { weights, low: needed.least, high: F64.infinity() })
    }
  }

  for share in [1.0, 0.0] {
    weights = @blended(List.filled(@prices.size, 1.0), share)
    program.constraints.push(Constraint { weights, low: 1.0, high: 1.0 })
  }

  program
}

// The variables of a silo from which each stage draws this much.
fn Model.fractions(self, drawn: [F64]) -> List<Variable> {
  portion = math.dot(@diets.map(diet => diet.portion), drawn)
  var fractions = List.filled_by(@prices.size, at => Variable {
    cost: @prices[at] * portion,
    low: 0.0,
    high: @ladders[at].fraction(@ladders[at].heaviest()),
  })

  for stage, diet in @diets {
    if drawn[stage] == 0.0 { continue }
    for ingredient in diet.barred { fractions[ingredient].high = 0.0 }
  }

  fractions
}

// The weights that give a blend's content from the recipe program's variables.
fn Model.blended(self, contents: [F64], share: F64) -> List<F64> {
  var weights = List.filled(2 * contents.size + @diets.size, 0.0)
  for at, content in contents {
    weights[at] = content * share
    weights[contents.size + at] = content * (1.0 - share)
  }

  weights
}
