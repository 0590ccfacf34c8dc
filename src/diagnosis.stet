// Tells the farmer what stood in the way when no plan was found.
import ./farm { Equipment, Farm, Weighing }
import ./mixture { cannot_be_fed }
import ./model { Model }
import ./planner

pub fn explain(farm: Farm) -> Text {
  ideal = with_a_perfect_scale(farm)
  var conflicts = ""
  for stage in farm.stages {
    alone = Farm { ..copy ideal, stages: [stage] }
    if is_impossible(alone) { conflicts.add("\n  {describe(smallest_conflict(alone))}") }
  }

  if not conflicts.is_empty() {
    "no mix of the ingredients can meet these limits:{conflicts}"
  } else if works_before_rounding(ideal) {
    "two feeds can meet the limits, but none were found that still do after rounding. "
      + ways_to_round_less(farm)
  } else {
    "each stage could have a feed of its own, but no two feeds were found whose blends suit them all. "
      + "Try wider limits or fewer bars"
  }
}

fn ways_to_round_less(farm: Farm) -> Text {
  var ways = "Try a smaller --step or --blend-step, a larger --batch, or wider limits"
  if farm.has_weighing_columns { ways.add(", or ease a step kg, least kg or most kg") }
  if farm.equipment.can_stall() { ways.add(", or lower --least-share") }
  ways
}

// The model rounds each most down to whole steps, and a stage mustn't be blamed for that.
fn with_a_perfect_scale(take farm: Farm) -> Farm {
  farm.equipment = Equipment { ..farm.equipment, step: 0.001 }
  for edit ingredient in farm.ingredients {
    ingredient.weighing = Weighing { most: ingredient.weighing.most }
  }

  farm
}

spec fn is_conflict(farm: Farm) -> Bool {
  farm.stages.size > 0 and cannot_be_fed(farm, farm.stages[0])
}

// Floats are far quicker, but may be wrong either way.
type Arithmetic = floats | exact

// Whether the farm's one stage couldn't be fed even with a silo to itself.
fn is_impossible(farm: Farm, arithmetic: Arithmetic = :exact) -> Bool {
  claim if result and arithmetic is :exact { is_conflict(farm) }

  if arithmetic is :exact { return mixture.is_impossible(farm, farm.stages[0]) }
  var solver = Model(farm).strict_solver([1.0])
  solver.solve() is :infeasible
}

fn smallest_conflict(farm: Farm) -> Farm {
  claim if is_conflict(farm) { is_conflict(result) }

  guess = pared_down(farm, :floats)
  pared_down(if is_impossible(guess) { guess } else { farm }, :exact)
}

// Drops each limit, bar and most that the farm's one stage is still impossible without.
fn pared_down(take farm: Farm, arithmetic: Arithmetic) -> Farm {
  claim if arithmetic is :exact and is_conflict(old farm) { is_conflict(result) }

  for at in reverse 0..farm.stages[0].limits.size {
    var eased = copy farm
    eased.stages[0].limits.remove(at)
    if is_impossible(eased, arithmetic) { farm = eased }
  }

  for at in reverse 0..farm.stages[0].barred.size {
    var eased = copy farm
    eased.stages[0].barred.remove(at)
    if is_impossible(eased, arithmetic) { farm = eased }
  }

  for at in reverse 0..farm.ingredients.size {
    if farm.ingredients[at].weighing.most is none { continue }
    var eased = copy farm
    eased.ingredients[at].weighing.most = none
    if is_impossible(eased, arithmetic) { farm = eased }
  }

  farm
}

fn describe(conflict: Farm) -> Text {
  // The farmer is told that no mix can meet what's listed here, so that has to be so.
  proved require is_conflict(conflict)

  stage = conflict.stages[0]
  var parts = List<Text>()
  for limit in stage.limits {
    bound = limit.bound.text().without_trailing_zeros()
    parts.push("{limit.side.name} {conflict.measures[limit.measure].name} {bound}")
  }

  for ingredient in stage.barred { parts.push("bar {conflict.ingredients[ingredient].name}") }
  for ingredient in conflict.ingredients {
    most = ingredient.weighing.most else continue
    parts.push("most kg {ingredient.name} {most.text().without_trailing_zeros()}")
  }

  "{stage.name}: {parts.join(", ")}"
}

fn works_before_rounding(farm: Farm) -> Bool {
  model = Model(farm)
  planner.unrounded_mixes(farm, model).any(mix => {
    var solver = model.strict_solver(mix.shares)
    solver.solve() is :optimal
  })
}
