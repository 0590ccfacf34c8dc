// Tells the farmer what stood in the way when no plan was found.
import ./farm { Equipment, Farm, Weighing }
import ./mixture { cannot_be_fed }
import ./model { Model }
import ./search

pub fn explain(farm: Farm) -> Text {
  ideal = with_a_perfect_scale(farm)
  var conflicts = ""
  for stage in farm.stages {
    alone = Farm { ..ideal, stages: [stage] }
    if is_impossible(alone) { conflicts.add("\n  {describe(smallest_conflict(alone))}") }
  }

  if not conflicts.is_empty() {
    "no mix of the ingredients can meet these limits:{conflicts}"
  } else if works_before_rounding(ideal) {
    "two feeds can meet the limits, but none were found that still do after rounding. "
      + ways_to_round_less(farm)
  } else {
    "each stage could have a feed of its own, but no two feeds were found whose blends suit them all. "
      + "Try wider limits or fewer bars"
  }
}

fn ways_to_round_less(farm: Farm) -> Text {
  var ways = "Try a smaller --step or --blend-step, a larger --batch, or wider limits"
  if farm.has_weighing_columns { ways.add(", or ease a step kg, least kg or most kg") }
  if farm.equipment.can_stall() { ways.add(", or lower --least-share") }
  ways
}

// The model rounds each most down to whole steps, and a stage mustn't be blamed for that.
fn with_a_perfect_scale(take farm: Farm) -> Farm {
  farm.equipment = Equipment { ..farm.equipment, step: 0.001 }
  for edit ingredient in farm.ingredients {
    ingredient.weighing = Weighing { most: ingredient.weighing.most }
  }

  farm
}

// Whether the farm's one stage couldn't be fed even with a silo to itself.
fn is_impossible(farm: Farm) -> Bool {
  var solver = Model(farm).strict_solver([1.0])
  solver.solve() is :infeasible
}

// Drops each limit, bar and most that the farm's one stage is still impossible without.
fn smallest_conflict(take farm: Farm) -> Farm {
  for at in reverse 0..farm.stages[0].limits.size {
    limit = farm.stages[0].limits.remove(at)
    if not is_impossible(farm) { farm.stages[0].limits.insert(at, limit) }
  }

  for at in reverse 0..farm.stages[0].barred.size {
    ingredient = farm.stages[0].barred.remove(at)
    if not is_impossible(farm) { farm.stages[0].barred.insert(at, ingredient) }
  }

  for at in reverse 0..farm.ingredients.size {
    most = farm.ingredients[at].weighing.most.take() else continue
    if not is_impossible(farm) { farm.ingredients[at].weighing.most = most }
  }

  farm
}

fn describe(conflict: Farm) -> Text {
  // The farmer is told that no mix can meet what's listed here, so that has to be so.
  proved require conflict.stages.size == 1 and cannot_be_fed(conflict, conflict.stages[0])

  stage = conflict.stages[0]
  var parts = List<Text>()
  for limit in stage.limits {
    bound = limit.bound.text().without_trailing_zeros()
    parts.push("{limit.side.name} {conflict.measures[limit.measure].name} {bound}")
  }

  for ingredient in stage.barred { parts.push("bar {conflict.ingredients[ingredient].name}") }
  for ingredient in conflict.ingredients {
    most = ingredient.weighing.most else continue
    parts.push("most kg {ingredient.name} {most.text().without_trailing_zeros()}")
  }

  "{stage.name}: {parts.join(", ")}"
}

fn works_before_rounding(farm: Farm) -> Bool {
  model = Model(farm)
  search.unrounded_mixes(farm, model).any(mix => {
    var solver = model.strict_solver(mix.shares)
    solver.solve() is :optimal
  })
}
