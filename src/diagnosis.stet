// Tells the farmer what stood in the way when no plan was found.
import ./farm { Farm, Stage }
import ./model { Model }
import ./search

pub fn explain(farm: Farm) -> Text {
  var conflicts = ""
  for stage in farm.stages {
    if is_impossible(farm, stage) {
      conflicts.add("\n  {describe(farm, smallest_conflict(farm, stage))}")
    }
  }

  if not conflicts.is_empty() {
    "no mix of the ingredients can meet these limits:{conflicts}"
  } else if works_before_rounding(farm) {
    "two feeds can meet the limits, but none were found that still do after rounding. "
      + "Try a smaller --step or --blend-step, a larger --batch, or wider limits"
  } else {
    "each stage could have a feed of its own, but no two feeds were found whose blends suit them all. "
      + "Try wider limits or fewer bars"
  }
}

// Whether the stage couldn't be fed even with a silo to itself and a perfect scale.
fn is_impossible(farm: Farm, stage: Stage) -> Bool {
  var solver = Model(Farm { ..farm, stages: [stage] }).strict_solver([1.0])
  solver.solve() is :infeasible
}

// Drops each limit and bar that an impossible stage is still impossible without.
fn smallest_conflict(farm: Farm, take stage: Stage) -> Stage {
  for at in reverse 0..stage.limits.size {
    limit = stage.limits.remove(at)
    if not is_impossible(farm, stage) { stage.limits.insert(at, limit) }
  }

  for at in reverse 0..stage.barred.size {
    ingredient = stage.barred.remove(at)
    if not is_impossible(farm, stage) { stage.barred.insert(at, ingredient) }
  }

  stage
}

fn describe(farm: Farm, stage: Stage) -> Text {
  var parts = List<Text>()
  for limit in stage.limits {
    bound = limit.bound.text().without_trailing_zeros()
    parts.push("{limit.side.name} {farm.measures[limit.measure].name} {bound}")
  }

  for ingredient in stage.barred { parts.push("bar {farm.ingredients[ingredient].name}") }
  "{stage.name}: {parts.join(", ")}"
}

fn works_before_rounding(farm: Farm) -> Bool {
  model = Model(farm)
  search.unrounded_mixes(farm, model).any(mix => {
    var solver = model.strict_solver(mix.shares)
    solver.solve() is :optimal
  })
}
