// Tells the farmer what stood in the way when no plan was found.
import ./farm { Equipment, Farm, Stage, Weighing }
import ./mixture { Restriction, cannot_be_kept }
import ./model { Model }
import ./planner

pub fn explain(farm: Farm) -> Text {
  ideal = with_a_perfect_scale(farm)
  var conflicts = ""
  for stage in farm.stages {
    if conflict_in(ideal, stage) is some(conflict) {
      conflicts.add("\n  {stage.name}: {describe(ideal, conflict)}")
    }
  }

  if not conflicts.is_empty() {
    "no mix of the ingredients can meet these limits:{conflicts}"
  } else if works_before_rounding(ideal) {
    "two feeds can meet the limits, but none were found that still do after rounding. "
      + ways_to_round_less(farm)
  } else {
    "each stage could have a feed of its own, but no two feeds were found whose blends suit them all. "
      + "Try wider limits or fewer bars"
  }
}

fn ways_to_round_less(farm: Farm) -> Text {
  var ways = "Try a smaller --step or --blend-step, a larger --batch, or wider limits"
  if farm.has_weighing_columns { ways.add(", or ease a step kg, least kg or most kg") }
  if farm.equipment.can_stall() { ways.add(", or lower --least-share") }
  ways
}

// The model rounds each most down to whole steps, and a stage mustn't be blamed for that.
fn with_a_perfect_scale(take farm: Farm) -> Farm {
  farm.equipment = Equipment { ..farm.equipment, step: 0.001 }
  for edit ingredient in farm.ingredients {
    ingredient.weighing = Weighing { most: ingredient.weighing.most }
  }

  farm
}

// Restrictions on the stage that no mixture keeps, with none to spare. Returns none if the stage
// could be fed from a silo of its own.
fn conflict_in(farm: Farm, stage: Stage) -> List<Restriction>? {
  claim if result is some(conflict) { cannot_be_kept(farm, conflict) }

  all = mixture.restrictions_on(farm, stage)
  if not mixture.is_impossible(farm, all) { return none }

  // Floats are far quicker, but may be wrong either way, so they only make a first guess.
  guess = pared_down(all, fewer => seems_impossible(farm, fewer))
  start = if mixture.is_impossible(farm, guess) { guess } else { all }
  pared_down(start, fewer => mixture.is_impossible(farm, fewer))
}

// Drops each restriction that the rest still conflict without: first the limits, then the bars and
// then the mosts, and each kind from its last. If there are several conflicts, that order decides
// which one the farmer is told of.
fn pared_down(conflict: [Restriction], conflicts: fn([Restriction]) -> Bool) -> List<Restriction> {
  claim if conflicts(conflict) { conflicts(result) }

  var kept = copy conflict
  for dropped in conflict.reversed().sorted_by(rank) {
    fewer = kept.filter(restriction => restriction != dropped)
    if conflicts(fewer) { kept = fewer }
  }

  kept
}

table rank(restriction: Restriction) -> Int {
  :limit(_)   => 0
  :bar(_)     => 1
  :most(_, _) => 2
}

// Asks the search's own linear program, for a farm that has only these restrictions.
fn seems_impossible(farm: Farm, restrictions: [Restriction]) -> Bool {
  var stage = Stage { name: "", feed: 1 }, ingredients = copy farm.ingredients
  for edit ingredient in ingredients { ingredient.weighing.most = none }
  for restriction in restrictions {
    match restriction {
      :limit(limit) => stage.limits.push(limit)
      :bar(ingredient) => stage.barred.push(ingredient)
      :most(ingredient, most) => ingredients[ingredient].weighing.most = most
    }
  }

  var solver = Model(Farm { ..farm, ingredients, stages: [stage] }).strict_solver([1.0])
  solver.solve() is :infeasible
}

fn describe(farm: Farm, conflict: [Restriction]) -> Text {
  // The farmer is told that no mix can meet what's listed here, so that has to be so.
  proved require cannot_be_kept(farm, conflict)

  parts = conflict.map(restriction => match restriction {
    :limit(limit) => {
      bound = limit.bound.text().without_trailing_zeros()
      "{limit.side.name} {farm.measures[limit.measure].name} {bound}"
    }
    :bar(ingredient) => "bar {farm.ingredients[ingredient].name}"
    :most(ingredient, most) =>
      "most kg {farm.ingredients[ingredient].name} {most.text().without_trailing_zeros()}"
  })

  parts.join(", ")
}

fn works_before_rounding(farm: Farm) -> Bool {
  model = Model(farm)
  planner.unrounded_mixes(farm, model).any(mix => {
    var solver = model.strict_solver(mix.shares)
    solver.solve() is :optimal
  })
}
