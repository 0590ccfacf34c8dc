// Decides what the farmer is warned of. Each warning holds all that the report says of it.
import ./farm { Farm, Kg, Limit, Stage }
import ./ladder { Ladder, is_rung }

pub type Warning = dose(Dose) | step(Step) | shared_step(SharedStep)

// A dose that falls between two weighing steps, and the first stage in which it does. No single
// recipe can hold it, so the stage has to blend it from both silos, which can cost a lot.
pub data Dose { ingredient: Size, stage: Size, remedy: Remedy }

pub type Percentage = Decimal(2)

// What min% could be lowered to, or max% raised to, for a weight that's allowed to give the dose.
pub data Remedy { min: Percentage, max: Percentage }

// An ingredient whose step kg the others can't make up for, and the step that it can be used in.
pub data Step { ingredient: Size, usable: Kg }

// Ingredients with the same step kg, in the sheet's order, whose total has to be a multiple of
// `usable`. Whatever the others leave of a batch has to be filled with these, and that's too much
// of any one of them.
pub data SharedStep { ingredients: List<Size>, usable: Kg }

// Those of each kind are in the order of their first ingredients.
pub fn all_for(farm: Farm) -> List<Warning> {
  // The warnings of doses are just the awkward doses, so what's proved of those holds here.
  claim every at, dose in awkward_doses(farm) { result.get(at) == Warning.dose(dose) }
  claim every at in awkward_doses(farm).size..result.size { result[at] is not :dose(_) }

  awkward_doses(farm).map(dose => Warning.dose(dose))
    + awkward_steps(farm).map(step => Warning.step(step))
    + awkward_shared_steps(farm).map(step => Warning.shared_step(step))
}

fn awkward_steps(farm: Farm) -> List<Step> {
  var steps = List<Step>()
  for at, ingredient in farm.ingredients {
    step = ingredient.weighing.step else continue
    usable = farm.usable_step([at])
    if usable != step { steps.push(Step { ingredient: at, usable }) }
  }

  steps
}

fn awkward_shared_steps(farm: Farm) -> List<SharedStep> {
  var by_step = Map<Kg, List<Size>>(), steps = List<SharedStep>()
  for at, ingredient in farm.ingredients {
    if ingredient.weighing.step is some(step) { by_step.get_or_insert(step, []).push(at) }
  }

  for step, ingredients in by_step {
    if not (2 <= ingredients.size < farm.ingredients.size) { continue }
    usable = farm.usable_step(ingredients)
    if usable != step and ingredients.all(ingredient => passes_a_max(farm, ingredient, usable)) {
      steps.push(SharedStep { ingredients, usable })
    }
  }

  steps
}

// Whether this much of the ingredient in one batch would by itself put some stage over a limit.
fn passes_a_max(farm: Farm, ingredient: Size, weight: Kg) -> Bool {
  farm.stages.any(stage => stage.limits.any(limit => {
    content = farm.measures[limit.measure].contents[ingredient]
    limit.side is :max
      and i128(content.units) * weight.units > i128(limit.bound.units) * farm.equipment.batch.units
  }))
}

// The rest of this file finds the doses, and says what's proved of them.

// The whole batch, in a limit's units and in a Percentage's.
const all_as_limit = 100_000_000
const all_as_percentage = 10_000

// Whether some weight that's allowed is from `low` to `high` millionths of a percent of a batch.
spec fn is_weighable(low: Int, high: Int, ladder: Ladder) -> Bool {
  any grams in 0..=ladder.batch { holds(low, high, ladder, grams) }
}

spec fn holds(low: Int, high: Int, ladder: Ladder, grams: Int) -> Bool {
  is_rung(ladder, grams) and low * ladder.batch <= grams * 100 * 1_000_000 <= high * ladder.batch
}

// Whether no weight that's allowed is in the range, but one is above it.
spec fn is_in_a_gap(low: Int, high: Int, ladder: Ladder) -> Bool {
  low <= high
    and not is_weighable(low, high, ladder)
    and is_weighable(high, 100 * 1_000_000, ladder)
}

spec fn is_awkward(low: Limit, high: Limit, ingredient: Size, ladder: Ladder) -> Bool {
  low.side == :min
    and low.percent_of == ingredient
    and high.side == :max
    and high.percent_of == ingredient
    and is_in_a_gap(low.bound.units, high.bound.units, ladder)
}

spec fn falls_between_steps(stage: Stage, ingredient: Size, ladder: Ladder) -> Bool {
  any low in stage.limits {
    any high in stage.limits { is_awkward(low, high, ingredient, ladder) }
  }
}

// Either change widens the range to take in a weight that's allowed, and is a percentage still.
spec fn clears(remedy: Remedy, low: Int, high: Int, ladder: Ladder) -> Bool {
  (lowered, raised) = (remedy.min.units * 10_000, remedy.max.units * 10_000)
  0 <= lowered < low
    and is_weighable(lowered, high, ladder)
    and high < raised <= 100 * 1_000_000
    and is_weighable(low, raised, ladder)
}

// And neither could be a hundredth smaller.
spec fn is_least(remedy: Remedy, low: Int, high: Int, ladder: Ladder) -> Bool {
  not is_weighable((remedy.min.units + 1) * 10_000, high, ladder)
    and not is_weighable(low, (remedy.max.units - 1) * 10_000, ladder)
}

spec fn mends(remedy: Remedy, stage: Stage, ingredient: Size, ladder: Ladder) -> Bool {
  any low in stage.limits {
    any high in stage.limits {
      is_awkward(low, high, ingredient, ladder)
        and clears(remedy, low.bound.units, high.bound.units, ladder)
        and is_least(remedy, low.bound.units, high.bound.units, ladder)
    }
  }
}

spec fn is_due(dose: Dose, farm: Farm) -> Bool {
  ingredient = farm.ingredients.get(dose.ingredient) else return false
  ladder = Ladder(ingredient.weighing, farm.equipment)
  dose.stage < farm.stages.size
    and mends(dose.remedy, farm.stages[dose.stage], dose.ingredient, ladder)
    and every earlier in 0..dose.stage {
      not falls_between_steps(farm.stages[earlier], dose.ingredient, ladder)
    }
}

fn awkward_doses(farm: Farm) -> List<Dose> {
  claim every dose in result { is_due(dose, farm) }
  claim every at in 1..result.size { result[at - 1].ingredient < result[at].ingredient }
  claim every ingredient in 0..farm.ingredients.size {
    every stage in farm.stages {
      if falls_between_steps(
        stage,
        ingredient,
        Ladder(farm.ingredients[ingredient].weighing, farm.equipment),
      ) {
        any dose in result { dose.ingredient == ingredient }
      }
    }
  }

  var doses = List<Dose>()
  for ingredient in 0..farm.ingredients.size {
    invariant every dose in doses { dose.ingredient < ingredient }

    if awkward_dose(farm, ingredient) is some(dose) { doses.push(dose) }
  }

  doses
}

fn awkward_dose(farm: Farm, ingredient: Size) -> Dose? {
  require ingredient < farm.ingredients.size
  claim if result is some(dose) { dose.ingredient == ingredient and is_due(dose, farm) }
  claim if result is none {
    every stage in farm.stages {
      not falls_between_steps(
        stage,
        ingredient,
        Ladder(farm.ingredients[ingredient].weighing, farm.equipment),
      )
    }
  }

  ladder = Ladder(farm.ingredients[ingredient].weighing, farm.equipment)
  for at, stage in farm.stages {
    remedy = remedy_in(stage, ingredient, ladder) else continue
    return Dose { ingredient, stage: at, remedy }
  }

  none
}

fn remedy_in(stage: Stage, ingredient: Size, ladder: Ladder) -> Remedy? {
  claim if result is some(remedy) {
    mends(remedy, stage, ingredient, ladder)
  } else {
    not falls_between_steps(stage, ingredient, ladder)
  }

  for low in stage.limits {
    if low.side != :min or low.percent_of != ingredient { continue }
    for high in stage.limits {
      if high.side != :max or high.percent_of != ingredient { continue }
      if remedy_for(low.bound.units, high.bound.units, ladder) is some(remedy) { return remedy }
    }
  }

  none
}

fn remedy_for(low: Int, high: Int, ladder: Ladder) -> Remedy? {
  require 0 <= low <= all_as_limit, 0 <= high <= all_as_limit
  claim (result is not none) == is_in_a_gap(low, high, ladder)
  claim if result is some(remedy) {
    clears(remedy, low, high, ladder) and is_least(remedy, low, high, ladder)
  }

  if low > high { return none }
  most = high * ladder.batch / all_as_limit  // the most grams that the max allows
  below = ladder.at_most(most)
  if below * all_as_limit >= low * ladder.batch { return none }

  above = try ladder.above(most)
  remedy = Remedy {
    min: Percentage.units(below * all_as_percentage / ladder.batch),
    max: Percentage.units((above * all_as_percentage).ceil_div(ladder.batch)),
  }

  remedy
}
