// Finds the doses that fall between two weighing steps. No single recipe can hold such a dose, so
// the stage has to blend it from both silos, which can cost a lot.
import ./farm { Farm, Limit, Stage }

pub type Percentage = Decimal(2)

// What min% could be lowered to, or max% raised to, for whole steps to give the dose.
pub data Remedy { min: Percentage, max: Percentage }

// `stage` is the first in which the ingredient's dose falls between two steps.
pub data Warning { ingredient: Size, stage: Size, remedy: Remedy }

// The whole batch, in a limit's units and in a Percentage's.
const all_as_limit = 100_000_000
const all_as_percentage = 10_000

// Whether some whole number of a batch's steps is from `low` to `high` millionths of a percent.
spec fn is_weighable(low: Int, high: Int, steps: Int) -> Bool {
  any count in 0..=steps { holds(low, high, steps, count) }
}

spec fn holds(low: Int, high: Int, steps: Int, count: Int) -> Bool {
  low * steps <= count * 100 * 1_000_000 <= high * steps
}

spec fn is_awkward(low: Limit, high: Limit, ingredient: Size, steps: Int) -> Bool {
  low.side == :min
    and low.percent_of == ingredient
    and high.side == :max
    and high.percent_of == ingredient
    and low.bound <= high.bound
    and not is_weighable(low.bound.units, high.bound.units, steps)
}

spec fn falls_between_steps(stage: Stage, ingredient: Size, steps: Int) -> Bool {
  any low in stage.limits {
    any high in stage.limits { is_awkward(low, high, ingredient, steps) }
  }
}

// Either change widens the range so that whole steps give a dose in it, and is a percentage still.
spec fn clears(remedy: Remedy, low: Int, high: Int, steps: Int) -> Bool {
  (lowered, raised) = (remedy.min.units * 10_000, remedy.max.units * 10_000)
  0 <= lowered < low
    and is_weighable(lowered, high, steps)
    and high < raised <= 100 * 1_000_000
    and is_weighable(low, raised, steps)
}

// And neither could be a hundredth smaller.
spec fn is_least(remedy: Remedy, low: Int, high: Int, steps: Int) -> Bool {
  not is_weighable((remedy.min.units + 1) * 10_000, high, steps)
    and not is_weighable(low, (remedy.max.units - 1) * 10_000, steps)
}

spec fn mends(remedy: Remedy, stage: Stage, ingredient: Size, steps: Int) -> Bool {
  any low in stage.limits {
    any high in stage.limits {
      is_awkward(low, high, ingredient, steps)
        and clears(remedy, low.bound.units, high.bound.units, steps)
        and is_least(remedy, low.bound.units, high.bound.units, steps)
    }
  }
}

spec fn is_due(warning: Warning, farm: Farm) -> Bool {
  steps = farm.equipment.steps_per_batch()
  warning.stage < farm.stages.size
    and mends(warning.remedy, farm.stages[warning.stage], warning.ingredient, steps)
    and every earlier in 0..warning.stage {
      not falls_between_steps(farm.stages[earlier], warning.ingredient, steps)
    }
}

pub fn all_for(farm: Farm) -> List<Warning> {
  claim every warning in result { is_due(warning, farm) }
  claim every at in 1..result.size { result[at - 1].ingredient < result[at].ingredient }
  claim every ingredient in 0..farm.ingredients.size {
    every stage in farm.stages {
      if falls_between_steps(stage, ingredient, farm.equipment.steps_per_batch()) {
        any warning in result { warning.ingredient == ingredient }
      }
    }
  }

  var warnings = List<Warning>()
  for ingredient in 0..farm.ingredients.size {
    invariant every warning in warnings { warning.ingredient < ingredient }

    if about(farm, ingredient) is some(warning) { warnings.push(warning) }
  }

  warnings
}

fn about(farm: Farm, ingredient: Size) -> Warning? {
  claim if result is some(warning) { warning.ingredient == ingredient and is_due(warning, farm) }
  claim if result is none {
    every stage in farm.stages {
      not falls_between_steps(stage, ingredient, farm.equipment.steps_per_batch())
    }
  }

  for at, stage in farm.stages {
    remedy = remedy_in(stage, ingredient, farm.equipment.steps_per_batch()) else continue
    return Warning { ingredient, stage: at, remedy }
  }

  none
}

fn remedy_in(stage: Stage, ingredient: Size, steps: Int) -> Remedy? {
  require steps > 0
  claim if result is some(remedy) {
    mends(remedy, stage, ingredient, steps)
  } else {
    not falls_between_steps(stage, ingredient, steps)
  }

  for low in stage.limits {
    if low.side != :min or low.percent_of != ingredient { continue }
    for high in stage.limits {
      if high.side != :max or high.percent_of != ingredient { continue }
      if remedy_for(low.bound.units, high.bound.units, steps) is some(remedy) { return remedy }
    }
  }

  none
}

fn remedy_for(low: Int, high: Int, steps: Int) -> Remedy? {
  require 0 <= low <= all_as_limit, 0 <= high <= all_as_limit, steps > 0
  claim (result is not none) == (low <= high and not is_weighable(low, high, steps))
  claim if result is some(remedy) {
    clears(remedy, low, high, steps) and is_least(remedy, low, high, steps)
  }

  if low > high { return none }
  most = high * steps / all_as_limit  // the most steps that the max allows
  if most * all_as_limit >= low * steps {
    prove holds(low, high, steps, most)
    return none
  }

  remedy = Remedy {
    min: Percentage.units(most * all_as_percentage / steps),
    max: Percentage.units(((most + 1) * all_as_percentage).ceil_div(steps)),
  }

  prove holds(remedy.min.units * 10_000, high, steps, most)
  prove holds(low, remedy.max.units * 10_000, steps, most + 1)
  remedy
}
