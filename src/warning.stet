// Finds the doses that fall between two weighing steps. No single recipe can hold such a dose, so
// the stage has to blend it from both silos, which can cost a lot.
import ./farm { Farm, Limit, Stage }
import ./ladder { Ladder, is_rung }

pub type Percentage = Decimal(2)

// What min% could be lowered to, or max% raised to, for a weight that's allowed to give the dose.
pub data Remedy { min: Percentage, max: Percentage }

// `stage` is the first in which the ingredient's dose falls between two steps.
pub data Warning { ingredient: Size, stage: Size, remedy: Remedy }

// The whole batch, in a limit's units and in a Percentage's.
const all_as_limit = 100_000_000
const all_as_percentage = 10_000

// Whether some weight that's allowed is from `low` to `high` millionths of a percent of a batch.
spec fn is_weighable(low: Int, high: Int, ladder: Ladder) -> Bool {
  any grams in 0..=ladder.batch { holds(low, high, ladder, grams) }
}

spec fn holds(low: Int, high: Int, ladder: Ladder, grams: Int) -> Bool {
  is_rung(ladder, grams) and low * ladder.batch <= grams * 100 * 1_000_000 <= high * ladder.batch
}

// Whether no weight that's allowed is in the range, but one is above it.
spec fn is_in_a_gap(low: Int, high: Int, ladder: Ladder) -> Bool {
  low <= high
    and not is_weighable(low, high, ladder)
    and is_weighable(high, 100 * 1_000_000, ladder)
}

spec fn is_awkward(low: Limit, high: Limit, ingredient: Size, ladder: Ladder) -> Bool {
  low.side == :min
    and low.percent_of == ingredient
    and high.side == :max
    and high.percent_of == ingredient
    and is_in_a_gap(low.bound.units, high.bound.units, ladder)
}

spec fn falls_between_steps(stage: Stage, ingredient: Size, ladder: Ladder) -> Bool {
  any low in stage.limits {
    any high in stage.limits { is_awkward(low, high, ingredient, ladder) }
  }
}

// Either change widens the range to take in a weight that's allowed, and is a percentage still.
spec fn clears(remedy: Remedy, low: Int, high: Int, ladder: Ladder) -> Bool {
  (lowered, raised) = (remedy.min.units * 10_000, remedy.max.units * 10_000)
  0 <= lowered < low
    and is_weighable(lowered, high, ladder)
    and high < raised <= 100 * 1_000_000
    and is_weighable(low, raised, ladder)
}

// And neither could be a hundredth smaller.
spec fn is_least(remedy: Remedy, low: Int, high: Int, ladder: Ladder) -> Bool {
  not is_weighable((remedy.min.units + 1) * 10_000, high, ladder)
    and not is_weighable(low, (remedy.max.units - 1) * 10_000, ladder)
}

spec fn mends(remedy: Remedy, stage: Stage, ingredient: Size, ladder: Ladder) -> Bool {
  any low in stage.limits {
    any high in stage.limits {
      is_awkward(low, high, ingredient, ladder)
        and clears(remedy, low.bound.units, high.bound.units, ladder)
        and is_least(remedy, low.bound.units, high.bound.units, ladder)
    }
  }
}

spec fn is_due(warning: Warning, farm: Farm) -> Bool {
  ingredient = farm.ingredients.get(warning.ingredient) else return false
  ladder = Ladder(ingredient.weighing, farm.equipment)
  warning.stage < farm.stages.size
    and mends(warning.remedy, farm.stages[warning.stage], warning.ingredient, ladder)
    and every earlier in 0..warning.stage {
      not falls_between_steps(farm.stages[earlier], warning.ingredient, ladder)
    }
}

pub fn all_for(farm: Farm) -> List<Warning> {
  claim every warning in result { is_due(warning, farm) }
  claim every at in 1..result.size { result[at - 1].ingredient < result[at].ingredient }
  claim every ingredient in 0..farm.ingredients.size {
    every stage in farm.stages {
      if falls_between_steps(
        stage,
        ingredient,
        Ladder(farm.ingredients[ingredient].weighing, farm.equipment),
      ) {
        any warning in result { warning.ingredient == ingredient }
      }
    }
  }

  var warnings = List<Warning>()
  for ingredient in 0..farm.ingredients.size {
    invariant every warning in warnings { warning.ingredient < ingredient }

    if about(farm, ingredient) is some(warning) { warnings.push(warning) }
  }

  warnings
}

fn about(farm: Farm, ingredient: Size) -> Warning? {
  require ingredient < farm.ingredients.size
  claim if result is some(warning) { warning.ingredient == ingredient and is_due(warning, farm) }
  claim if result is none {
    every stage in farm.stages {
      not falls_between_steps(
        stage,
        ingredient,
        Ladder(farm.ingredients[ingredient].weighing, farm.equipment),
      )
    }
  }

  ladder = Ladder(farm.ingredients[ingredient].weighing, farm.equipment)
  for at, stage in farm.stages {
    remedy = remedy_in(stage, ingredient, ladder) else continue
    return Warning { ingredient, stage: at, remedy }
  }

  none
}

fn remedy_in(stage: Stage, ingredient: Size, ladder: Ladder) -> Remedy? {
  claim if result is some(remedy) {
    mends(remedy, stage, ingredient, ladder)
  } else {
    not falls_between_steps(stage, ingredient, ladder)
  }

  for low in stage.limits {
    if low.side != :min or low.percent_of != ingredient { continue }
    for high in stage.limits {
      if high.side != :max or high.percent_of != ingredient { continue }
      if remedy_for(low.bound.units, high.bound.units, ladder) is some(remedy) { return remedy }
    }
  }

  none
}

fn remedy_for(low: Int, high: Int, ladder: Ladder) -> Remedy? {
  require 0 <= low <= all_as_limit, 0 <= high <= all_as_limit
  claim (result is not none) == is_in_a_gap(low, high, ladder)
  claim if result is some(remedy) {
    clears(remedy, low, high, ladder) and is_least(remedy, low, high, ladder)
  }

  if low > high { return none }
  most = high * ladder.batch / all_as_limit  // the most grams that the max allows
  below = ladder.at_most(most)
  if below * all_as_limit >= low * ladder.batch { return none }

  above = try ladder.above(most)
  remedy = Remedy {
    min: Percentage.units(below * all_as_percentage / ladder.batch),
    max: Percentage.units((above * all_as_percentage).ceil_div(ladder.batch)),
  }

  remedy
}
