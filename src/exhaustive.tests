// A slow and obvious planner for tiny farms, written from SPEC.md. It calls none of the program's
// functions.
import random
import ./farm {
  Amount, Content, Equipment, Farm, Ingredient, KronerPerKg, LeastShare, Limit, Measure, Price,
  Stage, Weight,
}

// Three stages, four ingredients and two nutrients, in batches of six steps.
pub fn tiny_farm(seed: Int) -> Farm {
  var rng = random.new(seed)
  ingredients =
    List.filled_by(4, at => Ingredient { name: "i{at}", price: Price(rng.between(1, 9)) })
  measures = List.filled_by(2, at => Measure {
    name: "n{at}",
    contents: List.filled_by(4, _ => Content(rng.between(-2, 20))),
  })

  var stages = List<Stage>()
  for at in 0..3 {
    var stage = Stage { name: "s{at}", feed: Weight(rng.between(1, 9)) }
    for measure in 0..2 {
      least = rng.between(0, 11)
      if rng.chance(0.8) {
        stage.limits.push(Limit { measure, side: :min, bound: Content(least) })
      }

      if rng.chance(0.3) {
        stage.limits.push(Limit { measure, side: :max, bound: Content(least + rng.below(12)) })
      }
    }

    if rng.chance(0.4) { stage.barred.push(rng.below(4)) }
    stages.push(stage)
  }

  Farm { ingredients, measures, stages, equipment: Equipment { batch: 6, step: 1, blend_step: 25 } }
}

// Up to four ingredients, four stages and six steps in a batch, with every kind of limit, and blend
// steps from 10 to 100.
pub fn tiny_farm_of_any_shape(seed: Int) -> Farm {
  var rng = random.new(seed)
  ingredients = List.filled_by([1, 2, 3, 3, 4, 4, 4][rng.below(7)], at => Ingredient {
    name: "i{at}",
    price: KronerPerKg.units(100 * rng.between(0, 900)),
  })

  nutrients = rng.between(1, 2)
  var measures = List.filled_by(nutrients, at => Measure {
    name: "n{at}",
    contents: ingredients.map(_ => Content(rng.between(-5, 100))),
  })

  for at, ingredient in ingredients {
    contents = List.filled_by(ingredients.size, other => Content(if other == at { 100 } else { 0 }))
    measures.push(Measure { name: "% {ingredient.name}", contents })
  }

  stages = List.filled_by(rng.between(1, 4), at => {
    var stage = Stage { name: "s{at}", feed: Weight(rng.between(1, 9)) }
    for measure in 0..measures.size {
      (chance, least) = if measure < nutrients {
        (0.4, rng.below(60))
      } else {
        (0.12, rng.below(40))
      }

      if rng.chance(chance) {
        stage.limits.push(Limit { measure, side: :min, bound: Content(least) })
      }

      if rng.chance(chance) {
        stage.limits.push(Limit { measure, side: :max, bound: Content(least + rng.between(5, 60)) })
      }
    }

    if rng.chance(0.25) { stage.barred.push(rng.below(ingredients.size)) }
    stage
  })

  equipment = Equipment {
    batch: Weight(10 * rng.between(1, 6)),
    step: 10,
    blend_step: [10, 20, 25, 50, 100][rng.below(5)],
  }

  Farm { ingredients, measures, stages, equipment }
}

// The same, but some ingredients have a step of their own, a least or a most.
pub fn tiny_farm_weighed_by_hand(seed: Int) -> Farm {
  var rng = random.new(seed + 1), farm = tiny_farm_of_any_shape(seed)
  for edit ingredient in farm.ingredients {
    least = if rng.chance(0.3) { rng.below(35) } else { 0 }
    ingredient.weighing.least = Amount(least)
    if rng.chance(0.3) { ingredient.weighing.most = Amount(least + rng.below(50)) }
    if rng.chance(0.5) {
      ingredient.weighing.step = Weight([5, 5, 5, 10, 15, 25][rng.below(6)])
    }
  }

  farm
}

// The farm, with a feeder whose silos can't give less than this.
pub fn with_least_share(farm: Farm, least_share: LeastShare) -> Farm {
  Farm { ..farm, equipment: Equipment { ..farm.equipment, least_share } }
}

// The cheapest plan's cost per piglet, in kroner.
pub fn least_cost(farm: Farm) -> F64? {
  (step, least) = (farm.equipment.blend_step, farm.equipment.least_share)
  every_blend = List
    .filled_by(100 / step + 1, at => at * step)
    .filter(blend => [blend, 100 - blend].all(given => given == 0 or given >= least))
  least_cost_with(farm, List.filled(farm.stages.size, every_blend))
}

// The same, if each stage takes one of its `choices` of blend.
pub fn least_cost_with(farm: Farm, choices: [List<Int>]) -> F64? {
  recipes = all_recipes(farm)
  var least = F64.infinity()
  for a in recipes {
    for b in recipes {
      var total = 0.0
      for at, stage in farm.stages {
        var cheapest = F64.infinity()
        for blend in choices[at] {
          cheapest = min(cheapest, stage_cost(farm, stage, a, b, blend))
        }

        total += cheapest
        if total >= least { break }
      }

      least = min(least, total)
    }
  }

  if least == F64.infinity() { none } else { least }
}

// Every way to weigh out a batch of up to four ingredients, in whole kilograms.
pub fn all_recipes(farm: Farm) -> List<[Int; 4]> {
  var recipes = List<[Int; 4]>()
  for i in weights_of(farm, 0) {
    for j in weights_of(farm, 1) {
      for k in weights_of(farm, 2) {
        for l in weights_of(farm, 3) {
          if Amount(i + j + k + l) == farm.equipment.batch { recipes.push([i, j, k, l]) }
        }
      }
    }
  }

  recipes
}

fn weights_of(farm: Farm, ingredient: Size) -> List<Int> {
  var weights: List<Int> = [0]
  weighing = farm.ingredients.get(ingredient)?.weighing else return weights
  for kg in 1..=farm.equipment.batch.units / 1000 {
    if Amount(kg).units % (weighing.step else farm.equipment.step).units != 0 { continue }
    if Amount(kg) < weighing.least or (weighing.most is some(most) and Amount(kg) > most) {
      continue
    }

    weights.push(kg)
  }

  weights
}

// This is infinite if the stage can't be fed that way.
fn stage_cost(farm: Farm, stage: Stage, a: [Int; 4], b: [Int; 4], blend: Int) -> F64 {
  for barred in stage.barred {
    if (blend > 0 and a[barred] > 0) or (blend < 100 and b[barred] > 0) { return F64.infinity() }
  }

  var parts = [0; 4], kroner = 0.0
  for at, ingredient in farm.ingredients {
    parts[at] = a[at] * blend + b[at] * (100 - blend)
    kroner += F64(parts[at]) * F64(ingredient.price)
  }

  for limit in stage.limits {
    var excess = 0
    for at, content in farm.measures[limit.measure].contents {
      excess += parts[at] * (content.units - limit.bound.units)
    }

    if (limit.side is :min and excess < 0) or (limit.side is :max and excess > 0) {
      return F64.infinity()
    }
  }

  kroner / F64(parts.sum()) * F64(stage.feed)
}
