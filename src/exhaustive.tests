// A slow and obvious planner for tiny farms, written from SPEC.md. It calls none of the program's
// functions.
import random
import ./farm { Content, Equipment, Farm, Ingredient, Limit, Measure, Price, Stage, Weight }

// Three stages, four ingredients and two nutrients, in batches of six steps.
pub fn tiny_farm(seed: Int) -> Farm {
  var rng = random.new(seed)
  ingredients =
    List.filled_by(4, at => Ingredient { name: "i{at}", price: Price(rng.between(1, 9)) })
  measures = List.filled_by(2, at => Measure {
    name: "n{at}",
    contents: List.filled_by(4, _ => Content(rng.between(-2, 20))),
  })

  var stages = List<Stage>()
  for at in 0..3 {
    var stage = Stage { name: "s{at}", feed: Weight(rng.between(1, 9)) }
    for measure in 0..2 {
      least = rng.between(0, 11)
      if rng.chance(0.8) {
        stage.limits.push(Limit { measure, side: :min, bound: Content(least) })
      }

      if rng.chance(0.3) {
        stage.limits.push(Limit { measure, side: :max, bound: Content(least + rng.below(12)) })
      }
    }

    if rng.chance(0.4) { stage.barred.push(rng.below(4)) }
    stages.push(stage)
  }

  Farm { ingredients, measures, stages, equipment: Equipment { batch: 6, step: 1, blend_step: 25 } }
}

// The cheapest plan's cost per piglet, in kroner, if each stage takes one of its `choices` of
// blend.
pub fn least_cost(farm: Farm, choices: [List<Int>]) -> F64? {
  recipes = all_recipes()
  var least = F64.infinity()
  for a in recipes {
    for b in recipes {
      var total = 0.0
      for at, stage in farm.stages {
        var cheapest = F64.infinity()
        for blend in choices[at] {
          cheapest = min(cheapest, stage_cost(farm, stage, a, b, blend))
        }

        total += cheapest
        if total >= least { break }
      }

      least = min(least, total)
    }
  }

  if least == F64.infinity() { none } else { least }
}

fn all_recipes() -> List<[Int; 4]> {
  var recipes = List<[Int; 4]>()
  for i in 0..=6 {
    for j in 0..=6 - i {
      for k in 0..=6 - i - j { recipes.push([i, j, k, 6 - i - j - k]) }
    }
  }

  recipes
}

// This is infinite if the stage can't be fed that way.
fn stage_cost(farm: Farm, stage: Stage, a: [Int; 4], b: [Int; 4], blend: Int) -> F64 {
  for barred in stage.barred {
    if (blend > 0 and a[barred] > 0) or (blend < 100 and b[barred] > 0) { return F64.infinity() }
  }

  var kg_in_600 = [0; 4], kroner = 0.0
  for at in 0..4 {
    kg_in_600[at] = a[at] * blend + b[at] * (100 - blend)
    kroner += F64(kg_in_600[at]) * F64(farm.ingredients[at].price)
  }

  for limit in stage.limits {
    var excess = 0
    for at, content in farm.measures[limit.measure].contents {
      excess += kg_in_600[at] * (content.units - limit.bound.units)
    }

    if (limit.side is :min and excess < 0) or (limit.side is :max and excess > 0) {
      return F64.infinity()
    }
  }

  kroner / 600.0 * F64(stage.feed)
}
