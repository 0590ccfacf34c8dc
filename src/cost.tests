import ./farm { Equipment, Stage }
import ./fixtures { farm_of, small_farm }
import ./plan { Draft, Recipes, accept }

test "a piglet costs what it eats from both silos" {
  // Silo A costs 0.75 * 1 + 0.25 * 11 = 3.50 a kilogram, and silo B 0.8 * 1 + 0.2 * 4 = 1.60.
  draft = Draft {
    recipes: Recipes { a: [75_000, 0, 25_000, 0], b: [80_000, 20_000, 0, 0] },
    blends: [100, 30],
  }

  plan = accept(small_farm(), draft) else panic("the draft keeps the rules")
  expect per_kg(plan, 100) == 3.5 and per_kg(plan, 0) == 1.6 and per_kg(plan, 30) == 2.17
  expect in_kroner(plan.farm, of_stage(plan, 0)) == 7
  expect in_kroner(plan.farm, of_stage(plan, 1)) == 21.7
  expect in_kroner(plan.farm, per_piglet(plan)) == 28.7
}

test "the largest numbers don't overflow" {
  farm = Farm {
    ingredients: [Ingredient { name: "saffron", price: 1_000_000 }],
    measures: [],
    stages: List.filled(100, Stage { name: "week", feed: 100_000 }),
    equipment: Equipment { batch: 100_000, step: 0.001, blend_step: 1 },
  }

  recipes = Recipes { a: [100_000_000], b: [100_000_000] }
  plan = accept(farm, Draft { recipes, blends: List.filled(100, Percent(37)) })
    else panic("the draft keeps the rules")
  expect in_kroner(farm, per_piglet(plan)) == 10_000_000_000_000
}

test "half an øre is rounded up, and anything less is rounded down" {
  (price, kroner) = each(("1.0049", "1.00"), ("1.005", "1.01"))
  farm = farm_of("name,price\noats,{price}", "stage,a\nfeed,1")
  plan = accept(farm, Draft { recipes: Recipes { a: [100_000], b: [100_000] }, blends: [100] })
    else panic("the draft keeps the rules")
  expect in_kroner(farm, per_piglet(plan)).text() == kroner
}
