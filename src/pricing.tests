import random
import ./exhaustive { least_cost, tiny_farm }
import ./farm { Content, Equipment, Farm, Weight }
import ./fixtures { costs, farm_of, small_farm }
import ./plan { Draft, Recipes }

fn advice_for(farm: Farm) -> Advice {
  advise(search.cheapest_plan(farm) else panic("there's a plan"))
}

test "an ingredient is worth buying just below the price at which it ties" {
  quotes = advice_for(small_farm()).quotes
  expect quotes.size == 1 and quotes[0].ingredient == 3 and quotes[0].price() == 3.49
}

test "an ingredient that every stage bars is never worth buying" {
  farm = farm_of("name,price\noats,1\nrye,2", "stage,a,b\nfeed,1,1\nbar rye,yes,yes")
  expect advice_for(farm).quotes == [Quote { ingredient: 1, rival: none }]
}

test "the blends may change to let a barred ingredient in" {
  found = advice_for(farm_of("name,price\noats,1\nrye,2", "stage,a,b\nfeed,1,1\nbar rye,yes,"))
  expect found.plan.draft.blends == [100, 100]
  expect found.quotes[0].price() == 0.99
}

test "a plan that's cheaper at today's prices is taken instead" {
  draft = Draft { recipes: Recipes { a: [0, 0, 0, 20], b: [16, 4, 0, 0] }, blends: [100, 0] }
  wasteful = accept(small_farm(), draft) else panic("the draft keeps the rules")
  expect costs(advise(wasteful).plan, 23.0)
}

fn true_least_cost(farm: Farm) -> F64 {
  every_blend: List<Int> = [0, 25, 50, 75, 100]
  least_cost(farm, List.filled(3, every_blend)) else panic("there's a plan")
}

test "trying every plan finds a saving at the quoted price, and none a step above it" (seed: u32) {
  farm = tiny_farm(seed)
  plan = search.cheapest_plan(farm) else return
  today = true_least_cost(farm)
  for quote in advise(plan).quotes {
    var too_dear = Price(0)
    if quote.price() is some(price) {
      expect true_least_cost(farm.with_price(quote.ingredient, price)) < today - 1e-9
      too_dear = price + 0.01
    }

    expect true_least_cost(farm.with_price(quote.ingredient, too_dear)) > today - 1e-9
  }
}

// The floats are at their weakest here. A plan may be missed, but nothing may panic or hang.
test "survives the ends of every range" (seed: u32) {
  var rng = random.new(seed), farm = tiny_farm(seed)
  prices: [Price; 4] = [0, 0.0001, 1.005, 1_000_000]
  contents: [Content; 5] = [-1_000_000_000, 0, 0.000001, 1, 1_000_000_000]
  weights: [Weight; 2] = [0.001, 100_000]
  for _ in 0..rng.below(6) {
    farm.ingredients[rng.below(4)].price = prices[rng.below(4)]
    farm.measures[rng.below(2)].contents[rng.below(4)] = contents[rng.below(5)]
    farm.stages[rng.below(3)].feed = weights[rng.below(2)]
  }

  farm.equipment = Equipment {
    batch: 100_000,
    step: weights[rng.below(2)],
    blend_step: [1, 100][rng.below(2)],
  }

  plan = search.cheapest_plan(farm) else return
  expect cost.per_piglet(advise(plan).plan) <= cost.per_piglet(plan)
}
