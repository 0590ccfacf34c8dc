import random
import ./exhaustive { least_cost, tiny_farm, tiny_farm_of_any_shape, tiny_farm_weighed_by_hand }
import ./farm { Content, Equipment, Farm, Grams, LeastShare, Weight }
import ./fixtures { costs, farm_of, small_farm }
import ./plan { Draft, Recipes }

fn advice_for(farm: Farm) -> Advice {
  advise(planner.cheapest_plan(farm) else panic("there's a plan"))
}

test "an ingredient is worth buying just below the price at which it ties" {
  quotes = advice_for(small_farm()).quotes
  expect quotes.size == 1 and quotes[0].ingredient == 3 and quotes[0].price() == 3.49
}

test "an ingredient that every stage bars is never worth buying" {
  farm = farm_of("name,price\noats,1\nrye,2", "stage,a,b\nfeed,1,1\nbar rye,yes,yes")
  expect advice_for(farm).quotes == [Quote { ingredient: 1, rival: none }]
}

test "the blends may change to let a barred ingredient in" {
  found = advice_for(farm_of("name,price\noats,1\nrye,2", "stage,a,b\nfeed,1,1\nbar rye,yes,"))
  expect found.plan.draft.blends == [100, 100]
  expect found.quotes[0].price() == 0.99
}

test "a plan that's cheaper at today's prices is taken instead" {
  draft = Draft {
    recipes: Recipes { a: [0, 0, 0, 100_000], b: [80_000, 20_000, 0, 0] },
    blends: [100, 0],
  }

  wasteful = accept(small_farm(), draft) else panic("the draft keeps the rules")
  expect costs(advise(wasteful).plan, 23.0)
}

fn true_least_cost(farm: Farm) -> F64 { least_cost(farm) else panic("there's a plan") }

test "trying every plan finds a saving at the quoted price, and none a step above it" (seed: u32) {
  farm = each(tiny_farm(seed), tiny_farm_of_any_shape(seed), tiny_farm_weighed_by_hand(seed))
  plan = planner.cheapest_plan(farm) else return
  today = true_least_cost(farm)
  for quote in advise(plan).quotes {
    var too_dear = Price(0)
    if quote.price() is some(price) {
      expect true_least_cost(farm.with_price(quote.ingredient, price)) < today - 1e-9
      too_dear = price + 0.01
    }

    expect true_least_cost(farm.with_price(quote.ingredient, too_dear)) > today - 1e-9
  }
}

// Tiny farms are small, so their quotes don't come from the search that larger farms rely on.
fn search_reaches(quote: Quote, plan: Plan) -> Bool {
  price = quote.price() else return true
  when_free = planner.search_for_rival(plan, quote.ingredient, 0, none)
  when_free is not none
    and planner.search_for_rival(plan, quote.ingredient, price, when_free) is not none
}

test "the search finds a rival at the highest quote too" (seed: u32) {
  farm = if each(true, false) { tiny_farm(seed) } else { tiny_farm_of_any_shape(seed) }
  plan = planner.search_for_plan(farm) else return
  expect advise(plan).quotes.all(quote => search_reaches(quote, plan))
}

test "an ingredient may only pay at blends that look poor before rounding" {
  farm = farm_of(
    "i,price,n0\ni0,3.34,29\ni1,1.97,58\ni2,7.03,56\ni3,1.23,38",
    "s,s0,s1,s2,s3\nfeed,6,3,1,6\nmin n0,,,,30\nmin% i2,29,,,\nmax% i2,,,30,",
    Equipment { batch: 10, step: 10, blend_step: 20 },
  )
  found = advice_for(farm)
  expect costs(found.plan, 33.6)

  // If it's free, a plan that feeds 12.4 kg of it costs 25.308 kr.
  expect found.quotes[0].ingredient == 0 and found.quotes[0].price() == 0.66
  expect search_reaches(found.quotes[0], found.plan)
}

// The floats are at their weakest here. A plan may be missed, but nothing may panic or hang.
test "survives the ends of every range" (seed: u32) {
  var rng = random.new(seed), farm = tiny_farm(seed)
  prices: [Price; 4] = [0, 0.0001, 1.005, 1_000_000]
  contents: [Content; 5] = [-1_000_000_000, 0, 0.000001, 1, 1_000_000_000]
  weights: [Weight; 2] = [0.001, 100_000]
  steps: [Weight; 3] = [0.001, 1000, 100_000]  // With the middle one, doses are rounded too.
  for _ in 0..rng.below(6) {
    farm.ingredients[rng.below(4)].price = prices[rng.below(4)]
    farm.measures[rng.below(2)].contents[rng.below(4)] = contents[rng.below(5)]
    farm.stages[rng.below(3)].feed = weights[rng.below(2)]
  }

  farm.equipment = Equipment {
    batch: 100_000,
    step: steps[rng.below(3)],
    blend_step: [1, 100][rng.below(2)],
  }

  if farm.is_small() and planner.search_for_plan(farm) is some(plan) {
    for quote in advise(plan).quotes { _ = search_reaches(quote, plan) }
  }

  plan = planner.cheapest_plan(farm) else return
  expect cost.per_piglet(advise(plan).plan) <= cost.per_piglet(plan)
}

test "survives the ends of every step, least and most" (seed: u32) {
  var rng = random.new(seed), farm = tiny_farm(seed)
  weights: [Weight; 5] = [0.001, 0.007, 1000, 33_333.333, 100_000]
  for edit ingredient in farm.ingredients {
    if rng.chance(0.5) { ingredient.weighing.step = weights[rng.below(5)] }
    if rng.chance(0.3) { ingredient.weighing.least = weights[rng.below(5)] }
    if rng.chance(0.3) { ingredient.weighing.most = weights[rng.below(5)] }
  }

  farm.equipment = Equipment { batch: 100_000, step: weights[2 * rng.below(3)], blend_step: 25 }
  plan = planner.cheapest_plan(farm) else return
  expect cost.per_piglet(advise(plan).plan) <= cost.per_piglet(plan)
}

test "survives any least share, with any blend step" (seed: u32, least_share: LeastShare) {
  var farm = tiny_farm_of_any_shape(seed)
  farm.equipment = Equipment {
    batch: 1000,
    step: 10,
    blend_step: [1, 4, 20, 50][seed % 4],
    least_share,
  }

  plan = planner.cheapest_plan(farm) else return
  expect cost.per_piglet(advise(plan).plan) <= cost.per_piglet(plan)
}

test "an earlier rival only saves work, whether or not it can beat this plan" {
  plan = planner.cheapest_plan(small_farm()) else panic("there's a plan")
  with_peas: [List<Grams>; 2] = [[0, 0, 0, 100_000], [0, 0, 95_000, 5_000]]
  recipes = Recipes { a: with_peas[each(0, 1)], b: [80_000, 20_000, 0, 0] }
  rival = accept(small_farm(), Draft { recipes, blends: [100, 0] })
  expect rival is not none
  expect appraise(plan, 3, [Quote { ingredient: 3, rival }]) is :quote(quote)
    and quote.price() == 3.49
}
