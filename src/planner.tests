import random
import ./exhaustive {
  least_cost, tiny_farm, tiny_farm_of_any_shape, tiny_farm_weighed_by_hand, with_least_share,
}
import ./farm { LeastShare }
import ./fixtures { costs, farm_of, small_farm }

fn kroner(found: Plan?) -> cost.Kroner? {
  plan = try found
  cost.in_kroner(plan.farm, cost.per_piglet(plan))
}

test "finds the plan that was worked out by hand" {
  plan = search_for_plan(small_farm()) else panic("there's a plan")
  expect plan.weights(:a) == [75, 0, 25, 0]
  expect plan.weights(:b) == [80, 20, 0, 0]
  expect plan.draft.blends == [100, 0]
}

test "needs may rise and fall" {
  farm = farm_of(
    "name,price,protein\nbarley,1,0\nsoy,3,100",
    "stage,a,b,c,d,e\nfeed,1,1,1,1,1\nmin protein,50,10,60,30,20",
  )
  plan = search_for_plan(farm) else panic("there's a plan")
  expect costs(plan, 5.0 + 2.0 * 1.7)  // No stage gets more soy than it needs.
}

// Real farms have too many settings to try them all, so the rest of the search is tested by itself.
// It promises no optimum, but on these farms it should try everything that matters.
test "matches trying every recipe and every blend, without a sweep" (seed: u32) {
  farm = tiny_farm(seed)
  var search = start_search(farm)
  try_promising_settings(edit search)
  try_uniform_settings(edit search)
  expect costs(search.best, least_cost(farm))
}

test "matches trying every recipe and every blend, on tiny farms of any shape" (seed: u32) {
  farm = tiny_farm_of_any_shape(seed)
  expect costs(search_for_plan(farm), least_cost(farm))
}

test "matches trying every recipe and every blend, with steps, leasts and mosts" (seed: u32) {
  farm = tiny_farm_weighed_by_hand(seed)
  expect costs(search_for_plan(farm), least_cost(farm))
}

test "matches trying every blend that a least share allows" (seed: u32, least_share: LeastShare) {
  farm = with_least_share(tiny_farm_of_any_shape(seed), least_share)
  expect costs(search_for_plan(farm), least_cost(farm))
}

test "the only plans, or the cheapest, may be far from the best unrounded blends" {
  farm = tiny_farm_of_any_shape(each(1610, 4967, 8200, 9683, 24, 6896, 7676, 8295))
  expect least_cost(farm) is some(least) and costs(search_for_plan(farm), least)
}

test "the blends keep moving after rounding, for as long as that pays" {
  farm = small_farm()
  var search = Search(farm, Model(farm), mixes: [], visits: 0, cutoff: F64.infinity())
  search.round([[100, 40]], splits: 100)
  adjust_blends(edit search)
  expect costs(search.best, 23.0)
}

test "soy from a second supplier doesn't stand in the way" {
  farm = farm_of(
    "name,price,protein\nbarley,1.5,95\nsoy,3,460\nother soy,{each("3", "3.01")},460",
    "stage,a,b,c\nfeed,2,5,9\nmin protein,210,190,170",
    Equipment { batch: 2000, step: 0.5, blend_step: 1 },
  )
  expect kroner(search_for_plan(farm)) == 29.67
}

test "bars may send the stages to the two silos in any order" {
  farm = farm_of(
    "name,price\noats,1\nrye,1",
    "s,a,b,c,d,e,f,g\nfeed,1,1,1,1,1,1,1\nbar oats,yes,,yes,,yes,,yes\nbar rye,,yes,,yes,,yes,",
  )
  expect search_for_plan(farm)?.draft.blends == [100, 0, 100, 0, 100, 0, 100]
}

test "an ingredient that's needed is bought, however cheap the others are" {
  farm = farm_of(
    "name,price,protein\nown barley,0.0001,100\nsoy,3,400",
    "s,a,b,c,d,e\nfeed,1,1,1,1,1\nmin protein,220,205,190,175,160\nmax protein,230,215,200,185,170",
    Equipment { batch: 1000, step: 1, blend_step: 1 },
  )
  expect kroner(search_for_plan(farm)) == 4.50
}

test "blends are rounded away from the nearest if no recipe can make up for that" {
  // A silo can't be any richer than pure soy, so 41.03% of it has to become 42%.
  farm = farm_of(
    "name,price,protein\nsoy,8.34,99\npeas,4.06,60\nbran,3.65,2\nfish,8.69,67",
    """
      s,a,b,c,d,e,f,g
      feed,3,1,8,5,9,6,9
      min protein,77,73,77,76,75,54,
      max protein,,,,84,101,,
      bar soy,,,,,,,yes
      bar peas,,yes,,,,,
      bar fish,,yes,yes,,,,
      """,
    Equipment { batch: 20_000, step: 0.001, blend_step: 1 },
  )
  expect kroner(search_for_plan(farm)) == 215.26
}

test "a fixed dose that falls between two steps is blended from both silos" {
  // 12.5% is 31.25 steps. Three parts with 31 and one part with 32 would do.
  farm = farm_of(
    "name,price,protein\nbarley,1,100\nsoy,3,400\nwhey,8,125",
    """
      s,a,b,c
      feed,1,2,3
      min protein,220,190,160
      min% whey,12.5,12.5,12.5
      max% whey,12.5,12.5,12.5
      """,
    Equipment { batch: 250, step: 1, blend_step: 1 },
  )
  expect kroner(search_for_plan(farm)) == 15.93
}

test "a feed is found where the limits leave just one, however far apart the contents" (seed: u32) {
  var rng = random.new(seed)
  strong = List.filled_by(3, _ => rng.between(1, 99) * Int(10).pow(rng.between(2, 7)))
  var rows: List<Text> = [
    "p,1,0.1,1,1",
    "q,2,0.1,0.02,0",
    "r,1.1,{strong[0]},0,0",
    "s,1.1,0.7,0.5,{strong[1]}",
    "t,1.1,1.2,0.019,{strong[2]}",
  ]
  rng.shuffle(edit rows)
  farm = farm_of(
    "name,price,a,b,c\n{rows.join("\n")}",
    "stage,early,late\nfeed,4,6\nmax a,,0.1\nmax b,,0.03\nmin c,0.02,\nmax c,,0",
    Equipment { batch: 1000, step: 1, blend_step: 10 },
  )
  expect kroner(search_for_plan(farm)) == 16.00
}

const large_leasts: List<Text> = [
  "wheat,1.30,,50,,1.16,100,0.4",
  "barley,1.73,,50,,1.05,95,0.5",
  "soybean meal,3.54,,50,,0.94,460,3.4",
  "fava beans,1.94,,50,,0.89,250,1.2",
  "fish meal,10.32,25,,,1.15,700,32",
  "vegetable oil,11.37,,,40,3.80,0,0",
  "limestone,0.79,0.1,,,0,0,380",
  "premix,21.79,0.1,,,0,0,200",
]

test "leasts of half a batch don't hide a cheap plan, in either order" {
  rows = each(large_leasts, large_leasts.reversed())
  farm = farm_of(
    "ingredient,price,step kg,least kg,most kg,energy,protein,calcium\n{rows.join("\n")}",
    """
      stage,week 2,week 3,week 5
      feed,2.6,4.0,7.2
      min energy,1.15,1.13,1.10
      min protein,170,170,170
      max protein,185,188,192
      min calcium,6.5,7.0,7.5
      max calcium,7.5,8.5,9.0
      min% barley,20,20,20
      min% premix,0.4,0.4,0.4
      max% premix,1,1,1
      max% vegetable oil,4,4,4
      max% soybean meal,9,14,21
      """,
    Equipment { batch: 100, step: 1, blend_step: 1 },
  )
  expect kroner(search_for_plan(farm)) is some(found) and found <= 38.34
}
