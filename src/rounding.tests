import random
import ./exhaustive { least_cost_with, tiny_farm, tiny_farm_weighed_by_hand }
import ./fixtures { costs, farm_of }

fn rounded(farm: Farm, blends: List<Percent>) -> Plan? {
  round(farm, Model(farm), blends, F64.infinity(), 10_000)?.plan
}

test "rounds away from the nearest step if a limit needs it" {
  // 21 kg of soy would do, and the steps are 5 kg.
  farm = farm_of("name,price,protein\nbarley,1,0\nsoy,3,100", "stage,a\nfeed,1\nmin protein,21")
  plan = rounded(farm, [100]) else panic("there's a plan")
  expect plan.weights(:a) == [75, 25]
}

test "there's no plan if the limits fall between two steps" {
  farm = farm_of(
    "name,price,protein\nbarley,1,0\nsoy,3,100",
    "stage,a\nfeed,1\nmin protein,21\nmax protein,24",
  )
  expect rounded(farm, [100]) is none
}

type Quarters = Int where 0 <= it <= 4

test "matches trying every pair of recipes" (seed: u32, quarters: [Quarters; 3]) {
  farm = tiny_farm(seed)
  blends = quarters.map(count => Percent(25 * count))
  var choices = List<List<Int>>()
  for blend in blends { choices.push([blend]) }
  expect costs(rounded(farm, blends), least_cost_with(farm, choices))
}

test "matches trying every pair of recipes that steps, leasts and mosts allow" (seed: u32) {
  var rng = random.new(seed)
  farm = tiny_farm_weighed_by_hand(seed)
  step = farm.equipment.blend_step
  blends = farm.stages.map(_ => Percent(step * rng.between(0, 100 / step)))
  var choices = List<List<Int>>()
  for blend in blends { choices.push([blend]) }
  expect costs(rounded(farm, blends), least_cost_with(farm, choices))
}

test "what's weighed finely makes up the batch" {
  farm = farm_of(
    "name,price,protein,step kg,least kg\nbarley,1,0,,\nsoy,3,100,0.001,30.001\nchalk,2,0,0.001,",
    "stage,a\nfeed,1\nmin protein,21",
  )
  expect rounded(farm, [100])?.draft.recipes.a == [65_000, 30_001, 4_999]
}
