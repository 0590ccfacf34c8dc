import ./exhaustive {
  least_cost, tiny_farm_of_any_shape, tiny_farm_weighed_by_hand, with_least_share,
}
import ./farm { Equipment, LeastShare }
import ./fixtures { costs, farm_of, small_farm }

test "matches trying every recipe and every blend, with any blend step" (seed: u32) {
  var farm = tiny_farm_of_any_shape(seed)
  farm.equipment = Equipment { ..farm.equipment, blend_step: [1, 2, 5, 25, 100][seed % 5] }
  found = cheapest_plan(farm, none)
  expect costs(found, least_cost(farm))
  expect if found is some(plan) { plan.draft.blends[0] >= 50 } else { true }
}

test "matches trying every recipe that each ingredient's step, least and most allow" (seed: u32) {
  farm = tiny_farm_weighed_by_hand(seed)
  expect costs(cheapest_plan(farm, none), least_cost(farm))
}

test "matches trying every blend that a least share allows" (seed: u32, least_share: LeastShare) {
  var farm = with_least_share(tiny_farm_of_any_shape(seed), least_share)
  farm.equipment = Equipment { ..farm.equipment, blend_step: [1, 4, 5, 20, 100][seed % 5] }
  expect costs(cheapest_plan(farm, none), least_cost(farm))
}

test "a plan has to cost less than the cutoff" {
  least = cost.per_piglet(cheapest_plan(small_farm(), none) else panic("there's a plan"))
  expect cheapest_plan(small_farm(), least) is none
  expect costs(cheapest_plan(small_farm(), least + 1), 23.0)
}

test "silo B stays empty if one feed is as cheap" {
  farm = farm_of(
    "name,price,protein\nbarley,1,100\nsoy,4,400",
    "stage,a,b\nfeed,1,2\nmin protein,160,160",
  )
  expect cheapest_plan(farm, none)?.draft.blends == [100, 100]
}

test "the largest prices, contents and feeds are worked out exactly" {
  farm = farm_of(
    "name,price,n\nlow,0,-1000000000\nhigh,1000000,1000000000",
    "stage,a,b\nfeed,100000,100000\nmin n,1000000000,-999999999.999999",
    Equipment { batch: 60, step: 1, blend_step: 1 },
  )
  expect costs(cheapest_plan(farm, none), 1.01e11)
}
