import ./farm { Equipment, Weighing }
import ./fixtures { small_farm }

const with_fish: List<Grams> = [75_000, 0, 25_000, 0]  // 200 of protein
const with_soy: List<Grams> = [80_000, 20_000, 0, 0]   // 160 of protein

fn is_accepted(a: List<Grams>, b: List<Grams>, blends: List<Percent>) -> Bool {
  accept(small_farm(), Draft { recipes: Recipes { a, b }, blends }) is not none
}

test "feed that's exactly at a limit is accepted" {
  expect is_accepted(with_fish, with_soy, [100, 0])
  expect is_accepted(with_fish, with_soy, [100, 50])
  expect is_accepted(with_soy, with_fish, [0, 100])
}

test "feed that's past a limit is refused" {
  expect not is_accepted(with_fish, with_soy, [100, 60])
  expect not is_accepted(with_fish, [85_000, 15_000, 0, 0], [100, 0])
}

test "a limit has no tolerance" {
  var farm = small_farm()
  farm.stages[0].limits[0].bound = 200.000001
  draft = Draft { recipes: Recipes { a: with_fish, b: with_soy }, blends: [100, 0] }
  expect accept(farm, draft) is none
}

test "a recipe is exactly one batch" {
  expect not is_accepted([80_000, 0, 25_000, 0], with_soy, [100, 0])
  expect not is_accepted(with_fish, [70_000, 25_000, 0, 0], [100, 0])
  expect not is_accepted(with_fish, [80_000, 20_000], [100, 0])
}

test "a stage can't draw on a silo that holds what it bars" {
  rich: List<Grams> = [50_000, 0, 50_000, 0]
  expect is_accepted(rich, [85_000, 0, 15_000, 0], [90, 0])
  expect not is_accepted(rich, with_soy, [90, 0])
  expect not is_accepted(with_soy, rich, [10, 100])
}

test "each stage has a blend that the feeder can be set to" {
  expect not is_accepted(with_fish, with_soy, [100, 5])
  expect not is_accepted(with_fish, with_soy, [100])
}

// Whether a stage that needs nothing may have this blend.
fn may_blend(blend_step: Int, least_share: Int, blend: Percent) -> Bool {
  farm = Farm {
    ..small_farm(),
    stages: List.filled(2, Stage { name: "any", feed: 1 }),
    equipment: Equipment { batch: 100, step: 5, blend_step, least_share },
  }

  recipes = Recipes { a: with_fish, b: with_soy }
  accept(farm, Draft { recipes, blends: [100, blend] }) is not none
}

test "each silo gives nothing, or at least the least share" {
  expect may_blend(1, 10, each(0, 10, 11, 90, 100))
  expect not may_blend(1, 10, each(1, 4, 9, 91, 98, 99))
}

test "a blend keeps both the blend step and the least share" {
  blend = Percent(each(0..=100))
  expect may_blend(20, 30, blend) == [0, 40, 60, 100].has(blend)
  expect may_blend(20, 50, blend) == [0, 100].has(blend)
  expect may_blend(1, 50, blend) == [0, 50, 100].has(blend)
  expect may_blend(1, 1, blend)
}

test "weights are in kilograms" {
  draft = Draft { recipes: Recipes { a: with_fish, b: with_soy }, blends: [100, 0] }
  plan = accept(small_farm(), draft) else panic("the draft keeps the rules")
  expect plan.weights(:a) == [75, 0, 25, 0]
  expect plan.weights(:b) == [80, 20, 0, 0]
}

test "a weight is a whole number of steps" {
  expect not is_accepted([74_999, 0, 25_001, 0], with_soy, [100, 0])
}

// Whether silo A may have this much fish, with barley for the rest. Silo B has none.
fn may_have_fish(weighing: Weighing, grams: Grams) -> Bool {
  var farm = small_farm()
  farm.ingredients[0].weighing.step = 0.001
  farm.ingredients[2].weighing = weighing
  recipes = Recipes { a: [100_000 - grams, 0, grams, 0], b: with_soy }
  accept(farm, Draft { recipes, blends: [100, 0] }) is not none
}

test "an ingredient's own step takes the place of the mixer's" {
  expect may_have_fish(Weighing { step: 0.3 }, 25_200)
  expect not may_have_fish(Weighing { step: 0.3 }, 30_100)
  expect not may_have_fish(Weighing { step: 20 }, 25_000)
}

test "a recipe has none of an ingredient, or from its least to its most" {
  weighing = Weighing { step: 0.001, least: 30, most: 40 }
  expect may_have_fish(weighing, each(30_000, 40_000))
  expect not may_have_fish(weighing, each(29_999, 40_001))
}
