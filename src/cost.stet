// What a plan costs. Totals are exact, so that plans can be compared, and are rounded only to be
// shown.
import ./farm { Farm, Grams, Ingredient, KronerPerKg }
import ./plan { Draft, Percent, Plan, keeps_the_rules, uses_ingredient }

pub type Kroner = Decimal(2)

// An exact cost is a price in its smallest units, times the grams eaten, times the grams in 100
// batches. This is how many of those make a krone.
pub fn parts_per_krone(farm: Farm) -> i128 {
  i128(10_000 * 1_000 * 100) * farm.equipment.batch.units
}

pub spec fn priced(recipe: [Grams], ingredients: [Ingredient]) -> Int {
  range_list(0, min(recipe.size, ingredients.size))
    .sum(at => recipe[at] * ingredients[at].price.units)
}

pub spec fn spent_in(farm: Farm, draft: Draft, at: Int) -> Int {
  stage = farm.stages.get(at) else return 0
  blend = draft.blends.get(at) else return 0
  from_a = blend * priced(draft.recipes.a, farm.ingredients)
  from_b = (100 - blend) * priced(draft.recipes.b, farm.ingredients)
  stage.feed.units * (from_a + from_b)
}

pub spec fn spent_on(farm: Farm, draft: Draft) -> Int {
  range_list(0, farm.stages.size).sum(stage => spent_in(farm, draft, stage))
}

pub spec fn spent(plan: Plan) -> Int { spent_on(plan.farm, plan.draft) }

// Whether all recipes and blends that keep the farm's rules cost at least this much.
pub spec fn is_floor(exact: Int, farm: Farm) -> Bool {
  every draft: Draft {
    if keeps_the_rules(farm, draft) { spent_on(farm, draft) >= exact }
  }
}

// The exact cost of all that one piglet eats.
pub fn per_piglet(plan: Plan) -> i128 {
  claim result == spent(plan)

  var total: i128 = 0
  for stage in 0..plan.farm.stages.size { total += of_stage(plan, stage) }
  total
}

// The exact cost of what one piglet eats in one stage.
pub fn of_stage(plan: Plan, stage: Size) -> i128 {
  require stage < plan.farm.stages.size
  claim result == spent_in(plan.farm, plan.draft, stage)

  blended_price(plan, plan.draft.blends[stage]) * plan.farm.stages[stage].feed.units
}

// Whether `shown` is the whole number nearest to the fraction, with a half rounded up.
spec fn is_rounded(shown: Int, dividend: Int, divisor: Int) -> Bool {
  (2 * shown - 1) * divisor <= 2 * dividend and 2 * dividend < (2 * shown + 1) * divisor
}

pub fn in_kroner(farm: Farm, exact: i128) -> Kroner {
  require exact >= 0

  // An øre is 100 of a price's units, a kilogram is 1000 grams, and a whole blend is 100 percent.
  claim is_rounded(result.units, exact, 100 * 1000 * 100 * farm.equipment.batch.units)

  Kroner.units(nearest(exact, parts_per_krone(farm) / 100))
}

// What a kilogram costs if this percentage of it comes from silo A.
pub fn per_kg(plan: Plan, blend: Percent) -> KronerPerKg {
  claim is_rounded(
    result.units,
    blend * priced(plan.draft.recipes.a, plan.farm.ingredients)
      + (100 - blend) * priced(plan.draft.recipes.b, plan.farm.ingredients),
    100 * plan.farm.equipment.batch.units,
  )

  KronerPerKg.units(nearest(blended_price(plan, blend), 100 * plan.farm.equipment.batch.units))
}

fn nearest(dividend: i128, divisor: i128) -> Int {
  Int(dividend.div_round(divisor, :half_up) else panic("a batch weighs something"))
}

// The prices of all the grams in 100 batches of blended feed, added up.
fn blended_price(plan: Plan, blend: Percent) -> i128 {
  total_price(plan.draft.recipes.a, plan.farm.ingredients) * blend
    + total_price(plan.draft.recipes.b, plan.farm.ingredients) * (100 - blend)
}

pub fn total_price(recipe: [Grams], ingredients: [Ingredient]) -> i128 {
  require recipe.size == ingredients.size
  claim result == priced(recipe, ingredients)

  var total: i128 = 0
  for at, grams in recipe { total += i128(grams) * ingredients[at].price.units }
  total
}

// The price of an ingredient that no piglet eats makes no difference to the cost.
pub proof fn unused_price_is_ignored(plan: Plan, other: Plan, ingredient: Size) {
  require other.draft == plan.draft, other.farm.stages == plan.farm.stages
  require other.farm.ingredients.size == plan.farm.ingredients.size
  require every at, listed in plan.farm.ingredients {
    at == ingredient or other.farm.ingredients[at] == listed
  }

  require not uses_ingredient(plan.draft, ingredient)
  claim spent(other) == spent(plan)

  a = plan.draft.recipes.a
  b = plan.draft.recipes.b
  prove if (a.get(ingredient) else 0) == 0 {
    priced(a, other.farm.ingredients) == priced(a, plan.farm.ingredients)
  }

  prove if (b.get(ingredient) else 0) == 0 {
    priced(b, other.farm.ingredients) == priced(b, plan.farm.ingredients)
  }

  prove every stage in 0..plan.farm.stages.size {
    spent_in(other.farm, other.draft, stage) == spent_in(plan.farm, plan.draft, stage)
  }
}

pub proof fn higher_prices_keep_a_floor(exact: Int, farm: Farm, dearer: Farm) {
  require is_floor(exact, farm)
  require dearer.measures == farm.measures, dearer.stages == farm.stages
  require dearer.equipment == farm.equipment, dearer.ingredients.size == farm.ingredients.size
  require every at, listed in farm.ingredients {
    dearer.ingredients[at].price >= listed.price
      and dearer.ingredients[at].weighing == listed.weighing
  }

  claim is_floor(exact, dearer)

  prove every draft: Draft {
    if keeps_the_rules(dearer, draft) { spent_on(dearer, draft) >= exact }
  } by {
    prove keeps_the_rules(farm, draft)
    prove priced(draft.recipes.a, dearer.ingredients) >= priced(draft.recipes.a, farm.ingredients)
    prove priced(draft.recipes.b, dearer.ingredients) >= priced(draft.recipes.b, farm.ingredients)
    prove every at in 0..farm.stages.size {
      spent_in(dearer, draft, at) >= spent_in(farm, draft, at)
    }
  }
}
