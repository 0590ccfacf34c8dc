import ./farm { Grams }
import ./fixtures { small_farm }
import ./plan { Draft, Recipes, accept }

const peas = 3
const with_fish: List<Grams> = [75_000, 0, 25_000, 0]  // This costs 3.50 kr/kg.
const only_peas: List<Grams> = [0, 0, 0, 100_000]

fn starting_on(a: List<Grams>, farm: Farm) -> Plan {
  draft = Draft { recipes: Recipes { a, b: [80_000, 20_000, 0, 0] }, blends: [100, 0] }
  accept(farm, draft) else panic("the draft keeps the rules")
}

test "a rival has to be strictly cheaper" {
  plan = starting_on(with_fish, small_farm())
  expect undercuts(starting_on(only_peas, small_farm().with_price(peas, 3.4999)), plan, peas)
  expect not undercuts(starting_on(only_peas, small_farm().with_price(peas, 3.5)), plan, peas)
}

test "a rival can't owe its saving to something else" {
  plan = starting_on(with_fish, small_farm())
  cheaper_peas = small_farm().with_price(peas, 3.9)
  expect not undercuts(starting_on(only_peas, cheaper_peas.with_price(0, 0)), plan, peas)

  wasteful = starting_on([50_000, 0, 50_000, 0], small_farm())
  expect not undercuts(starting_on(with_fish, cheaper_peas), wasteful, peas)
}

test "an ingredient is left out if it's only in a silo that no stage draws on" {
  var farm = small_farm()
  farm.stages[1].limits = []
  recipes = Recipes { a: with_fish, b: only_peas }
  expect accept(farm, Draft { recipes, blends: [100, 100] }).map(left_out) == [1, peas]
  expect accept(farm, Draft { recipes, blends: [100, 90] }).map(left_out) == [1]
}
