// Chooses how to plan. A small farm has so few recipes that every pair can be tried. Any other gets
// a search, which may miss the cheapest plan.
import ./cost
import ./farm { Farm, Price }
import ./pairing
import ./plan { Draft, Plan, keeps_the_rules }
import ./search

pub fn cheapest_plan(farm: Farm) -> Plan? {
  claim if result is some(plan) { plan.farm == farm }
  claim if farm.is_small() and result is some(plan) { cost.is_floor(cost.spent(plan), farm) }
  claim if farm.is_small() and result is none {
    every draft: Draft { not keeps_the_rules(farm, draft) }
  }

  if farm.is_small() { pairing.cheapest_plan(farm, none) } else { search.cheapest_plan(farm) }
}

// The best plan that's found with one ingredient at another price, if it costs less than this plan.
// `last` is the rival that was found at a lower price, if any.
pub fn rival_plan(plan: Plan, ingredient: Size, price: Price, last: Plan?) -> Plan? {
  claim if result is some(rival) { rival.farm == plan.farm.with_price(ingredient, price) }
  claim if plan.farm.is_small() and result is none {
    cost.is_floor(cost.spent(plan), plan.farm.with_price(ingredient, price))
  }

  if plan.farm.is_small() {
    pairing.cheapest_plan(plan.farm.with_price(ingredient, price), cost.per_piglet(plan))
  } else {
    search.rival_plan(plan, ingredient, price, last)
  }
}
