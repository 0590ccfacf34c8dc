// Chooses how to plan. A small farm has so few recipes that every pair can be tried. Any other gets
// a search, which may miss the cheapest plan.
import ./cost
import ./farm { BlendStep, Equipment, Farm, Price }
import ./model { Model }
import ./pairing
import ./plan { Draft, Plan, accept, keeps_the_rules }
import ./pricing
import ./search

pub fn cheapest_plan(farm: Farm) -> Plan? {
  claim if result is some(plan) { plan.farm == farm }
  claim if farm.is_small() and result is some(plan) { cost.is_floor(cost.spent(plan), farm) }
  claim if farm.is_small() and result is none {
    every draft: Draft { not keeps_the_rules(farm, draft) }
  }

  if farm.is_small() { return pairing.cheapest_plan(farm, none) }

  found = search.cheapest_plan(farm)
  if farm.equipment.blend_step != 1 or Model(farm).schedules.is_empty() { return found }

  // Fixed doses that differ from stage to stage can leave a nutrient just one level, and then it's
  // partly luck which recipes are found. The farmer mustn't do better by asking for less.
  other = plan_with_coarser_feeder(farm, blend_step: 5) else return found
  if found is some(plan) and cost.per_piglet(plan) <= cost.per_piglet(other) {
    found
  } else {
    other
  }
}

// The plan that would be reported with this --blend-step.
fn plan_with_coarser_feeder(farm: Farm, blend_step: BlendStep) -> Plan? {
  claim if result is some(plan) { plan.farm == farm }

  coarse = Farm { ..farm, equipment: Equipment { ..farm.equipment, blend_step } }

  // Pricing the ingredients that are left out can turn up a cheaper plan.
  reported = pricing.advise(try search.cheapest_plan(coarse)).plan
  accept(farm, reported.draft)
    else panic("a finer feeder can be set to every blend of a coarser one")
}

// The best plan that's found with one ingredient at another price, if it costs less than this plan.
// `last` is the rival that was found at a lower price, if any.
pub fn rival_plan(plan: Plan, ingredient: Size, price: Price, last: Plan?) -> Plan? {
  claim if result is some(rival) { rival.farm == plan.farm.with_price(ingredient, price) }
  claim if plan.farm.is_small() and result is none {
    cost.is_floor(cost.spent(plan), plan.farm.with_price(ingredient, price))
  }

  if plan.farm.is_small() {
    pairing.cheapest_plan(plan.farm.with_price(ingredient, price), cost.per_piglet(plan))
  } else {
    search.rival_plan(plan, ingredient, price, last)
  }
}
