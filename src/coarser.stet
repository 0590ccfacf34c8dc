// Plans a farm again with --blend-step 5, if it has fixed doses that differ from stage to stage.
//
// The search tries those blends anyway. But such doses can leave a nutrient just one level, and
// then it's partly luck which recipes are found. The farmer mustn't do better by asking for less.
import ./cost
import ./farm { Equipment, Farm }
import ./model { Model }
import ./plan { Plan, accept }
import ./pricing
import ./search

const blend_step = 5

// The plan that was found, or else a cheaper one that the coarser feeder gets.
pub fn improve(farm: Farm, take found: Plan?) -> Plan? {
  claim if farm.is_small() { identical(result, old found) }
  claim identical(result, old found) or (result is some(plan) and plan.farm == farm)

  if farm.is_small() or farm.equipment.blend_step != 1 or Model(farm).schedules.is_empty() {
    return found
  }

  coarse = Farm { ..farm, equipment: Equipment { ..farm.equipment, blend_step } }
  first = search.cheapest_plan(coarse) else return found

  // Pricing the ingredients that are left out can turn up a cheaper plan.
  other = accept(farm, pricing.advise(first).plan.draft)
    else panic("a finer feeder can be set to every blend of a coarser one")
  if found is some(plan) and cost.per_piglet(plan) <= cost.per_piglet(other) {
    found
  } else {
    other
  }
}
