// Finds the ingredients that share a step kg, where none of them can make up their total. Whatever
// the other ingredients leave of a batch has to be filled with these, and it may be far too much.
import ./farm { Farm, Kg }

// Each group is in the sheet's order, and the groups are in the order of their first ingredients.
pub fn awkward_groups(farm: Farm) -> List<List<Size>> {
  var by_step = Map<Kg, List<Size>>()
  for at, ingredient in farm.ingredients {
    if ingredient.weighing.step is some(step) { by_step.get_or_insert(step, []).push(at) }
  }

  by_step.filter_map((step, group) => if is_awkward(farm, step, group) { group } else { none })
}

fn is_awkward(farm: Farm, step: Kg, group: [Size]) -> Bool {
  if not (2 <= group.size < farm.ingredients.size) { return false }
  total = farm.usable_step(group)
  total != step and group.all(ingredient => passes_a_max(farm, ingredient, total))
}

// Whether this much of the ingredient in one batch would by itself put some stage over a limit.
fn passes_a_max(farm: Farm, ingredient: Size, weight: Kg) -> Bool {
  farm.stages.any(stage => stage.limits.any(limit => {
    content = farm.measures[limit.measure].contents[ingredient]
    limit.side is :max
      and i128(content.units) * weight.units > i128(limit.bound.units) * farm.equipment.batch.units
  }))
}
