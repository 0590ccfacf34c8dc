import ./fixtures { small_farm }

fn is_small(ingredients: Size, steps: Int) -> Bool {
  Farm {
    ingredients: List.filled(ingredients, small_farm().ingredients[0]),
    measures: [],
    stages: [],
    equipment: Equipment { batch: Weight(25 * steps), step: 25, blend_step: 1 },
  }.is_small()
}

test "a farm is small up to so many steps for its ingredients" {
  (ingredients, most) = each((1, 60), (2, 60), (3, 60), (4, 20), (5, 12))
  expect is_small(ingredients, most) and not is_small(ingredients, most + 1)
  expect not is_small(6, 1)
}

test "steps are counted in the largest weight that divides them all" {
  var farm = small_farm()  // It has four ingredients, and 20 steps of 5 kg.
  farm.ingredients[1].weighing.step = 25
  expect farm.is_small()

  farm.ingredients[2].weighing.step = 7.5
  expect farm.common_step() == 2.5 and not farm.is_small()

  farm.equipment = Equipment { batch: 50, step: 5, blend_step: 1 }
  expect farm.is_small()
}
