import ./fixtures { small_farm }

fn is_small(ingredients: Size, steps: Int) -> Bool {
  Farm {
    ingredients: List.filled(ingredients, small_farm().ingredients[0]),
    measures: [],
    stages: [],
    equipment: Equipment { batch: Weight(25 * steps), step: 25, blend_step: 1 },
  }.is_small()
}

test "a farm is small up to so many steps for its ingredients" {
  (ingredients, most) = each((1, 60), (2, 60), (3, 60), (4, 20), (5, 12))
  expect is_small(ingredients, most) and not is_small(ingredients, most + 1)
  expect not is_small(6, 1)
}
