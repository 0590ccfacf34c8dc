import ./exhaustive { all_recipes, tiny_farm_weighed_by_hand }
import ./fixtures { farm_of, small_farm }

fn is_small(ingredients: Size, steps: Int) -> Bool {
  Farm {
    ingredients: List.filled(ingredients, small_farm().ingredients[0]),
    measures: [],
    stages: [],
    equipment: Equipment { batch: Weight(25 * steps), step: 25, blend_step: 1 },
  }.is_small()
}

test "a farm is small up to so many steps for its ingredients" {
  (ingredients, most) = each((1, 60), (2, 60), (3, 60), (4, 20), (5, 12))
  expect is_small(ingredients, most) and not is_small(ingredients, most + 1)
  expect not is_small(6, 1)
}

test "steps are counted in the largest weight that divides them all" {
  var farm = small_farm()  // It has four ingredients, and 20 steps of 5 kg.
  farm.ingredients[1].weighing.step = 25
  expect farm.is_small()

  farm.ingredients[2].weighing.step = 7.5
  expect farm.common_step() == 2.5 and not farm.is_small()

  farm.equipment = Equipment { batch: 50, step: 5, blend_step: 1 }
  expect farm.is_small()
}

test "a step is only of use as far as the other ingredients can make up the batch" {
  (rows, usable) = each(
    ("whey,1,2\noats,1,", "10.000"),
    ("whey,1,2\noats,1,\nsalt,1,0.4", "2.000"),
    ("whey,1,2\noats,1,30", "10.000"),  // 10 kg divides both 30 and the batch of 100.
    ("whey,1,30", "300.000"),
    ("whey,1,99999.999\noats,1,100000", "9999999900.000"),
  )
  expect farm_of("name,price,step kg\n{rows}", "stage,a\nfeed,1").usable_step([0]).text() == usable
}

test "no recipe has an ingredient in smaller steps than are said to be usable" (seed: u32) {
  farm = tiny_farm_weighed_by_hand(seed)
  for recipe in all_recipes(farm) {
    for at in 0..farm.ingredients.size {
      expect Kg(recipe[at]).units % farm.usable_step([at]).units == 0
    }
  }
}
