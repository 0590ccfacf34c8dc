import ./fixtures { is_near, small_farm }

test "each silo gets the cheapest recipe for the stage that eats it" {
  mix = Model(small_farm()).best_recipes([1.0, 0.0]) else panic("there are recipes")
  expect is_near(mix.a, [0.75, 0.0, 0.25, 0.0])
  expect is_near(mix.b, [0.8, 0.2, 0.0, 0.0])
}

test "drawing a little from a silo bars an ingredient from it" {
  mix = Model(small_farm()).best_recipes([0.99, 0.0]) else panic("there are recipes")
  expect mix.a[1] == 0.0 and mix.b[1] == 0.0
}

test "a share moves toward the cheaper silo, unless that holds what the stage bars" {
  model = Model(small_farm())
  mix = Mix { a: [0.75, 0.0, 0.25, 0.0], b: [0.8, 0.2, 0.0, 0.0], shares: [1.0, 0.5], cost: 0.0 }
  shares = model.best_shares(mix, 0.2) else panic("there are shares")
  expect is_near(shares, [1.0, 0.3])
}
