import ./fixtures { is_near, small_farm }

test "each silo gets the cheapest recipe for the stage that eats it" {
  mix = Model(small_farm()).best_recipes([1.0, 0.0]) else panic("there are recipes")
  expect is_near(mix.a, [0.75, 0.0, 0.25, 0.0])
  expect is_near(mix.b, [0.8, 0.2, 0.0, 0.0])
}

test "drawing a little from a silo bars an ingredient from it" {
  mix = Model(small_farm()).best_recipes([0.99, 0.0]) else panic("there are recipes")
  expect mix.a[1] == 0.0 and mix.b[1] == 0.0
}

test "a silo that's held to an ingredient can't feed a stage that bars it" {
  model = Model { ..Model(small_farm()), holds: [Hold { variable: 1, low: 0.5, high: 1.0 }] }
  expect model.best_recipes([0.5, 0.5]) is none and model.best_recipes([0.0, 0.5]) is not none
}

test "a share moves toward the cheaper silo, unless that holds what the stage bars" {
  model = Model(small_farm())
  mix = Mix { a: [0.75, 0.0, 0.25, 0.0], b: [0.8, 0.2, 0.0, 0.0], shares: [1.0, 0.5], cost: 0.0 }
  shares = model.best_shares(mix, 0.2) else panic("there are shares")
  expect is_near(shares, [1.0, 0.3])
}

test "a margin is kept as far as there's room for it" {
  // The late stage needs 160 to 180 of protein, and each 1% of soy adds 3 to barley's 100.
  (margin, protein) = each((0.0, 160.0), (0.01, 161.6), (0.5, 2.0 * 160.0 * 180.0 / 340.0))
  var solver = Model(small_farm()).strict_solver([1.0, 0.0], margin)
  expect solver.solve() == :optimal
  expect is_near([100.0 + 300.0 * solver.value(5)], [protein])
}
