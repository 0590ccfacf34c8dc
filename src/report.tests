import ./farm { Level }

test "only zeros are left off a number" {
  expect fixed(Kg(500), 0) == "500" and fixed(Kg(500), 1) == "500.0" and fixed(Kg(0), 0) == "0"
  expect fixed(Kg(0.001), 3) == "0.001" and fixed(Level(-0.5), 2) == "-0.50"
}

test "a number reads back the same with the fewest places that it needs" (units: i32) {
  level = Level.units(Int(units) * each(1, 100, 1_000_000))
  expect Level.read(fixed(level, places_in(level))) == level
}
