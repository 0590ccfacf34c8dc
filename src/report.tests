import ./farm { KronerPerKg, Level }

test "only zeros are left off a number" {
  expect fixed(Kg(500), 0) == "500" and fixed(Kg(500), 1) == "500.0" and fixed(Kg(0), 0) == "0"
  expect fixed(Kg(0.001), 3) == "0.001" and fixed(Level(-0.5), 2) == "-0.50"
}

test "a number reads back the same with the fewest places that it needs" (units: i32) {
  level = Level.units(Int(units) * each(1, 100, 1_000_000))
  expect Level.read(fixed(level, places_in(level))) == level
}

fn reads_back<D: Decimal>(number: D) {
  for places in places_in(number)..=D.places {
    text = fixed(number, places)
    expect D.read(text) == number and (text.cut('.').1?.size else 0) == places
  }
}

test "weights, prices and levels read back the same with any places that they fit" (digits: i32) {
  units = Int(digits) * Int(10).pow(each(0..=6))
  reads_back(Kg.units(units))
  reads_back(KronerPerKg.units(units))
  reads_back(Level.units(units))
}
