import ./fixtures { farm_of, is_near, small_farm }

test "stages that need different ingredients end up with a silo each" {
  mix = settle(Model(small_farm()), [1.0, 0.6]) else panic("there are recipes")
  expect is_near(mix.shares, [1.0, 0.0])
}

test "finds the only share that works, from a start that misses the limits" {
  farm = farm_of(
    "name,price,protein\nbarley,1,0\nsoy,3,100",
    "stage,a,b,c\nfeed,1,1,1\nmin protein,100,30,0\nmax protein,100,30,0",
  )
  mix = settle(Model(farm), [1.0, 0.9, 0.0]) else panic("there are recipes")
  expect is_near(mix.shares, [1.0, 0.3, 0.0])
  expect is_near([mix.cost], [(3.0 + 1.6 + 1.0) / 3.0])
}

test "there's no mix if the bars leave a silo empty" {
  farm = farm_of("name,price\noats,1\nrye,1", "stage,a,b\nfeed,1,1\nbar oats,yes,\nbar rye,,yes")
  expect settle(Model(farm), [1.0, 1.0]) is none
  expect settle(Model(farm), [1.0, 0.5])?.shares == [1.0, 0.0]  // Stretching parts the stages.
}
