fn with_steps_of(blend_step: Int, least_share: Int = 1) -> Equipment {
  Equipment { batch: 1, step: 1, blend_step, least_share }
}

test "every setting is listed once, with the first stage mostly on silo A" {
  expect every_setting(2, with_steps_of(50), 9)
    == [[50, 50], [50, 100], [100, 0], [100, 50], [100, 100]]
}

test "too many settings aren't listed" {
  expect every_setting(2, with_steps_of(50), 8) is none
  expect every_setting(1000, with_steps_of(1), 10_000) is none
}

test "uniform settings favor silo A" {
  expect uniform_settings(2, with_steps_of(20)) == [[100, 100], [80, 80], [60, 60]]
  expect uniform_settings(1, with_steps_of(50)) == [[100], [50]]
}

test "no setting that's listed or counted has a trickle" {
  expect every_setting(2, with_steps_of(1, 50), 9) == every_setting(2, with_steps_of(50), 9)
  expect uniform_settings(2, with_steps_of(20, 30)) == [[100, 100], [60, 60]]
}

test "a trickle is rounded to nothing or to the least share, whichever is nearer" {
  shares = [0.0, 0.049, 0.051, 0.333, 0.949, 0.951, 1.0]
  expect nearest_blends(shares, with_steps_of(1, 10)) == [0, 0, 10, 33, 90, 100, 100]
  expect nearest_blends([0.49, 0.51], with_steps_of(20, 50)) == [0, 100]
}

test "a neighbor lies on the far side of the trickles" {
  expect neighbors([100, 10], with_steps_of(1, 10), 1) == [[90, 10], [100, 0], [100, 11]]
  expect neighbors([60, 0], with_steps_of(20, 30), 1) == [[40, 0], [100, 0], [60, 40]]
}
