test "every setting is listed once, with the first stage mostly on silo A" {
  expect every_setting(2, 50, 9) == [[50, 50], [50, 100], [100, 0], [100, 50], [100, 100]]
}

test "too many settings aren't listed" {
  expect every_setting(2, 50, 8) is none
  expect every_setting(1000, 1, 10_000) is none
}

test "uniform settings favor silo A" {
  expect uniform_settings(2, 20) == [[100, 100], [80, 80], [60, 60]]
  expect uniform_settings(1, 50) == [[100], [50]]
}
