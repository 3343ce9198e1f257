test "a second has the same number of steps at any frame rate" {
  (speed, steps) = each((Speed.slow, 15), (:normal, 60), (:fast, 180))
  frames = each(30, 60, 144)
  var pacer = Pacer {}, taken = 0
  for _ in 0..frames { taken += pacer.steps_for(1000.0 / F64(frames), speed) }
  expect taken == steps
}

test "the time that a tab was hidden for isn't made up" {
  var pacer = Pacer {}
  expect pacer.steps_for(60_000.0, :normal) == 6
  expect pacer.steps_for(16.7, :normal) == 1
}
