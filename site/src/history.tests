test "a line runs from ten seconds ago on the left, and is higher where there's more" {
  var history = History()
  expect history.points(:gold) == ""
  history.record(7, 0.0, [0, 0, 10_000])
  history.record(7, 1.0, [10_000, 0, 0])
  history.record(7, 6.0, [2500, 7500, 0])
  history.record(7, 11.0, [0, 5000, 5000])
  expect history.points(:gold) == "0.0,0.0 120.0,60.0 240.0,80.0"
  expect history.points(:blue) == "0.0,80.0 120.0,80.0 240.0,40.0"
}

test "a paused dish needs no more samples" {
  var history = History()
  history.record(7, 1.0, [0, 0, 10_000])
  expect not history.is_due(7, 1.0) and history.is_due(7, 1.1)
}

test "another cell starts the lines over, at once" {
  var history = History()
  history.record(7, 1.0, [10_000, 0, 0])
  expect history.is_due(8, 1.0)
  history.record(8, 1.0, [0, 0, 10_000])
  history.record(8, 2.0, [5000, 0, 5000])
  expect history.points(:gold) == "216.0,80.0 240.0,40.0"
}
