import ./dish { Dish, cells_of, run_seconds, sites_of }

test "the current carries the tips along, and piles no liquid up" {
  set_time_limit(120s)
  var dish = Dish(:pair, 1)
  run_seconds(edit dish, 1)
  before = dish.marks()
  run_seconds(edit dish, 12)
  expect dish.marks().size == 2
  expect dish.marks().any(mark => before.all(start => (mark.at - start.at).length() > 8))
  for at in grid.cells_near(vec2(0, 0), 100) {
    expect 9800 < cells_of(dish)[at].molecules() < 10_200
  }
}

test "the eddies shift as time passes, and stop as soon as the stirring does" {
  var dish = Dish(:single, 1)
  at_first = sites_of(dish).list()
  run_seconds(edit dish, 1)
  expect sites_of(dish) != at_first
  dish.stir(0)
  dish.find_tips()
  expect sites_of(dish).all(site => site.stream_height == 0)
}

test "in still liquid a tip stays on a small circle" {
  set_time_limit(120s)
  var dish = Dish(:pair, 1)
  dish.stir(0)
  run_seconds(edit dish, 3)
  before = dish.marks()
  run_seconds(edit dish, 10)
  expect dish.marks().size == 2
  expect dish.marks().all(mark => before.any(start => (mark.at - start.at).length() < 4))
}
