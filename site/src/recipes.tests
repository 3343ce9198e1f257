import ./dish { Dish, run_seconds }

test "each recipe settles into the spirals that it was poured with" {
  set_time_limit(120s)
  (recipe, spirals) = each((Recipe.rings, 0), (:single, 1), (:gaps, 0), (:storm, 16))
  var dish = Dish(recipe, 1)
  run_seconds(edit dish, 4)
  expect dish.marks().size == spirals
}
