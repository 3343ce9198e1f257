import shading { vec2 }

test "a row has its cell's center, with y running down, and a blank for a missing period" {
  (northwest, middle) = (grid.cell_at(vec2(-50.4, -0.8)), grid.cell_at(vec2(-0.1, -0.1)))
  expect of([
    Flash { dish: 1, step: 1, letter: :d, cell: northwest, period: none, fuel: 3_000_000 },
    Flash { dish: 12, step: 60_040, letter: :a, cell: middle, period: 174, fuel: 20_000 },
  ])
    == "dish,probe,x,y,seconds,period,fuel\n1,D,-50.5,-0.9,0.02,,100.0\n12,A,0.0,0.0,1000.67,2.90,0.7\n"
}
