import shading { vec2 }

fn mark(x: F32, spin: Spin = :clockwise) -> Mark { Mark { at: vec2(x, 0), spin } }

fn Trails.spans(self) -> List<(F32, F32)> { @segments().map(piece => (piece.from.x, piece.to.x)) }

test "a moving tip leaves an unbroken path, however small its moves are" {
  var trails = Trails()
  for step in 0..=6 { trails.follow([mark(F32(step) * 0.25)], step) }
  expect trails.spans() == [(0, 0.75), (0.75, 1.5)]
}

test "each tip continues the nearest trail, in whatever order they're found" {
  var trails = Trails()
  trails.follow([mark(0), mark(4)], 0)
  trails.follow([mark(3), mark(1)], 1)
  expect trails.spans() == [(4, 3), (0, 1)]
}

test "a tip doesn't continue a trail that's far away, or that spins the other way" {
  var trails = Trails()
  trails.follow([mark(0)], 0)
  trails.follow([mark(1, spin: :counterclockwise), mark(20)], 1)
  expect trails.spans().is_empty()
}

test "the old end of a path fades over a minute" {
  var trails = Trails()
  trails.follow([mark(0)], 0)
  trails.follow([mark(1)], 0)
  trails.follow([mark(2)], 1800)
  expect trails.segments().map(piece => piece.freshness) == [0.5, 1]
  trails.follow([mark(3)], 3600)
  expect trails.spans() == [(2, 3)]
}

test "a path outlasts its tip by a few seconds" {
  var trails = Trails()
  trails.follow([mark(0)], 0)
  trails.follow([mark(1)], 0)
  trails.follow([], 100)
  expect trails.segments().map(piece => piece.freshness) == [0.5]
  trails.follow([], 200)
  expect trails.segments().is_empty()
}
