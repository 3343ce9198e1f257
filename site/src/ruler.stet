// The ruler, and the fronts that it crosses.
import math { tau }
import shading { Vec2, direction, sqrt }
import ./dish { Dish }
import ./grid { Index, around }
import ./spot { Spot }

const shortest: F32 = 2

pub type Ruler { pub readonly from: Vec2, pub readonly to: Vec2 }

pub fn Ruler.between(from: Vec2, to: Vec2) -> Ruler? {
  if (to - from).length() >= shortest { Ruler { from, to } } else { none }
}

pub fn Ruler.length(self) -> F32 { (@to - @from).length() }

pub fn Ruler.heading(self) -> Vec2 { (@to - @from) / @length() }

// `along` is how far from its start the ruler enters the cell.
data Crossing { cell: Index, along: F32 }

// This circle holds every cell of the dish, and keeps clear of the edges of the grid.
const bounds: F32 = grid.radius + 1

// The cells that it passes through, in order, so that each is a neighbor of the last.
fn Ruler.crossings(self) -> List<Crossing> {
  heading = @heading()
  (middle, miss) = (-@from.dot(heading), @from.cross(heading))
  if miss.abs() >= bounds { return [] }
  half_chord = sqrt(bounds * bounds - miss * miss)
  (start, end) = (max(middle - half_chord, 0), min(middle + half_chord, @length()))

  var found = List<Crossing>()
  var next = Crossing { cell: grid.cell_at(@from + heading * start), along: start }
  while next.along < end {
    found.push(next)
    next = @leaving(next)
  }

  found
}

// It leaves a cell by the first that it meets of the sides that face its way.
fn Ruler.leaving(self, crossing: Crossing) -> Crossing {
  offset = grid.place_of(crossing.cell) - @from
  exits = List.filled_by(6, way => way).filter_map(way => {
    outward = direction(F32(way - 1) * tau / 6)
    closing = @heading().dot(outward)

    // Rounding would decide where it meets a side that it runs along.
    if closing < 0.001 { return none }
    Crossing { cell: crossing.cell + around[way], along: (offset.dot(outward) + 0.5) / closing }
  })

  first = exits.min_by(exit => exit.along) else panic("some side faces its way")
  Crossing { ..first, along: max(first.along, crossing.along) }
}

// Whether gold adjoins blue between one cell and the one before it, both open and unfaded.
spec fn is_front(spots: [Spot], k: Int) -> Bool {
  1 <= k < spots.size
    and spots[k - 1].sight == :clear
    and spots[k].sight == :clear
    and (spots[k - 1].color, spots[k].color) is (:gold, :blue) | (:blue, :gold)
}

// Each front is given by the position of the second of its two cells.
fn fronts_among(spots: [Spot]) -> List<Int> {
  claim every k in result { is_front(spots, k) }
  claim every k in 1..spots.size { result.has(k) or not is_front(spots, k) }
  claim every later in 0..result.size {
    every earlier in 0..later { result[earlier] < result[later] }
  }

  var fronts = List<Int>()
  for k in 1..spots.size {
    (a, b) = (spots[k - 1], spots[k])
    if a.sight != :clear or b.sight != :clear { continue }
    if a.color != b.color and a.color != :rose and b.color != :rose { fronts.push(k) }
  }

  fronts
}

pub type Wavelength = cells(F32) | too_few_fronts | both_ways | blocked

// `alongs` has how far along the ruler each cell begins.
fn wavelength_of(spots: [Spot], alongs: [F32]) -> Wavelength {
  require alongs.size == spots.size
  spec found = fronts_among(spots)
  spec faces_both_ways =
    found.any(k => spots[k].color == :blue) and found.any(k => spots[k - 1].color == :blue)

  claim (result is :too_few_fronts) == (found.size < 2)
  claim (result is :both_ways) == faces_both_ways
  claim (result is :blocked)
    == (found.size >= 2
      and not faces_both_ways
      and any k in found[0]..found[found.size - 1] { spots[k].sight != :clear })
  claim if result is :cells(length) {
    identical(length, (alongs[found[found.size - 1]] - alongs[found[0]]) / F32(found.size - 1))
  }

  // Nobody is given a number where a front could be hiding between two others.
  claim if result is :cells(_) {
    every a in 0..spots.size {
      every b in a..spots.size {
        if is_front(spots, a) and is_front(spots, b) {
          every k in a..=b { spots[k].sight == :clear }
        }
      }
    }
  }

  fronts = fronts_among(spots)
  [first, .., last] = fronts else return :too_few_fronts
  if fronts.any(k => spots[k].color != spots[first].color) { return :both_ways }
  if spots[first..last].any(each => each.sight != :clear) { return :blocked }
  :cells((alongs[last] - alongs[first]) / F32(fronts.size - 1))
}

pub fn Wavelength.describe(self) -> Text {
  match self {
    :cells(length) => "{F64(length).to_fixed(1)} cells"
    :too_few_fronts => "Too few fronts"
    :both_ways => "Fronts face both ways"
    :blocked => "Blocked"
  }
}

// `ticks` has the place of each front on the line.
pub data Reading { ruler: Ruler, ticks: List<Vec2>, wavelength: Wavelength }

pub fn Ruler.read(self, dish: Dish) -> Reading {
  crossings = @crossings()
  spots = crossings.map(each => dish.spot(each.cell))
  alongs = crossings.map(each => each.along)
  Reading {
    ruler: self,
    ticks: fronts_among(spots).map(k => @from + @heading() * alongs[k]),
    wavelength: wavelength_of(spots, alongs),
  }
}
