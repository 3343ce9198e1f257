// The dish as a whole. The page runs this module as Wasm, and only holds a handle to a Dish.
import shading { rgba }
import ./cell { Cell, molecules_at_first }
import ./current
import ./grid
import ./liquid { Liquid, Site }
import ./reaction
import ./readings { Readings, measure }
import ./recipes
import ./tips
import ./tools { Stroke }
import ./trails { Mark, Segment, Trails }

pub const steps_per_second = 60

// `age` counts the steps since the dish was poured.
pub unique type Dish {
  liquid: Liquid,
  sites: List<Site>,
  trails: Trails = Trails(),
  age: Int = 0,
  dice: u32,
}

export fn Dish.new(seed: u32) -> Dish {
  Dish { liquid: recipes.pour(), sites: survey(0), dice: seed }
}

fn survey(seconds: F32) -> List<Site> {
  List.filled_by(grid.size, at => {
    if not grid.is_in_dish(at) { return Site { is_open: false } }
    place = grid.place_of(at)
    Site { is_open: true, swirl: current.swirl_at(place, seconds) }
  })
}

// The tips are found once, at the end, so a caller should take just a few steps at a time.
export fn Dish.advance(edit self, steps: Size) {
  for _ in 0..steps {
    @liquid.hop(@sites, edit @dice)
    @liquid.react(@sites, edit @dice)
    @age += 1

    // The current changes so slowly that once a second is enough.
    if @age % steps_per_second == 0 { @sites = survey(F32(@seconds())) }
  }

  found = tips.find(@liquid.cells, @sites)
  @trails.follow(found.map(tip => Mark { at: tip.place(@liquid.cells), spin: tip.spin }), @age)
}

export fn Dish.apply(edit self, stroke: Stroke) {
  match stroke.tool {
    :cut => for at in @liquid_under(stroke) { @liquid.quench(at) }
  }
}

fn Dish.liquid_under(self, stroke: Stroke) -> List<grid.Index> {
  grid.cells_along(stroke.from, stroke.to, stroke.tool.reach).filter(at => @sites[at].is_open)
}

export fn Dish.seconds(self) -> F64 { F64(@age) / steps_per_second }

export fn Dish.readings(self) -> Readings { measure(@liquid, @marks()) }

export fn Dish.marks(self) -> List<Mark> { @trails.marks() }

export fn Dish.paths(self) -> List<Segment> { @trails.segments() }

// Four bytes for each cell, for the GPU: its shares of gold, rose and blue, and its vigor. They're
// all 0 where there's no liquid to be seen.
export fn Dish.picture(self) -> List<u32> {
  List.filled_by(grid.size, at => if @sites[at].is_open { bytes_of(@liquid.cells[at]) } else { 0 })
}

fn bytes_of(cell: Cell) -> u32 {
  share = 1 / F32(molecules_at_first)
  (gold, rose, blue) = (F32(cell.gold) * share, F32(cell.rose) * share, F32(cell.blue) * share)
  rgba(gold, rose, blue, F32(reaction.vigor(cell))).to_bytes()
}
