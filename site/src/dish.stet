// The dish as a whole. The page runs this module as Wasm, and only holds a handle to a Dish.
import shading { Vec2 }
import ./cell { Cell, Form, full_fuel, has_converted, is_refueled }
import ./grid
import ./liquid {
  Liquid, Site, are_totals_paid_for, count_in, fuel_in, have_same_totals, is_mixed,
  takes_leading_color,
}
import ./props { Kind, Prop, Props, has_wall, is_survey_of, is_left_open }
import ./readings { Readings, measure, open_fuel }
import ./recipes { Recipe }
import ./spot { Spot }
import ./swatch
import ./tips { Tip }
import ./tools { Stroke }
import ./trails { Mark, Segment, Trails }

pub const steps_per_second = 60

// `age` counts the steps since the dish was poured. `needs_survey` is set when `sites` is out of
// date, so that many strokes in one frame cost a single survey.
pub unique type Dish {
  liquid: Liquid,
  props: Props,
  sites: List<Site>,
  needs_survey: Bool = false,
  stirring: F32 = 1.0,
  found: List<Tip> = [],
  trails: Trails = Trails(),
  age: Int = 0,
  dice: u32,
}
  claim @needs_survey or is_survey_of(@props.all, @sites)
  // Nothing changes the liquid under a pebble, or puts any beyond the rim.
  claim every method { keeps_shut_in(old @props.all, old @liquid, @liquid) }
  // So any fuel that isn't in the open liquid is under a pebble.
  claim every at in 0..grid.size { grid.is_in_dish(at) or @liquid.cells[at].fuel == 0 }
  // Only a stroke adds fuel, and `apply` says which.
  claim every method except [apply, add_fuel] {
    @liquid.fuel_poured == old @liquid.fuel_poured
      and fuel_in(@liquid.cells) <= fuel_in(old @liquid.cells)
  }
  // Only a step, a cut, a drop of fuel or mixing changes the liquid.
  claim every method except [step, apply, cut, add_fuel, mix] { identical(@liquid, old @liquid) }
  // Time passes only in a step.
  claim every method except [step] { @age == old @age }

spec fn keeps_shut_in(props: [Prop], before: Liquid, after: Liquid) -> Bool {
  every at in 0..grid.size {
    is_left_open(props, at) or after.cells[at] == before.cells[at]
  }
}

export fn Dish.new(recipe: Recipe, seed: u32) -> Dish {
  props = recipe.props(seed)
  Dish { liquid: recipe.liquid(seed), sites: props.survey(0), props, dice: seed }
}

spec fn is_mark_of(mark: Mark, tip: Tip, cells: [Cell], sites: [Site]) -> Bool {
  require cells.size == grid.size, sites.size == grid.size

  mark.spin == tip.spin
    and identical(mark.at, tip.place(cells))
    and (mark.at - tip.corner.place()).length() < 1.001
    and tip.corner.is_real()
    and tips.is_tip(cells, sites, tip)
}

// Lets a sixtieth of a second pass. The tips are left as they were, until `find_tips` is called.
export fn Dish.step(edit self) {
  claim @age == old @age + 1
  claim identical(@props, old @props) and is_survey_of(@props.all, @sites)

  // All that converts is one reaction.
  claim Liquid.react.calls.size == 1 and Liquid.quench never called and Liquid.new never called
  claim Liquid.mix never called
  claim are_totals_paid_for(old @liquid.cells, @liquid.cells)

  if @needs_survey { @survey() }
  @liquid.hop(@sites, edit @dice)
  @liquid.react(@sites, edit @dice)
  @age += 1

  // The current changes so slowly that once a second is enough.
  if @age % steps_per_second == 0 { @survey() }
}

// Brings the tips, their marks and their paths up to date, after any steps and strokes. A path can
// only follow a tip that hasn't gone far, so call this every few steps.
export fn Dish.find_tips(edit self) {
  // The tips are those of the liquid and the pebbles as they are now, with one mark for each.
  claim is_survey_of(@props.all, @sites)
  claim @found == tips.find(@liquid.cells, @sites)
  claim @marks().size == @found.size

  // Each mark has its own tip's spin and place, so it's beside a corner with a full cycle.
  claim every k, mark in @marks() { is_mark_of(mark, @found[k], @liquid.cells, @sites) }

  if @needs_survey { @survey() }
  @found = tips.find(@liquid.cells, @sites)
  @trails.follow(@found.map(tip => Mark { at: tip.place(@liquid.cells), spin: tip.spin }), @age)
}

fn Dish.survey(edit self) {
  @sites = @props.survey(F32(@seconds()), stirring: @stirring)
  @needs_survey = false
}

// Sets the strength of the current, where 1.0 is its usual one.
export fn Dish.stir(edit self, stirring: F32) {
  if stirring != @stirring { (@stirring, @needs_survey) = (stirring, true) }
}

// Mixes the open liquid as one, on both sides of any wall.
export fn Dish.mix(edit self) {
  claim is_survey_of(@props.all, @sites) and is_mixed(@liquid.cells, @sites)
  claim takes_leading_color(old @liquid.cells, @liquid.cells, @sites)
  claim @marks().is_empty() and @corners().is_empty()

  // It's the same dish afterward.
  claim have_same_totals(@liquid.cells, old @liquid.cells)
  claim @liquid.conversions == old @liquid.conversions
  claim identical(@props, old @props) and identical(@stirring, old @stirring) and @age == old @age

  // A stroke in this frame may have dropped a pebble, or lifted one.
  if @needs_survey { @survey() }
  prove every at in 0..grid.size { grid.is_in_dish(at) or not @sites[at].is_open }
  @liquid.mix(@sites)
  @find_tips()
}

export fn Dish.apply(edit self, stroke: Stroke) {
  // Only the Fuel tool adds fuel, only a cut converts, and the other tools change no cell.
  claim stroke.effect == :fuel or @liquid.fuel_poured == old @liquid.fuel_poured
  claim stroke.effect == :cut or @liquid.conversions == old @liquid.conversions
  claim every at, before in old @liquid.cells {
    match stroke.effect {
      :cut => is_cut(before, @liquid.cells[at])
      :fuel => is_refueled(before, @liquid.cells[at])
      else => @liquid.cells[at] == before
    }
  }

  claim if stroke.effect == :pebble { has_wall(@props.all, stroke.from, stroke.to) }
  claim if stroke.effect is :cut | :fuel { identical(@props, old @props) }

  match stroke.effect {
    :cut => @cut(stroke)
    :lamp => @put(:lamp, stroke.to, stroke.effect.reach)
    :pebble => {
      @props.lay_wall(stroke.from, stroke.to, stroke.effect.reach)
      @needs_survey = true
    }
    :speck => @put(:speck, stroke.to, stroke.effect.reach)
    :fuel => @add_fuel(stroke)
    :lift => {
      @props.lift(stroke.from, stroke.to, stroke.effect.reach)
      @needs_survey = true
    }
  }
}

// Whether gold has only gone to rose and rose to blue, at a unit of fuel for each molecule.
spec fn is_cut(before: Cell, after: Cell) -> Bool {
  has_converted(before, after, 0, before.gold - after.gold, after.blue - before.blue)
}

fn Dish.cut(edit self, stroke: Stroke) {
  claim every at, before in old @liquid.cells { is_cut(before, @liquid.cells[at]) }

  for at in @liquid_under(stroke) { @liquid.quench(at) }
}

fn Dish.add_fuel(edit self, stroke: Stroke) {
  claim @liquid.conversions == old @liquid.conversions
  claim every at, before in old @liquid.cells { is_refueled(before, @liquid.cells[at]) }

  for at in @liquid_under(stroke) {
    distance = grid.distance_to_line(grid.place_of(at), stroke.from, stroke.to)
    share = shading.smoothstep(stroke.effect.reach, 0, distance)
    @liquid.refuel(at, (share * full_fuel).to_int_clamped(0, full_fuel))
  }
}

fn Dish.put(edit self, kind: Kind, at: Vec2, radius: F32) {
  @props.add(Prop { kind, at, radius })
  @needs_survey = true
}

fn Dish.liquid_under(edit self, stroke: Stroke) -> List<grid.Index> {
  // An earlier stroke in this frame may have dropped a pebble, or lifted one.
  if @needs_survey { @survey() }
  grid.cells_along(stroke.from, stroke.to, stroke.effect.reach).filter(at => @sites[at].is_open)
}

export fn Dish.seconds(self) -> F64 { F64(@age) / steps_per_second }

export fn Dish.steps_taken(self) -> Int { @age }

// A survey would bring the current up to date too, which would change the waves. So if one is due,
// this asks the pebbles themselves.
export fn Dish.spot(self, at: grid.Index) -> Spot {
  claim result == spot.of(@liquid.cells[at], is_left_open(@props.all, at))

  is_open = if @needs_survey { @props.is_open_at(at) } else { @sites[at].is_open }
  spot.of(@liquid.cells[at], is_open)
}

export fn Dish.readings(self) -> Readings {
  claim result.gold + result.rose + result.blue == 333_970_000
  claim result.fuel + result.fuel_under_pebbles + result.conversions == @liquid.fuel_poured
  claim result.gold == count_in(@liquid.cells, :gold)
  claim result.rose == count_in(@liquid.cells, :rose)
  claim result.blue == count_in(@liquid.cells, :blue)
  claim result.fuel + result.fuel_under_pebbles == fuel_in(@liquid.cells)
  claim result.fuel == open_fuel(@liquid.cells, @sites)
  claim result.clockwise == @marks().count(mark => mark.spin == :clockwise)
  claim result.clockwise + result.counterclockwise == @marks().size

  measure(@liquid, @sites, @marks())
}

// How many molecules of each form the cell at a place has.
export fn Dish.counts_at(self, place: Vec2) -> List<Int> {
  Form.all.map(form => Int(@liquid.cells[grid.cell_at(place)].count(form)))
}

export fn Dish.placed(self) -> List<Prop> { @props.all }

export fn Dish.marks(self) -> List<Mark> { @trails.marks() }

// The marks for the lens, which shows each tip at its very corner.
export fn Dish.corners(self) -> List<Mark> {
  claim result.size == @found.size
  claim every k, mark in result {
    mark.spin == @found[k].spin and identical(mark.at, @found[k].corner.place())
  }

  @found.map(tip => Mark { at: tip.corner.place(), spin: tip.spin })
}

export fn Dish.paths(self) -> List<Segment> { @trails.segments() }

// A swatch of each cell, for the GPU. It's 0 where there's no liquid to be seen.
export fn Dish.picture(self) -> List<u32> {
  claim result.size == grid.size

  // Pebbles are cut to the shape of the cells that it leaves blank.
  claim every at in 0..grid.size { (result[at] != 0) == @sites[at].is_open }

  // The lens gives each cell the very color that the tips are found by.
  claim every at, cell in @liquid.cells {
    if @sites[at].is_open { swatch.color(result[at]) == cell.color() }
  }

  List.filled_by(grid.size, at => if @sites[at].is_open { swatch.of(@liquid.cells[at]) } else { 0 })
}
