// The things that can be put in the dish or over it, and what they do to the cells around them.
import shading { Vec2, saturate, smoothstep }
import ./current
import ./grid { around }
import ./liquid { Site }

// When there are more than `most` of a kind, the oldest is taken away.
pub table Kind | most: Int {
  pebble       | 200
  speck        | 12
  lamp         | 1
}

// `radius` is how far its effect reaches.
pub data Prop { kind: Kind, at: Vec2, radius: F32 }

// A lamp leaves the reaction this much of its pace, and a speck adds this much to it.
const pace_in_light: F32 = 0.35
const speck_boost: F32 = 0.85

// The current dies away over this many cells as it nears a pebble.
const sheltered = 45

// `all` has the oldest first.
pub type Props { pub readonly all: List<Prop> = [] }
  claim how_many(@all, :pebble) <= 200 and how_many(@all, :speck) <= 12
  claim how_many(@all, :lamp) <= 1

spec fn how_many(props: [Prop], kind: Kind) -> Int { props.count(prop => prop.kind == kind) }

pub fn Props.new() -> Props { Props {} }

// Nothing can be put outside the dish, or on top of a pebble or a speck of its own kind.
pub fn Props.add(edit self, prop: Prop) {
  spec before = old @all
  spec is_refused = prop.at.length() >= grid.radius or before.any(other => crowds(other, prop))
  spec is_full = how_many(before, prop.kind) == prop.kind.most

  claim if is_refused { identical(@all, before) }
  claim if not is_refused and not is_full { identical(@all, before + [prop]) }

  // The oldest of its kind makes room, and nothing else goes.
  claim if not is_refused and is_full {
    any k in 0..before.size {
      before[k].kind == prop.kind
        and before[..k].all(earlier => earlier.kind != prop.kind)
        and identical(@all, before[..k] + before[k + 1..] + [prop])
    }
  }

  if not @has_room_for(prop) { return }
  @all.push(prop)
  if @all.count(other => other.kind == prop.kind) <= prop.kind.most { return }
  oldest = @all.find_where(other => other.kind == prop.kind) else panic("one was just added")
  _ = @all.remove(oldest)
}

fn Props.has_room_for(self, prop: Prop) -> Bool {
  not (prop.at.length() >= grid.radius or @all.any(other => crowds(other, prop)))
}

// A pebble keeps others only from the ground that it covers, or a wall would have a gap beside it.
fn crowds(placed: Prop, added: Prop) -> Bool {
  match added.kind {
    :pebble => placed.is_pebble_over(added.at)
    :speck => placed.kind == :speck and (placed.at - added.at).length() < placed.radius * 1.2
    :lamp => false
  }
}

fn Prop.is_pebble_over(self, place: Vec2) -> Bool {
  @kind == :pebble and (place - @at).length() < @radius
}

spec fn is_covered(props: [Prop], cell: grid.Index) -> Bool {
  any prop in props { prop.is_pebble_over(grid.place_of(cell)) }
}

fn Prop.is_pebble_on(self, track: [grid.Index]) -> Bool {
  track.any(at => @is_pebble_over(grid.place_of(at)))
}

// Whether all 200 pebbles lie on this track, so that any which goes has to be one of its own.
spec fn takes_every_pebble(props: [Prop], track: [grid.Index]) -> Bool {
  how_many(props, :pebble) == 200
    and every prop in props { prop.kind != :pebble or prop.is_pebble_on(track) }
}

// A wall has no gap while there's a pebble anywhere else that could have gone to make room.
pub spec fn has_wall(props: [Prop], from: Vec2, to: Vec2) -> Bool {
  track = grid.cells_along(from, to, 1)
  takes_every_pebble(props, track) or every at in track { is_covered(props, at) }
}

// Whether the pebbles on this track are newer than all the others.
spec fn are_newest(props: [Prop], track: [grid.Index]) -> Bool {
  every later in 0..props.size {
    every earlier in 0..later {
      props[later].is_pebble_on(track) or not props[earlier].is_pebble_on(track)
    }
  }
}

// Whether no speck or light has gone, and no pebble unless it made room for another.
spec fn keeps_all_it_can(before: [Prop], after: [Prop]) -> Bool {
  how_many(after, :pebble) >= how_many(before, :pebble) and every prop in before {
    (prop.kind == :pebble and how_many(after, :pebble) == 200)
      or any kept in after { identical(kept, prop) }
  }
}

// Puts pebbles of about this radius over all the cells along a line. Whatever hops across the line
// starts or lands within half a cell of it, so that leaves no gap.
pub fn Props.lay_wall(edit self, from: Vec2, to: Vec2, radius: F32) {
  require 1 <= radius <= grid.radius
  claim has_wall(@all, from, to)
  claim keeps_all_it_can(old @all, @all)

  // The pebbles that it runs through are now part of it, so they count as new.
  track = grid.cells_along(from, to, 1).sorted_by(at => (grid.place_of(at) - from).length())
  @all.sort_by(prop => prop.is_pebble_on(track))
  for done in 0..track.size {
    // The wall's pebbles stay the newest, so the oldest is one of them only if they all are.
    invariant are_newest(@all, track) and keeps_all_it_can(old @all, @all)
    invariant takes_every_pebble(@all, track) or every k in 0..done { is_covered(@all, track[k]) }

    @cover(track, done, (to - from).normalize_or_zero(), radius)
  }
}

// Makes sure that one cell of a track is under a pebble.
fn Props.cover(edit self, track: [grid.Index], next: Int, heading: Vec2, radius: F32) {
  require 0 <= next < track.size, grid.is_in_dish(track[next]), 1 <= radius <= grid.radius
  proved require are_newest(@all, track)
  claim are_newest(@all, track) and is_covered(@all, track[next])
  claim takes_every_pebble(@all, track)
    or every at in track { is_covered(@all, at) or not is_covered(old @all, at) }
  claim if takes_every_pebble(old @all, track) { takes_every_pebble(@all, track) }
  claim keeps_all_it_can(old @all, @all)

  if @all.any(prop => prop.is_pebble_over(grid.place_of(track[next]))) { return }
  @add(@pebble_over(track[next], heading, radius))
}

// A pebble that covers a bare cell, and that there's room for.
fn Props.pebble_over(self, cell: grid.Index, heading: Vec2, radius: F32) -> Prop {
  require grid.is_in_dish(cell), 1 <= radius <= grid.radius
  claim result.is_pebble_over(grid.place_of(cell))
  claim is_covered(@all, cell) or @has_room_for(result)

  place = grid.place_of(cell)
  pebble = Prop { kind: :pebble, at: place, radius: radius * (0.85 + 0.3 * shading.random(cell)) }
  prove place.length() < grid.radius
  prove (place - place).length() < 0.5 and pebble.radius > 0.5

  // Dropping it a little ahead spaces the wall out. With no room there, it goes on the cell itself.
  ahead = Prop { ..pebble, at: place + heading * 2 }
  if ahead.is_pebble_over(place) and @has_room_for(ahead) { ahead } else { pebble }
}

// Takes away whatever comes within reach of the line from one place to another.
pub fn Props.lift(edit self, from: Vec2, to: Vec2, reach: F32) {
  @all.retain(prop => grid.distance_to_line(prop.at, from, to) > reach + prop.visible_radius())
}

// A speck is tiny, though it works on the liquid well around it.
pub fn Prop.visible_radius(self) -> F32 {
  if @kind == :speck { 2 } else { @radius }
}

// How brightly a lamp lights a place, from 0.0 to 1.0.
pub fn Prop.light_at(self, place: Vec2) -> F32 {
  smoothstep(@radius, @radius * 0.55, (place - @at).length())
}

spec fn Prop.closes(self, cell: Int) -> Bool {
  @kind == :pebble and any near in grid.cells_near(@at, @radius) { near == cell }
}

// Whether a cell is inside the rim, and under none of these props' pebbles.
pub spec fn is_left_open(props: [Prop], cell: grid.Index) -> Bool {
  grid.is_in_dish(cell) and every prop in props { not prop.closes(cell) }
}

pub fn Props.is_open_at(self, cell: grid.Index) -> Bool {
  claim result == is_left_open(@all, cell)

  grid.is_in_dish(cell)
    and not @all.any(
      prop => prop.kind == :pebble and grid.cells_near(prop.at, prop.radius).has(cell)
    )
}

pub spec fn is_survey_of(props: [Prop], sites: [Site]) -> Bool {
  sites.size == grid.size
    and every at in 0..grid.size { sites[at].is_open == is_left_open(props, at) }
}

// Works out each cell's surroundings, with the current as it is at this time.
pub fn Props.survey(self, seconds: F32, stirring: F32 = 1.0) -> List<Site> {
  claim is_survey_of(@all, result)

  var sites = List.filled_by(grid.size, at => Site { is_open: grid.is_in_dish(at) })
  for done, prop in @all {
    invariant is_survey_of(@all[..done], sites)

    prop.act_on(edit sites)
  }

  for at, steps in steps_to_a_pebble(sites) {
    if not sites[at].is_open { continue }
    exposure = saturate(F32(steps - 1) / (sheltered - 1))
    sites[at].stream_height =
      current.stream_height_at(grid.place_of(at), seconds, exposure * stirring)
  }

  sites
}

fn Prop.act_on(self, edit sites: List<Site>) {
  claim sites.size == old sites.size
  claim every at, before in old sites { sites[at].is_open == (before.is_open and not @closes(at)) }

  for at in grid.cells_near(@at, @radius) {
    edit site = sites[at]
    place = grid.place_of(at)
    match @kind {
      :pebble => site.is_open = false
      :speck =>
        site.pace *= 1 + speck_boost * (1 - (place - @at).length_squared() / (@radius * @radius))
      :lamp => site.pace *= shading.mix(1, pace_in_light, @light_at(place))
    }
  }
}

// How many cells away the nearest pebble is, up to `sheltered`. One sweep carries the counts down
// the grid, and another carries them back up.
fn steps_to_a_pebble(sites: [Site]) -> List<Int> {
  var steps = List.filled_by(grid.size, at => if grid.is_in_dish(at) and not sites[at].is_open {
    0
  } else {
    sheltered
  })

  for at in grid.side..grid.size {
    for way in 1..4 { steps[at] = min(steps[at], steps[at - around[way]] + 1) }
  }

  for at in reverse 0..grid.size - grid.side {
    for way in 1..4 { steps[at] = min(steps[at], steps[at + around[way]] + 1) }
  }

  steps
}
