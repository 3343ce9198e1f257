import shading { vec2 }
import ./dish { Dish, cell_color, press, run_steps, straight_front }

fn Props.put(edit self, kind: Kind, x: F32, y: F32 = 0) {
  @add(Prop { kind, at: vec2(x, y), radius: 10 })
}

fn Props.site_at(self, x: F32) -> Site { @survey(0)[grid.cell_at(vec2(x, 0))] }

test "a pebble closes the cells under it, and no others" {
  var props = Props()
  props.put(:pebble, 20)
  expect not props.site_at(11).is_open and props.site_at(9).is_open
}

test "wherever a pebble is, the open cells are those in the dish and outside it" (x: i8, y: i8) {
  set_time_limit(120s)
  center = vec2(F32(x), F32(y)) * 0.53
  var props = Props()
  props.put(:pebble, center.x, y: center.y)
  for at, site in props.survey(0) {
    place = grid.place_of(at)
    expect site.is_open == (place.length() < 95.999 and (place - center).length() >= 10)
  }
}

test "a lamp slows the cells under it, and a speck quickens those around it" {
  var props = Props()
  props.put(:lamp, -30)
  props.put(:speck, 30)
  expect 0.34 < props.site_at(-30).pace < 0.36
  expect props.site_at(0).pace == 1
  expect 1.84 < props.site_at(30).pace < 1.86
}

test "no current runs into a pebble or the rim" {
  var props = Props()
  props.put(:pebble, 20, y: -30)
  sites = props.survey(0)
  expect sites.any(site => site.stream_height > 1000)
  for at in grid.cells_near(vec2(0, 0), 100) {
    if around.any(step => not sites[at + step].is_open) { expect sites[at].stream_height == 0 }
  }
}

test "there's one lamp, which moves however little it's asked to" {
  var props = Props()
  props.put(:pebble, 0)
  props.put(:lamp, 0)
  props.put(:lamp, 1)
  expect props.all.map(prop => (prop.kind, prop.at.x)) == [(:pebble, 0), (:lamp, 1)]
}

test "past 200 pebbles or 12 specks, the oldest of that kind goes" {
  (kind, most) = each((Kind.pebble, 200), (:speck, 12))
  lamp = Prop { kind: :lamp, at: vec2(0, 0), radius: 10 }
  added = List.filled_by(most + 2, k => Prop { kind, at: vec2(F32(k) / 4, 0), radius: 0.1 })
  var props = Props()
  props.add(lamp)
  for prop in added[..most] { props.add(prop) }
  expect props.all[0] == lamp and props.all[1..] == added[..most]

  for prop in added[most..] { props.add(prop) }
  expect props.all[0] == lamp and props.all[1..] == added[2..]
}

test "a pebble that a wall runs through counts as new, and all else keeps its age" {
  var props = Props()
  for x in [0, 20, 40] { props.put(:speck, F32(x)) }
  for x in [0, 20, 40] { props.put(:pebble, F32(x)) }
  props.lay_wall(vec2(-3, 0), vec2(3, 0), 6)
  expect props.all.map(prop => (prop.kind, prop.at.x))
    == [(:speck, 0), (:speck, 20), (:speck, 40), (:pebble, 20), (:pebble, 40), (:pebble, 0)]
}

test "a speck keeps other specks away, but not a pebble or the light" {
  var props = Props()
  for x in [0, 11, 13] { props.put(:speck, F32(x)) }
  for kind in [Kind.lamp, :pebble] { props.put(kind, 0) }
  expect props.all.map(prop => (prop.kind, prop.at.x))
    == [(:speck, 0), (:speck, 13), (:lamp, 0), (:pebble, 0)]
}

test "a pebble isn't put on another, or outside the dish" {
  var props = Props()
  for x in [0, 5, 13, 97] { props.put(:pebble, F32(x)) }
  expect props.all.map(prop => prop.at.x) == [0, 13]
}

test "lifting takes away what's touched, and leaves the rest" {
  var props = Props()
  props.put(:pebble, 0, y: 11)
  props.put(:speck, 20, y: 11)
  props.put(:lamp, 40)
  props.lift(vec2(-10, 0), vec2(50, 0), 3)
  expect props.all.map(prop => prop.kind) == [:speck]
}

// How far east the gold front has come along this line.
fn front_at(dish: Dish, y: F32) -> Int {
  List
      .filled_by(60, x => cell_color(dish, vec2(F32(x), y)))
      .find_last_where(color => color == :gold)
    else -1
}

test "a front falls behind under the lamp" {
  var dish = straight_front()
  press(edit dish, :lamp, vec2(5, 20))
  run_steps(edit dish, 80)
  expect 0 < front_at(dish, 20) < front_at(dish, -20) - 4
}

test "a speck flashes before the liquid around it" {
  var dish = straight_front()
  press(edit dish, :speck, vec2(60, 0))
  while cell_color(dish, vec2(60, 0)) == :blue { run_steps(edit dish, 4) }
  expect dish.steps_taken() < 80 and cell_color(dish, vec2(60, 20)) == :blue
}
