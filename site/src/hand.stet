// The pointers that are on the dish, and what's been done to it since the last frame.
import browser
import shading { Vec2, vec2 }
import ./grid
import ./look/camera
import ./panel
import ./ruler { Ruler }
import ./tools { Stroke, Tool }

pub var tool = Tool.cut

// Where to show the tool's reach.
pub var hovering: Vec2? = none

// The lens stays where it was last put in the dish.
pub var lens_at: grid.Inside = vec2(0, 0)

// A ruler follows its drag, but replaces the last for good only when it's let go. So a drag that
// comes back to its start changes nothing.
var laid: Ruler? = none
var stretched = Map<Int, Ruler>()
pub live ruler = @stretched.values().last() else @laid

// Where a pointer was pressed, and where it is now.
data Grip { start: Vec2, at: Vec2 }

// Several students can have a finger on the dish at once, so each pointer has its own entry.
var held = Map<Int, Grip>()

// These wait in one line, since their order matters. A pebble that comes first can refuse a probe,
// or keep some liquid out of a mixing.
pub type Deed = stroke(Stroke) | set_probe(grid.Index) | mix
var deeds: List<Deed> = []

pub fn pick_up(chosen: Tool) {
  @tool = chosen
  panel.show_readings_of(chosen)
}

fn place_of(event: PointerEvent) -> Vec2 {
  size = vec2(F32(max(event.width, 1.0)), F32(max(event.height, 1.0)))
  shown = camera.fitting(size.x, size.y)
  shown.top_left + shown.size * vec2(F32(event.x), F32(event.y)) / size
}

pub fn press(event: PointerEvent) {
  if event.button != 0 { return }
  at = place_of(event)
  @held[event.id] = Grip { start: at, at }
  move(event)
  if @tool == :probe { @deeds.push(:set_probe(grid.cell_at(at))) }
}

pub fn move(event: PointerEvent) {
  to = place_of(event)
  @hovering = to
  Grip { start, at: from } = @held.get(event.id) else return
  @held[event.id] = Grip { start, at: to }
  if @tool.effect is some(effect) { @deeds.push(:stroke(Stroke { effect, from, to })) }
  if @tool == :lens and grid.Inside.of(to) is some(place) { @lens_at = place }
  if @tool == :ruler { stretch(event.id, start, to) }
}

fn stretch(pointer: Int, from: Vec2, to: Vec2) {
  if Ruler.between(from, to) is some(line) {
    @stretched[pointer] = line
  } else {
    _ = @stretched.swap_remove(pointer)
  }
}

pub fn release(event: PointerEvent) {
  _ = @held.swap_remove(event.id)
  if @stretched.swap_remove(event.id) is some(line) { @laid = line }
}

pub fn remove_ruler() { @laid = none }

// A context menu can swallow a release, and none is sent while another button stays down. So each
// move asks the browser whether the main button is still held.
pub fn release_if_let_go(event: PointerEvent) {
  if event.touch { return }
  mouse = browser.event_of(event.handle)?.as<MouseEvent>() else panic("it came from a pointer")
  if (mouse.buttons & 1) == 0 { release(event) }
}

pub fn leave() { @hovering = none }

pub fn mix() { @deeds.push(:mix) }

pub fn cancel_mixing() { @deeds.retain(deed => deed is not :mix) }

pub fn take_deeds() -> List<Deed> { replace(edit @deeds, []) }
