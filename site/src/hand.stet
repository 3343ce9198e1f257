// The pointers that are on the dish, and the strokes that they've made since the last frame.
import browser
import shading { Vec2, vec2 }
import ./look/camera
import ./tools { Stroke, Tool }

pub var tool = Tool.cut

// Where to show the tool's reach.
pub var hovering: Vec2? = none

// The lens stays where it was last put.
pub var lens_at = vec2(0, 0)

// Several students can have a finger on the dish at once, so each pointer has its own entry.
var held = Map<Int, Vec2>()
var strokes: List<Stroke> = []

pub fn pick_up(chosen: Tool) { @tool = chosen }

fn place_of(event: PointerEvent) -> Vec2 {
  size = vec2(F32(max(event.width, 1.0)), F32(max(event.height, 1.0)))
  shown = camera.fitting(size.x, size.y)
  shown.top_left + shown.size * vec2(F32(event.x), F32(event.y)) / size
}

pub fn press(event: PointerEvent) {
  if event.button != 0 { return }
  @held[event.id] = place_of(event)
  move(event)
  if @tool == :probe { @strokes.push(Stroke { tool: :probe, from: place_of(event), to: place_of(event) }) }
}

pub fn move(event: PointerEvent) {
  to = place_of(event)
  @hovering = to
  from = @held.get(event.id) else return

  // A probe is set by the press alone.
  if @tool != :probe { @strokes.push(Stroke { tool: @tool, from, to }) }
  @held[event.id] = to
  if @tool == :lens { @lens_at = to }
}

pub fn release(event: PointerEvent) { _ = @held.swap_remove(event.id) }

// A context menu can swallow a release, and none is sent while another button stays down. So each
// move asks the browser whether the main button is still held.
pub fn release_if_let_go(event: PointerEvent) {
  if event.touch { return }
  mouse = browser.event_of(event.handle)?.as<MouseEvent>() else panic("it came from a pointer")
  if (mouse.buttons & 1) == 0 { release(event) }
}

pub fn leave() { @hovering = none }

pub fn take_strokes() -> List<Stroke> { replace(edit @strokes, []) }
