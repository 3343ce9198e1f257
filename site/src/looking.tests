// Helpers for the tests that open the page: first to open it, then to read its picture, to work it,
// and to read its panel.
import shading { Vec2, vec2 }
import test_tabs { BoundingBox, BrowserTab, TestColor, css, open_blank_tab, wait }
import ./cell { Form }
import ./tips { Spin }

// Drawing in software is slow, so it's only turned on by `look`.
pub fn open_dish(width: Int = 1200, height: Int = 640) -> BrowserTab {
  tab = open_blank_tab()
  tab.add_gpu()
  tab.resize(width, height)
  tab.set_gpu_drawing(false)
  tab.visit("/")
  tab
}

// Pauses the page's first dish before its first step. Then it sets Stirring, pours a second dish
// and picks up a tool, if it's asked to.
pub fn open_paused(
  width: Int = 1200,
  height: Int = 640,
  stirring: Int? = none,
  pouring: Str? = none,
  tool: Str? = none,
) -> BrowserTab {
  tab = open_dish(width, height)
  tab.click("Pause")
  if stirring is some(percent) { tab.type("Stirring", "{percent}") }
  if pouring is some(label) { tab.click(label) }
  if tool is some(label) { tab.click(label) }
  tab
}

// One spiral with no stirring, paused, with its panel up to date. Its waves are the steadiest.
pub fn open_still_spiral() -> BrowserTab {
  tab = open_paused(stirring: 0, pouring: "One spiral")
  wait(100ms)
  tab
}

pub fn look(tab: BrowserTab) {
  tab.set_gpu_drawing(true)
  wait(40ms)
  tab.set_gpu_drawing(false)
}

pub fn pixel_of(tab: BrowserTab, place: Vec2) -> (F64, F64) {
  pixel_in(tab.bounding_box(css("canvas")), place)
}

// The dish is in the middle of the canvas, whose shorter side spans 212 cells.
fn pixel_in(box: BoundingBox, place: Vec2) -> (F64, F64) {
  scale = min(box.width, box.height) / 212.0
  (box.width / 2.0 + F64(place.x) * scale, box.height / 2.0 + F64(place.y) * scale)
}

pub fn color_at(tab: BrowserTab, place: Vec2) -> TestColor {
  (x, y) = pixel_of(tab, place)
  tab.color_at(css("canvas"), x, y)
}

// Each question to the tab is slow, so this asks for the canvas's size just once.
pub fn colors_at(tab: BrowserTab, places: [Vec2]) -> List<TestColor> {
  box = tab.bounding_box(css("canvas"))
  places.map(place => {
    (x, y) = pixel_in(box, place)
    tab.color_at(css("canvas"), x, y)
  })
}

pub fn form_at(tab: BrowserTab, place: Vec2) -> Form? { form_of(color_at(tab, place)) }

// The form that a person would say that they saw.
pub fn form_of(color: TestColor) -> Form? {
  TestColor { r, g, b, .. } = color
  if r > 200 and g > 140 and b < g - 30 { return :gold }
  if r > 110 and r > 2 * g and r > b { return :rose }
  if b > 50 and b > r + 20 and b > g + 20 { return :blue }
  none
}

// The spin whose ink is at a place: mint for clockwise, and white for counterclockwise.
pub fn ink_at(tab: BrowserTab, place: Vec2) -> Spin? {
  TestColor { r, g, b, .. } = color_at(tab, place)
  if g > 150 and g > r + 30 and g > b { return :clockwise }
  if min(r, min(g, b)) > 150 and (r - b).abs() < 30 { return :counterclockwise }
  none
}

pub fn is_stone(color: TestColor) -> Bool {
  60 < color.g < 180 and (color.r - color.g).abs() < 16 and (color.b - color.g).abs() < 16
}

pub fn is_green(color: TestColor) -> Bool { color.g > color.r + 30 and color.r > color.b + 20 }

pub fn brightness_at(tab: BrowserTab, place: Vec2) -> Int {
  color = color_at(tab, place)
  color.r + color.g + color.b
}

pub fn point_at(tab: BrowserTab, place: Vec2) {
  (x, y) = pixel_of(tab, place)
  tab.point_at(css("canvas"), x, y)
}

pub fn drag(tab: BrowserTab, from: Vec2, to: Vec2) {
  point_at(tab, from)
  tab.pointer_down()
  point_at(tab, to)
  tab.pointer_up()
}

pub fn use_tool(tab: BrowserTab, label: Str, place: Vec2) {
  tab.click(label)
  drag(tab, place, place)
}

// Presses the Probe tool at each of these distances east of the middle.
pub fn set_probes(tab: BrowserTab, xs: [F32]) {
  for x in xs { use_tool(tab, "Probe", vec2(x, 0)) }
  wait(100ms)
}

pub fn lay_ruler(tab: BrowserTab, from_x: F32, to_x: F32) {
  tab.click("Ruler")
  drag(tab, vec2(from_x, 0), vec2(to_x, 0))
}

// Runs the dish at Normal for this long, and pauses it.
pub fn run_for(tab: BrowserTab, time: Duration) {
  tab.click("Normal")
  wait(time)
  tab.click("Pause")
  wait(300ms)
}

// Runs the dish until its clock shows this time, and pauses it. No speed is over three times the
// usual, so each wait stops short of the time, or just past it.
pub fn run_to(tab: BrowserTab, seconds: F64, speed: Str = "Fast") {
  tab.click(speed)
  while seconds_shown(tab) < seconds {
    wait(Duration.from_ms(((seconds - seconds_shown(tab)) * 333.0).to_int_clamped(17, 60_000)))
  }

  tab.click("Pause")
  wait(300ms)
}

fn seconds_shown(tab: BrowserTab) -> F64 {
  clock(tab).replace(" s", "").to_float() else panic("it should be a number")
}

pub fn clock(tab: BrowserTab) -> Text { tab.texts(css("#clock dd"))[0] }

pub fn probes(tab: BrowserTab) -> List<Text> {
  tab.texts(css("#probes tbody tr")).map(row => row.replace(" Remove", ""))
}

// The newest toast comes first, and ends with its button.
pub fn refusal(tab: BrowserTab) -> Text? { tab.texts(css(".toast")).first()?.replace(" ×", "") }

// Its length and the wavelength, once the panel has caught up.
pub fn ruler(tab: BrowserTab) -> List<Text> {
  wait(300ms)
  tab.texts(css("#ruler dd"))
}

// The clockwise count, and then the counterclockwise.
pub fn tip_counts(tab: BrowserTab) -> List<Text> { tab.texts(css("#tips dd")) }

pub fn conversions(tab: BrowserTab) -> Int {
  tab.texts(css("#fuel dd"))[1].replace(",", "").to_int() else panic("it should be a number")
}

// The heights of the points on one of the chart's lines, from the oldest.
pub fn charted(tab: BrowserTab, form: Form) -> List<Text> {
  points = tab.attribute(css("polyline.{form.name}"), "points") else panic("there should be a line")
  points.split(' ').list().map(point => Text(point.cut(',').1 else panic("it should have a y")))
}

// Downloads the file, and returns the rows below its header.
pub fn saved_rows(tab: BrowserTab) -> List<Text> {
  tab.click("Save readings")
  file = tab.downloads().last() else panic("there should be a file")
  lines = file.text().lines().map(line => Text(line))
  expect file.name == "flashes.csv" and lines[0] == "dish,probe,x,y,seconds,period,fuel"
  lines[1..]
}

pub fn is_in_view(tab: BrowserTab, part: Str, height: Int) -> Bool {
  box = tab.bounding_box(css(part))
  box.y >= 0.0 and box.y + box.height <= F64(height)
}
