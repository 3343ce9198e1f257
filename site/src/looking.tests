// Helpers for the tests that look at the page.
import shading { Vec2, vec2 }
import test_tabs { BoundingBox, BrowserTab, TestColor, css, open_blank_tab, wait }
import ./cell { Form }
import ./tips { Spin }

// Drawing in software is slow, so it's only turned on by `look`.
pub fn open_dish(width: Int = 1200, height: Int = 640) -> BrowserTab {
  tab = open_blank_tab()
  tab.add_gpu()
  tab.resize(width, height)
  tab.set_gpu_drawing(false)
  tab.visit("/")
  tab
}

pub fn look(tab: BrowserTab) {
  tab.set_gpu_drawing(true)
  wait(40ms)
  tab.set_gpu_drawing(false)
}

pub fn pixel_of(tab: BrowserTab, place: Vec2) -> (F64, F64) {
  pixel_in(tab.bounding_box(css("canvas")), place)
}

// The dish is in the middle of the canvas, whose shorter side spans 212 cells.
fn pixel_in(box: BoundingBox, place: Vec2) -> (F64, F64) {
  scale = min(box.width, box.height) / 212.0
  (box.width / 2.0 + F64(place.x) * scale, box.height / 2.0 + F64(place.y) * scale)
}

pub fn color_at(tab: BrowserTab, place: Vec2) -> TestColor {
  (x, y) = pixel_of(tab, place)
  tab.color_at(css("canvas"), x, y)
}

// Each question to the tab is slow, so this asks for the canvas's size just once.
pub fn colors_at(tab: BrowserTab, places: [Vec2]) -> List<TestColor> {
  box = tab.bounding_box(css("canvas"))
  places.map(place => {
    (x, y) = pixel_in(box, place)
    tab.color_at(css("canvas"), x, y)
  })
}

pub fn form_at(tab: BrowserTab, place: Vec2) -> Form? { form_of(color_at(tab, place)) }

// The form that a person would say that they saw.
pub fn form_of(color: TestColor) -> Form? {
  TestColor { r, g, b, .. } = color
  if r > 200 and g > 140 and b < g - 30 { return :gold }
  if r > 110 and r > 2 * g and r > b { return :rose }
  if b > 50 and b > r + 20 and b > g + 20 { return :blue }
  none
}

// The spin whose ink is at a place: mint for clockwise, and white for counterclockwise.
pub fn ink_at(tab: BrowserTab, place: Vec2) -> Spin? {
  TestColor { r, g, b, .. } = color_at(tab, place)
  if g > 150 and g > r + 30 and g > b { return :clockwise }
  if min(r, min(g, b)) > 150 and (r - b).abs() < 30 { return :counterclockwise }
  none
}

pub fn is_stone(color: TestColor) -> Bool {
  60 < color.g < 180 and (color.r - color.g).abs() < 16 and (color.b - color.g).abs() < 16
}

pub fn is_green(color: TestColor) -> Bool { color.g > color.r + 30 and color.r > color.b + 20 }

pub fn brightness_at(tab: BrowserTab, place: Vec2) -> Int {
  color = color_at(tab, place)
  color.r + color.g + color.b
}

pub fn point_at(tab: BrowserTab, place: Vec2) {
  (x, y) = pixel_of(tab, place)
  tab.point_at(css("canvas"), x, y)
}

pub fn drag(tab: BrowserTab, from: Vec2, to: Vec2) {
  point_at(tab, from)
  tab.pointer_down()
  point_at(tab, to)
  tab.pointer_up()
}

pub fn use_tool(tab: BrowserTab, label: Str, place: Vec2) {
  tab.click(label)
  drag(tab, place, place)
}
