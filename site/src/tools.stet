// What a student can do to the dish.
import shading { Vec2 }

// What a stroke does to the cells within `reach` of the pointer.
pub table Effect | reach: F32 {
  cut            | 9.0
  lamp           | 26.0
  pebble         | 6.0
  speck          | 13.0
  fuel           | 24.0
  lift           | 3.0
}

pub table Tool | label: Str | effect: Effect? | hint: Str {
  cut          | "Cut"      | :cut            | "Drag across a gold front. Its two loose ends curl into a pair of spirals."
  lamp         | "Light"    | :lamp           | "Press or drag to aim the lamp. Its light slows the reaction, and waves bend and break in it."
  pebble       | "Pebble"   | :pebble         | "Drop a pebble, or drag out a wall. Drop one on a tip, and the spiral winds around it."
  speck        | "Speck"    | :speck          | "Drop a speck of catalyst. The liquid there runs ahead of the rest, and sends out rings."
  fuel         | "Fuel"     | :fuel           | "Press or drag to add fuel. It brings a faded dish back to life."
  lens         | "Lens"     | none            | "Press or drag to look at the cells. A tip is a corner where all three colors meet."
  lift         | "Lift"     | :lift           | "Touch a pebble, a speck or the lamp's light to take it away."
  probe        | "Probe"    | none            | "Press to set a probe. It counts its cell's gold flashes, and times them."
  ruler        | "Ruler"    | none            | "Drag a line square across two or more fronts, to get their wavelength."
}

// The tools that measure have no effect on the dish, and each of the others has its own.
claim every tool: Tool {
  if tool is :lens | :probe | :ruler { tool.effect is none } else { tool.effect?.name == tool.name }
}

// A tool that measures works at a point.
pub fn Tool.reach(self) -> F32 { @effect?.reach else 0 }

// One move of a pointer that's held down. A press is a stroke that goes nowhere.
pub data Stroke { effect: Effect, from: Vec2, to: Vec2 }
