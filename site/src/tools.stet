// What a student can do to the dish.
import shading { Vec2 }

// A tool acts on the cells within `reach` of the pointer.
pub table Tool | label: Str | reach: F32 | hint: Str {
  cut          | "Cut"      | 9.0        | "Drag across a gold front. Its two loose ends curl into a pair of spirals."
  lamp         | "Light"    | 26.0       | "Press or drag to aim the lamp. Its light slows the reaction, and waves bend and break in it."
  pebble       | "Pebble"   | 6.0        | "Drop a pebble, or drag out a wall. Drop one on a tip, and the spiral winds around it."
  speck        | "Speck"    | 13.0       | "Drop a speck of catalyst. The liquid there runs ahead of the rest, and sends out rings."
  fuel         | "Fuel"     | 24.0       | "Press or drag to add fuel. It brings a faded dish back to life."
  lens         | "Lens"     | 0.0        | "Press or drag to look at the cells. A tip is a corner where all three colors meet."
  lift         | "Lift"     | 3.0        | "Touch a pebble, a speck or the lamp's light to take it away."
  probe        | "Probe"    | 0.0        | "Press to set a probe. It counts its cell's gold flashes, and times them."
  ruler        | "Ruler"    | 0.0        | "Drag a line square across two or more fronts, to get their wavelength."
}

// One move of a pointer that's held down. A press is a stroke that goes nowhere.
pub data Stroke { tool: Tool, from: Vec2, to: Vec2 }
