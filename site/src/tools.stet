// What a student can do to the dish.
import shading { Vec2 }

// A tool acts on the cells within `reach` of the pointer.
pub table Tool | label: Str | reach: F32 | hint: Str {
  cut          | "Cut"      | 9.0        | "Drag across a gold front. Its two loose ends curl into a pair of spirals."
}

// One move of a pointer that's held down. A press is a stroke that goes nowhere.
pub data Stroke { tool: Tool, from: Vec2, to: Vec2 }
