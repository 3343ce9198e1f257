// The panel of readings: the order of its parts, and the scrolling that relies on that order.
import ./gauges { Chart, Gauges }
import ./lab
import ./measures { Measures }
import ./tools { Tool }

pub view Panel() {
  <aside id="readings" class="readings" aria-label="Readings">
    if lab.readings is some(readings) {
      <Measures/>
      <Gauges readings={readings}/>
      <Chart history={lab.chart_history}/>
    }
  </aside>
}

// The measures come first and the chart last, so this goes to one end of the panel or past the
// other. It does nothing where the panel scrolls with the page, and so it never moves the dish.
pub fn show_readings_of(tool: Tool) {
  if tool is :probe | :ruler { Window.scroll("readings", 0, 0) }
  if tool == :lens { Window.scroll("readings", 0, 1_000_000) }
}
