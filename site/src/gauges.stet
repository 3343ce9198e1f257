// The panel's figures for the whole dish, and its chart of one cell.
import icons { Icon }
import ./cell { Form, molecules_at_first }
import ./grid
import ./history { History, height, seconds_shown, width }
import ./readings { Readings }

pub view Gauges(readings: Readings) {
  <Molecules readings={readings}/>
  <Fuel readings={readings}/>
  <Tips readings={readings}/>
}

view Molecules(readings: Readings) {
  <section id="molecules">
    <h2>"Molecules"</h2>
    <div class="bar" aria-hidden="true">
      <span class="gold" style.flex-grow="{readings.gold}"></span>
      <span class="rose" style.flex-grow="{readings.rose}"></span>
      <span class="blue" style.flex-grow="{readings.blue}"></span>
    </div>
    <dl>
      <FormRow form={:gold} count={readings.gold}/>
      <FormRow form={:rose} count={readings.rose}/>
      <FormRow form={:blue} count={readings.blue}/>
      <div class="total"><dt>"Always in all"</dt><dd>{readings.molecules().with_commas()}</dd></div>
    </dl>
  </section>
}

view FormRow(form: Form, count: Int) {
  <div>
    <dt><b class={form.name}>{form.name}</b>" converts {form.prey().name}"</dt>
    <dd>{count.with_commas()}</dd>
  </div>
}

view Fuel(readings: Readings) {
  <section id="fuel">
    <h2>"Fuel"</h2>
    <div class="bar" aria-hidden="true">
      <span class="fuel" style.width="{readings.fuel_percent()}%"></span>
    </div>
    <dl>
      <div>
        match readings.supply {
          :plenty => <dt>"Left"</dt>
          :low => <dt class="gold">"Running low"</dt>
          :spent => <dt class="gold">"Too little left"</dt>
        }
        <dd>"{readings.fuel_percent().to_fixed(1)}%"</dd>
      </div>
      if readings.fuel_under_pebbles > 0 {
        <div>
          <dt>"Under pebbles"</dt><dd>"{readings.percent_under_pebbles().to_fixed(1)}%"</dd>
        </div>
      }
      <div><dt>"Conversions"</dt><dd>{readings.conversions.with_commas()}</dd></div>
    </dl>
  </section>
}

view Tips(readings: Readings) {
  <section id="tips">
    <h2>"Spiral tips"</h2>
    <dl>
      <div>
        <dt><Icon name={icons.rotate_cw} class="clockwise"/>" Clockwise"</dt>
        <dd>{readings.clockwise}</dd>
      </div>
      <div>
        <dt><Icon name={icons.rotate_ccw} class="counterclockwise"/>" Counterclockwise"</dt>
        <dd>{readings.counterclockwise}</dd>
      </div>
    </dl>
  </section>
}

pub view Chart(history: History) {
  <section id="chart">
    <h2>"One cell"</h2>
    <svg
      viewBox="-44 -22 {width + 50.0} {height + 40.0}"
      role="img"
      aria-label="A chart of the three forms in one cell"
    >
      <Scales/>
      for form in Form.all {
        <polyline class={form.name} points={history.points(form)}/>
      }
    </svg>
    <small class="muted">
      if history.cell() is some(at) {
        place = grid.place_of(at)
        "The cell at ({F64(place.x).to_fixed(1)}, {F64(place.y).to_fixed(1)}). "
      }
      "Move the lens to watch another."
    </small>
  </section>
}

view Scales() {
  <text x="-44" y="-12">"Molecules"</text>
  for share in [0.0, 0.5, 1.0] key share.to_fixed(1) {
    (x, y) = (width * share, height * (1.0 - share))
    count = (share * molecules_at_first).to_int_clamped(0, molecules_at_first)
    ago = (seconds_shown * (1.0 - share)).to_fixed(0)
    <line x2={width} y1={y} y2={y}/>
    <text class="count" x="-5" y={y}>{count.with_commas()}</text>
    <line x1={x} x2={x} y1={height} y2={height + 4.0}/>
    <text class="time" x={x} y={height + 16.0}>
      if share == 1.0 { "now" } else { "{ago} s ago" }
    </text>
  }
}
