// The panel of readings.
import icons { Icon }
import ./cell { Form }
import ./history { History, height, width }
import ./readings { Readings }

pub view Gauges(readings: Readings, watched: History) {
  <Molecules readings={readings}/>
  <Fuel readings={readings}/>
  <Tips readings={readings}/>
  <Chart watched={watched}/>
}

view Molecules(readings: Readings) {
  <section id="molecules">
    <h2>"Molecules"</h2>
    <div class="bar" aria-hidden="true">
      <span class="gold" style.flex-grow="{readings.gold}"></span>
      <span class="rose" style.flex-grow="{readings.rose}"></span>
      <span class="blue" style.flex-grow="{readings.blue}"></span>
    </div>
    <dl>
      <FormRow form={:gold} count={readings.gold}/>
      <FormRow form={:rose} count={readings.rose}/>
      <FormRow form={:blue} count={readings.blue}/>
      <div class="total"><dt>"Always in all"</dt><dd>{readings.molecules().with_commas()}</dd></div>
    </dl>
  </section>
}

view FormRow(form: Form, count: Int) {
  <div>
    <dt><b class={form.name}>{form.name}</b>" converts {form.prey().name}"</dt>
    <dd>{count.with_commas()}</dd>
  </div>
}

view Fuel(readings: Readings) {
  <section id="fuel">
    <h2>"Fuel"</h2>
    <div class="bar" aria-hidden="true">
      <span class="fuel" style.width="{readings.fuel_percent()}%"></span>
    </div>
    <dl>
      <div>
        match readings.supply {
          :plenty => <dt>"Left"</dt>
          :low => <dt class="gold">"Running low"</dt>
          :spent => <dt class="gold">"Too little left"</dt>
        }
        <dd>"{readings.fuel_percent().to_fixed(1)}%"</dd>
      </div>
      if readings.fuel_under_pebbles > 0 {
        <div>
          <dt>"Under pebbles"</dt><dd>"{readings.percent_under_pebbles().to_fixed(1)}%"</dd>
        </div>
      }
      <div><dt>"Conversions"</dt><dd>{readings.conversions.with_commas()}</dd></div>
    </dl>
  </section>
}

view Tips(readings: Readings) {
  <section id="tips">
    <h2>"Spiral tips"</h2>
    <dl>
      <div>
        <dt><Icon name={icons.rotate_cw} class="clockwise"/>" Clockwise"</dt>
        <dd>{readings.clockwise}</dd>
      </div>
      <div>
        <dt><Icon name={icons.rotate_ccw} class="counterclockwise"/>" Counterclockwise"</dt>
        <dd>{readings.counterclockwise}</dd>
      </div>
    </dl>
  </section>
}

view Chart(watched: History) {
  <section id="chart">
    <h2>"One cell"</h2>
    <svg
      viewBox="0 0 {width} {height}"
      role="img"
      aria-label="A chart of the three forms in one cell"
    >
      for form in Form.all {
        <polyline class={form.name} points={watched.points(form)}/>
      }
    </svg>
    <small class="muted">"Its last ten seconds. Move the lens to watch another."</small>
  </section>
}
