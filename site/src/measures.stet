// The clock, and the part of the panel that a lab report's numbers come from.
import browser
import fields
import extra/data_table
import ./hand
import ./lab
import ./probe { Letter }
import ./sheet

// This goes in a corner by the dish, so that a phone shows it along with the Pause button.
pub view Clock() {
  <dl id="clock"><dt>"Clock"</dt><dd>"{lab.seconds.to_fixed(1)} s"</dd></dl>
}

pub view Measures() {
  <Probes/>
  <Ruler/>
}

fn save_readings() {
  Files.download(File([sheet.of(lab.notebook.flashes)], "flashes.csv"))
}

data ProbeRow { letter: Letter, flashes: Int, period: Text }
ProbeRow is fields.Fields

view Probes() {
  live columns = [
    data_table.column("letter", "Probe", sortable: false),
    data_table.column("flashes", "Flashes", sortable: false, numeric: true),
    data_table.column("period", "Period", sortable: false, numeric: true),
    data_table.actions_column("Remove", width: 62),
  ]

  live rows = lab.notebook.probes.map(each => ProbeRow {
    letter: each.letter,
    flashes: each.flashes,
    period: each.status(),
  })

  live table = data_table.table(@rows, row => row.letter.label, @columns)

  <section id="probes">
    <header>
      <h2>"Probes"</h2>
      <button class="link" on.click={save_readings()}>"Save readings"</button>
    </header>
    if @rows.is_empty() {
      <small class="muted">"Set one with the Probe tool, to get a period."</small>
    } else {
      <data_table.Table table={@table} label="Probes" cards={false}>
        view cell(row, field) {
          match field {
            "letter" => "{row.letter.label}"
            "actions" => <Remove
              name="probe {row.letter.label}"
              on.click={lab.remove_probe(row.letter)}
            />
            else => "{@table.cell_text(row, field)}"
          }
        }
      </data_table.Table>
    }
  </section>
}

view Ruler() {
  <section id="ruler">
    <header>
      <h2>"Ruler"</h2>
      if lab.ruler_reading is not none { <Remove name="the ruler" on.click={hand.remove_ruler()}/> }
    </header>
    if lab.ruler_reading is some(reading) {
      <dl>
        <div><dt>"Length"</dt><dd>"{F64(reading.ruler.length()).to_fixed(1)} cells"</dd></div>
        <div><dt>"Wavelength"</dt><dd>{reading.wavelength.describe()}</dd></div>
      </dl>
    } else {
      <small class="muted">"Lay it with the Ruler tool, to get a wavelength."</small>
    }
  </section>
}

view Remove(name: Str, ...button) {
  <button class="link" aria-label="Remove {name}" ...>"Remove"</button>
}
