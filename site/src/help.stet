// The keyboard's shortcuts, and the sheet that explains them and the dish.
import widgets/dialog
import widgets/shortcuts { Command }
import ./hand
import ./lab
import ./tools { Tool }

type Order = pick_up(Tool) | pause | mix | trace_tips | explain

fn commands() -> List<Command<Order>> {
  var all = Tool.all.map(tool => Command {
    id: Order.pick_up(tool),
    label: tool.label,
    keys: "{Int(tool) + 1}",
  })

  all.push(Command { id: :pause, label: "Pause, or go on", keys: "p" })
  all.push(Command { id: :mix, label: "Mix the dish", keys: "m" })
  all.push(Command { id: :trace_tips, label: "Show or hide the tips", keys: "t" })
  all.push(Command { id: :explain, label: "Open this sheet", keys: "?" })
  all
}

var listener = shortcuts.Listener()
var is_open = false

pub fn press(event: KeyEvent) {
  order = @listener.press(event, commands()) else return
  match order {
    :pick_up(tool) => hand.pick_up(tool)
    :pause => lab.toggle_pause()
    :mix => hand.mix()
    :trace_tips => lab.toggle_tips()
    :explain => @is_open = true
  }
}

pub view Help() {
  <button class="link" on.click={@is_open = true}>"How it works"</button>
  if @is_open {
    <dialog.Dialog aria-label="About the dish" on.close={@is_open = false}>
      <div class="stack">
        <Explanation/>
        <shortcuts.Sheet commands={commands()}/>
        <button on.click={@is_open = false}>"Close"</button>
      </div>
    </dialog.Dialog>
  }
}

view Explanation() {
  <h2 tabindex="-1" autofocus>"About the dish"</h2>
  <p>
    "It's a honeycomb of cells, with about 10,000 molecules in each. Gold converts blue, rose "
    "converts gold, and blue converts rose. Each conversion spends a unit of fuel."
  </p>
  <p>
    "Molecules hop between cells, so one that flashes gold sets off its neighbors, and a wave "
    "travels. Nothing can flash again until it has rested, so two waves that meet both end."
  </p>
  <p>
    "The loose end of a cut wave curls in behind itself, and becomes a spiral. Its tip is a point "
    "with all three colors around it."
  </p>
  <h2>"How fast is a wave?"</h2>
  <p>
    "Turn Stirring down, and let the waves settle. A probe gives their period, and the ruler their "
    "wavelength. The speed is the wavelength divided by the period: 25 cells in 2.9 seconds is "
    "about 8.6 cells a second. Lay the ruler square to the fronts, since one that slants across "
    "them reads long. Keep it out of the light, too. Waves break there, so a ruler across the "
    "light can span a missing front and read double."
  </p>
  <p>
    "To check that, set two probes less than a wavelength apart, one straight ahead of the other "
    "on a wave's way. Divide the distance between them by the time from a flash of the first to "
    "the next flash of the second. “Save readings” gives you their places and times."
  </p>
  <h2>"What if it's mixed?"</h2>
  <p>
    "“Mix” wipes the pattern away, and the whole liquid then changes color at once. Waves need an "
    "unmixed dish. Time a mixed dish against a spiral: pour “One spiral”, set a probe and note its "
    "period. Then mix, wait for a few more flashes, and see which period is shorter."
  </p>
}
