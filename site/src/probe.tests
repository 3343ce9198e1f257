import ./cell { Form }

// Each letter is a cell after one more step: g, r or b for its color, in capitals if it has faded,
// or x if it's covered, and keeps its color.
fn after_steps(story: Str) -> Probe {
  var probe = Probe { letter: :a, cell: 0 }, before: Spot? = none
  for step, code in story.bytes {
    color: Form = match code {
      'g' | 'G' => :gold
      'r' | 'R' => :rose
      'b' | 'B' => :blue
      else => before?.color else :blue
    }

    sight: Sight = if code == 'x' { :covered } else if code is 'A'..='Z' { :faded } else { :clear }
    after = Spot { color, fuel: 0, sight }
    if before is some(was) { probe = probe.after_step(step, was, after) }
    before = after
  }

  probe
}

test "a probe counts each turn to gold, and times it from the last" {
  (story, flashes, status) = each(
    ("gggg", 0, "Waiting"),
    ("bgg", 1, "Waiting"),
    ("bgrbbbbg", 2, "0.10 s"),
    ("bgrbbbbgrrgrb", 3, "0.05 s"),
    ("bgrgx", 2, "Covered"),
    ("bgrgxg", 2, "Waiting"),
    ("bgrgrxrg", 3, "Waiting"),
    ("bgrgrxrgrbg", 4, "0.05 s"),
    ("bgrgrG", 2, "Faded"),
    ("bgrgrGg", 2, "Waiting"),
    ("bgrgRg", 3, "Waiting"),
  )

  probe = after_steps(story)
  expect (probe.flashes, probe.status()) == (flashes, status)
}

test "a pebble that comes and goes between two steps hides the period, but spoils no timing" {
  covered = after_steps("bgrgr").after_glance(:covered)
  lifted = covered.after_glance(:clear)
  expect (covered.status(), lifted.status()) == ("Covered", "Waiting")
  rose = Spot { color: :rose, fuel: 0, sight: :clear }
  expect lifted.after_step(9, rose, Spot { ..rose, color: :gold }).status() == "0.10 s"
}

test "a probe agrees with a search back through all that its cell has been" (
  cells: List<(Form, u8)>,
) {
  // Most are clear, or there would seldom be a period.
  spots = cells.map(((color, luck)) => Spot {
    color,
    fuel: 0,
    sight: if luck % 16 == 7 { :covered } else if luck % 16 == 11 { :faded } else { :clear },
  })

  var probe = Probe { letter: :a, cell: 0 }, flashes = List<Int>()
  for step in 1..spots.size {
    probe = probe.after_step(step, spots[step - 1], spots[step])
    if spots[step].color == :gold and spots[step - 1].color != :gold {
      if spots[step].sight == :clear { flashes.push(step) }
    }

    expect probe.flashes == flashes.size
    expect probe.period == match flashes {
      [.., previous, latest] if spots[previous..step + 1].all(seen => seen.sight == :clear) =>
        some(latest - previous)
      else => none
    }
  }
}
