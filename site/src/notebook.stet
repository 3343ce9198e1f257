// The probes, and every flash that they've recorded since the page opened.
import ./cell { Count }
import ./dish { Dish }
import ./grid { Index }
import ./probe { Letter, Probe, is_flash }

// `step` and `period` are in steps, and `fuel` is what the cell had left.
pub data Flash { dish: Int, step: Int, letter: Letter, cell: Index, period: Int?, fuel: Count }

// `dishes` counts those that have been poured, and `steps` those that the latest has taken.
pub type Notebook {
  pub readonly probes: List<Probe> = [],
  pub readonly flashes: List<Flash> = [],
  dishes: Int = 0,
  steps: Int = 0,
}
  // No two probes share a letter or a cell.
  claim @probes.size <= 4 and are_apart(@probes)
  // The flashes are in order of dish, time and letter, and none is there twice.
  claim every k in 1..@flashes.size { comes_before(@flashes[k - 1], @flashes[k]) }
  claim every flash in @flashes {
    flash.dish < @dishes or (flash.dish == @dishes and flash.step <= @steps)
  }
  // Only a step adds to the record, and nothing takes from it.
  claim every method except [step] { identical(@flashes, old @flashes) }

spec fn are_apart(probes: [Probe]) -> Bool {
  every later in 0..probes.size {
    every earlier in 0..later {
      Int(probes[earlier].letter) < Int(probes[later].letter)
        and probes[earlier].cell != probes[later].cell
    }
  }
}

spec fn comes_before(a: Flash, b: Flash) -> Bool {
  a.dish < b.dish
    or (a.dish == b.dish and a.step < b.step)
    or (a.dish == b.dish and a.step == b.step and Int(a.letter) < Int(b.letter))
}

pub fn Notebook.new() -> Notebook { Notebook {} }

// Call this as each dish is poured, even the first.
pub fn Notebook.start_dish(edit self) {
  claim @dishes == old @dishes + 1
  claim @probes == (old @probes).map(was => Probe { letter: was.letter, cell: was.cell })

  @probes = @probes.map(was => Probe { letter: was.letter, cell: was.cell })
  @dishes += 1
  @steps = 0
}

pub table Refusal | reason: Str {
  full            | "There can only be four probes. Remove one first."
  beyond_rim      | "A probe has to go inside the rim."
  covered         | "That cell is under a pebble."
  taken           | "That cell already has a probe."
}

pub fn Notebook.set_probe(edit self, at: Index, dish: Dish) -> Refusal? {
  spec before = old @probes

  claim (result is none)
    == (before.size < 4
      and grid.is_in_dish(at)
      and dish.spot(at).sight != :covered
      and before.all(other => other.cell != at))
  claim if result is not none { identical(self, old self) }

  // It takes the first free letter and starts from nothing, and the others stay as they were.
  claim if result is none {
    any k in 0..=before.size {
      Int(@probes[k].letter) == k
        and @probes == before[..k] + [Probe { letter: @probes[k].letter, cell: at }] + before[k..]
    }
  }

  if @probes.size == Letter.all.size { return :full }
  if not grid.is_in_dish(at) { return :beyond_rim }
  if dish.spot(at).sight == :covered { return :covered }
  if @probes.any(other => other.cell == at) { return :taken }

  var free = 0
  while free < @probes.size and Int(@probes[free].letter) == free { free += 1 }
  @probes.insert(free, Probe { letter: Letter.all[free], cell: at })
  none
}

pub fn Notebook.remove_probe(edit self, letter: Letter) {
  claim @probes == (old @probes).filter(other => other.letter != letter)

  @probes.retain(other => other.letter != letter)
}

// Has the dish take a step, with the probes watching.
pub fn Notebook.step(edit self, edit dish: Dish) {
  // The dish has taken no step that the probes didn't see.
  require dish.steps_taken() == @steps

  // It takes the one step however many probes there are, and nothing else is done to it.
  claim Dish.step.calls.size == 1
  claim Dish.find_tips never called and Dish.apply never called and Dish.stir never called
  claim Dish.mix never called

  claim @probes == (old @probes).map(was => {
    was.after_step(dish.steps_taken(), (old dish).spot(was.cell), dish.spot(was.cell))
  })

  // The record gains just the flashes of this step.
  claim @flashes == old @flashes + flashes_of(@probes, old dish, dish, @dishes)

  before = @probes.map(each => dish.spot(each.cell))
  dish.step()
  @steps += 1
  for k in 0..@probes.size {
    invariant @probes.size == old @probes.size and every j, was in old @probes {
      @probes[j] == if j < k { was.after_step(@steps, before[j], dish.spot(was.cell)) } else { was }
    }

    invariant @flashes == old @flashes + flashes_of(@probes[..k], old dish, dish, @dishes)
    invariant every n in 1..@flashes.size { comes_before(@flashes[n - 1], @flashes[n]) }
    invariant every flash in @flashes {
      flash.dish < @dishes
        or (flash.dish == @dishes
          and (flash.step < @steps
            or (flash.step == @steps
              and k > 0
              and Int(flash.letter) <= Int(@probes[k - 1].letter))))
    }

    Probe { letter, cell, flashes, .. } = @probes[k]
    after = dish.spot(cell)
    @probes[k] = @probes[k].after_step(@steps, before[k], after)
    if @probes[k].flashes == flashes { continue }
    period = @probes[k].period
    @flashes.push(Flash { dish: @dishes, step: @steps, letter, cell, period, fuel: after.fuel })
  }
}

// A flash for each probe whose cell has turned gold, between two states of the dish with this
// number.
spec fn flashes_of(probes: [Probe], before: Dish, after: Dish, number: Int) -> [Flash] {
  probes.filter(each => is_flash(before.spot(each.cell), after.spot(each.cell))).map(each => Flash {
    dish: number,
    step: after.steps_taken(),
    letter: each.letter,
    cell: each.cell,
    period: each.period,
    fuel: after.spot(each.cell).fuel,
  })
}

// Lets the probes see what a stroke has done, which they'd otherwise miss while the dish is paused.
pub fn Notebook.glance(edit self, dish: Dish) {
  claim @probes == (old @probes).map(was => was.after_glance(dish.spot(was.cell).sight))

  @probes = @probes.map(was => was.after_glance(dish.spot(was.cell).sight))
}
