// How quickly each form converts its prey. The rates are tuned so that a cell flashes gold, cools
// to rose, and rests at blue until the gold takes hold again.
import ./cell { Cell, Count, Form, full_fuel, has_converted, is_paid_for, molecules_at_first }

// This many molecules of each form escape conversion, and are the seed of its next turn.
pub const survivors = 120

// The reaction runs at half its speed when this much fuel is left.
const half_speed_fuel = full_fuel / 14

// The share of its prey that a form converts in one step, when it makes up `share` of the cell. The
// squared term, which is largest for gold, makes the swings grow where they'd otherwise die down.
table appetite(form: Form, share: F64) -> F64 {
  :gold | _ => share * (0.011 + 0.46 * share)
  :rose | _ => share * (0.13 + 0.06 * share)
  :blue | _ => share * (0.04 + 0.05 * share)
}

// How lively a cell's fuel lets it be, from 0.0 to nearly 1.0.
pub inline fn vigor(cell: Cell) -> F64 { F64(cell.fuel) / F64(cell.fuel + half_speed_fuel) }

// How many of the molecules that it wants a form gets, with this much fuel left.
spec fn afforded(present: Int, wanted: Int, fuel: Int) -> Int {
  if present == 0 { 0 } else { min(wanted, fuel) }
}

// Whether each form has converted just what its rate asks for, as far as the fuel went. Naming the
// numbers matters, since one conversion of each kind looks the same as burning three units.
pub spec fn is_step(before: Cell, after: Cell, pace: F64, luck: F64) -> Bool {
  speed = pace * vigor(before)
  gold = afforded(before.gold, wanted_by(:gold, before, speed, luck), before.fuel)
  rose = afforded(before.rose, wanted_by(:rose, before, speed, luck), before.fuel - gold)
  blue = afforded(before.blue, wanted_by(:blue, before, speed, luck), before.fuel - gold - rose)
  has_converted(before, after, gold, rose, blue)
}

// Whether rose has converted the gold, and then blue the rose, as far as the fuel went.
pub spec fn is_quenched(before: Cell, after: Cell) -> Bool {
  rose = afforded(before.rose, max(before.gold - survivors, 0), before.fuel)
  blue = afforded(before.blue, max(before.rose + rose - survivors, 0), before.fuel - rose)
  has_converted(before, after, 0, rose, blue)
}

// A cell that lost a form could never finish its cycle, and one that gained a form from nowhere
// would flash with no wave to set it off.
pub spec fn has_same_forms(before: Cell, after: Cell) -> Bool {
  every form: Form { (after.count(form) > 0) == (before.count(form) > 0) }
}

// Runs one step of the reaction, and returns how many molecules it converted. `pace` is 1.0 in
// plain liquid. `luck` is a random number below 1.0, which rounds parts of a molecule up or down.
pub inline fn react(edit cell: Cell, pace: F64, luck: F64) -> Int {
  claim is_paid_for(old cell, cell)
  claim cell.fuel == old cell.fuel - result
  claim is_step(old cell, cell, pace, luck)
  claim has_same_forms(old cell, cell)

  speed = pace * vigor(cell)
  gold = wanted_by(:gold, cell, speed, luck)
  rose = wanted_by(:rose, cell, speed, luck)
  blue = wanted_by(:blue, cell, speed, luck)
  cell.convert(:gold, gold) + cell.convert(:rose, rose) + cell.convert(:blue, blue)
}

inline fn wanted_by(form: Form, cell: Cell, speed: F64, luck: F64) -> Count {
  prey = exposed(cell, form.prey())
  share = F64(cell.count(form)) * (1.0 / F64(molecules_at_first))
  (F64(prey) * appetite(form, share) * speed + luck).to_int_clamped(0, prey)
}

inline fn exposed(cell: Cell, form: Form) -> Count { max(cell.count(form) - survivors, 0) }

// Hurries a cell round the cycle to its resting blue, as a hot wire does, and returns how many
// molecules that converted. It takes fuel like any other conversion.
pub fn quench(edit cell: Cell) -> Int {
  claim is_paid_for(old cell, cell)
  claim cell.fuel == old cell.fuel - result
  claim is_quenched(old cell, cell)
  claim has_same_forms(old cell, cell)

  to_rose = cell.convert(:rose, exposed(cell, :gold))
  to_rose + cell.convert(:blue, exposed(cell, :rose))
}
