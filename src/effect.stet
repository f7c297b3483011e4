// What a factor does to a chain whose units were `before`. Hints and remarks both ask here, since a
// hint would draw a warning if they disagreed.
import ./factor { Factor }
import ./powers { Powers, Term }
import ./units { Unit }

// A unit is struck out, at least in part, if it's added on the other side of the bar.
fn is_cancelled(unit: Unit, added: Powers, before: Powers) -> Bool {
  before.of(unit) != 0 and added.of(unit).sign() == -before.of(unit).sign()
}

pub fn cancelled_units(typed: Factor, before: Powers) -> List<Unit> {
  added = typed.units()
  Unit.all.filter(unit => is_cancelled(unit, added, before))
}

pub fn cancels(typed: Factor, before: Powers) -> Bool {
  claim result == cancels_any(typed, before)

  prove every unit: Unit { Unit.all[Int(unit)] == unit }
  added = typed.units()
  Unit.all.any(unit => is_cancelled(unit, added, before))
}

// Returns true if the factor cancels nothing, but would if it were flipped.
pub fn only_piles_up(typed: Factor, before: Powers) -> Bool {
  claim result == (cancels_any(typed.flipped(), before) and not cancels_any(typed, before))

  not cancels(typed, before) and cancels(typed.flipped(), before)
}

// Returns a unit that the factor puts on the side of the bar where the chain already had it, with
// the power that it then has.
pub fn piled_up(typed: Factor, before: Powers) -> Term? {
  unit = try cancelled_units(typed.flipped(), before).first()
  Term { unit, power: (before.of(unit) + typed.units().of(unit)).abs() }
}

// A factor removes a unit if it leaves none of it.
pub fn removes_unit(typed: Factor, before: Powers) -> Bool {
  claim result == removes_any(typed, before)

  added = typed.units()
  Unit.all.any(unit => before.of(unit) != 0 and added.of(unit) == -before.of(unit))
}

pub fn brings_in_unit(typed: Factor, before: Powers) -> Bool {
  claim result == brings_in_any(typed, before)

  added = typed.units()
  Unit.all.any(unit => before.of(unit) == 0 and added.of(unit) != 0)
}

// What the claims mean by these. They share no code with the functions above.

spec fn power_after(typed: Factor, before: Powers, unit: Unit) -> Int {
  before.of(unit) + factor.power_in(typed, unit)
}

pub spec fn cancels_any(typed: Factor, before: Powers) -> Bool {
  any unit: Unit {
    (before.of(unit) > 0 and power_after(typed, before, unit) < before.of(unit))
      or (before.of(unit) < 0 and power_after(typed, before, unit) > before.of(unit))
  }
}

pub spec fn removes_any(typed: Factor, before: Powers) -> Bool {
  any unit: Unit {
    before.of(unit) != 0 and power_after(typed, before, unit) == 0
  }
}

pub spec fn brings_in_any(typed: Factor, before: Powers) -> Bool {
  any unit: Unit {
    before.of(unit) == 0 and power_after(typed, before, unit) != 0
  }
}
