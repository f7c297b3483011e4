// What follows from the unit table and a question's facts.
//
// Each line of the table, and each fact, is a fraction that counts as 1. A factor follows from them
// if it's a product of them, each either way up and to any power. They're independent, so any set
// of units is reached by at most one such product, which is called its route. That's why all the
// valid chains for a question agree.
import ./factor { Factor }
import ./parse
import ./powers { Powers }
import ./units { Unit }

// A fraction, and a unit that none of the later ones has. That unit's power decides how many times
// the fraction is needed.
data Pivot { unit: Unit, source: Factor, units: Powers }

const table_pivots: List<Pivot> = Unit.all.reversed().filter_map(unit => {
  source = parse.known_factor((try unit.line).replace("=", "/"))
  Pivot { unit, source, units: source.units() }
})

pub const table_lines: List<Factor> = table_pivots.reversed().map(pivot => pivot.source)

// The units in `fact_pivots` are base units.
pub type Knowledge { pub readonly facts: List<Factor>, fact_pivots: List<Pivot> }

// Returns none unless the facts can be put in an order where each has a base unit that the later
// ones lack. Such facts can't contradict each other or the table. A fact can't have a power,
// since a route gives it one.
pub fn Knowledge.of(facts: [Factor]) -> Knowledge? {
  claim if result is some(known) { known.facts == facts }

  if facts.any(fact => fact.power != 1) { return none }
  var waiting = copy facts, fact_pivots = List<Pivot>()
  while not waiting.is_empty() {
    (at, pivot) = try find_pivot(waiting)
    _ = waiting.remove(at)
    fact_pivots.push(pivot)
  }

  Knowledge { facts, fact_pivots }
}

fn find_pivot(facts: [Factor]) -> (Size, Pivot)? {
  bases = facts.map(fact => in_base_units(fact.units()))
  for unit in Unit.all {
    at = bases.find_where(base => base.of(unit) != 0) else continue
    if bases.count(base => base.of(unit) != 0) == 1 {
      return (at, Pivot { unit, source: facts[at], units: bases[at] })
    }
  }

  none
}

// Turns mi/gal into 1/m², for example.
pub fn in_base_units(units: Powers) -> Powers {
  var rest = units
  _ = take_out(edit rest, table_pivots)
  rest
}

// Returns true if a factor that follows does so from the table alone, with none of the facts.
pub fn is_conversion(typed: Factor) -> Bool { in_base_units(typed.units()).is_empty() }

// Divides `units` by each pivot as many times as it goes, and returns what it divided by.
fn take_out(edit units: Powers, pivots: [Pivot]) -> List<Factor> {
  var used = List<Factor>()
  for pivot in pivots {
    power = units.of(pivot.unit) / pivot.units.of(pivot.unit)
    if power == 0 { continue }
    units = units.times(pivot.units, -power)
    used.push(pivot.source.with_power(power))
  }

  used
}

// Returns the facts and lines of the table whose product has these units, if there are any.
pub fn Knowledge.route(self, units: Powers) -> List<Factor>? {
  var base = in_base_units(units)
  from_facts = take_out(edit base, @fact_pivots)
  if not base.is_empty() { return none }

  var rest = units.over(factor.units_of(from_facts))
  from_facts + take_out(edit rest, table_pivots)
}

// Returns the route that shows that `typed` follows, or none if it doesn't follow.
pub fn Knowledge.justify(self, typed: Factor) -> List<Factor>? {
  claim if result is some(reasons) { follows(typed, reasons, @facts) }

  reasons = try @route(typed.units())
  if typed.value().compare(factor.value_of(reasons)) != 0 { return none }

  // Nothing is proved about how a route is found, so each one is checked.
  if not reasons.all(reason => is_among(reason, @facts) or is_among(reason, table_lines))
      or factor.units_of(reasons) != typed.units() {
    panic("a route is made of facts and lines of the table, and has the units asked for")
  }

  reasons
}

// Returns true if `reason` is one of `sources`, either way up and to any power.
pub fn is_among(reason: Factor, sources: [Factor]) -> Bool {
  claim result == is_form_of_any(reason, sources)

  sources.any(source => {
    (reason.top == source.top and reason.bottom == source.bottom)
      or (reason.top == source.bottom and reason.bottom == source.top)
  })
}

spec fn is_form_of_any(reason: Factor, sources: [Factor]) -> Bool {
  any source in sources {
    (reason.top, reason.bottom) == (source.top, source.bottom)
      or (reason.bottom, reason.top) == (source.top, source.bottom)
  }
}

// The reasons are facts or lines of the table, and they multiply out to the same number and the
// same units as `typed`.
pub spec fn follows(typed: Factor, reasons: [Factor], facts: [Factor]) -> Bool {
  (every reason in reasons {
    is_form_of_any(reason, facts) or is_form_of_any(reason, table_lines)
  })
    and factor.numerator(typed) * factor.denominator_of(reasons)
      == factor.numerator_of(reasons) * factor.denominator(typed)
    and every unit: Unit {
      factor.power_in(typed, unit) == factor.power_in_all(reasons, unit)
    }
}
