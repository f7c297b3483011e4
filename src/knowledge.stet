// What follows from the unit table and a question's facts.
//
// Each line of the table, and each fact, is a fraction that counts as 1. A factor follows from them
// if it's a product of them, each either way up and to any power. They're independent, so any set
// of units is reached by at most one such product, which is called its route. That's why all the
// valid chains for a question agree.
part proofs/knowledge

import ./equality
import ./factor { Factor }
import ./gauge { Gauge, Weight }
import ./parse
import ./powers { Powers, Term }
import ./units { Unit }

// A fraction, and a gauge that reads zero for all of the later ones. Its reading decides how many
// times the fraction is needed.
data Pivot { weights: Gauge, source: Factor, units: Powers }

const table_pivots: List<Pivot> = Unit.all.reversed().filter_map(unit => {
  source = parse.known_factor((try unit.line).replace("=", "/"))
  Pivot { weights: gauge.of_unit(unit), source, units: source.units() }
})

pub const table_lines: List<Factor> = table_pivots.reversed().map(pivot => pivot.source)

type Table { pivots: List<Pivot> }
  claim is_staircase(@pivots, []) and has_single_units(@pivots)

fn Table.new(pivots: [Pivot]) -> Table {
  if not is_in_order(pivots) { panic("each line defines its unit by one that's higher up") }
  Table { pivots }
}

// The build works this out, and fails if a new line of the table is out of order.
const checked_table = Table(table_pivots)

// Each line has its own unit just once, and none of the later lines has that unit.
fn is_in_order(lines: [Pivot]) -> Bool {
  claim if result { is_staircase(lines, []) and has_single_units(lines) }

  for at, line in lines {
    [Weight { unit, times: 1 }] = line.weights[..] else return false
    if line.source.power != 1
        or line.units != line.source.units()
        or line.units.of(unit).abs() != 1
        or lines[at + 1..].any(later => later.units.of(unit) != 0) {
      return false
    }
  }

  true
}

// The units in `fact_pivots` are base units.
pub type Knowledge { pub readonly facts: List<Factor>, fact_pivots: List<Pivot> }
  claim is_staircase(@fact_pivots, table_pivots)
  claim is_permutation(@fact_pivots.map(pivot => pivot.source), @facts)

// Returns none if the table and the other facts already relate some fact's units, or a power of
// them, since it could then contradict them. A fact can't have a power, since a route gives it one.
pub fn Knowledge.of(facts: [Factor]) -> Knowledge? {
  claim if result is some(known) { known.facts == facts }

  if facts.any(fact => fact.power != 1) { return none }
  var waiting = copy facts, fact_pivots = List<Pivot>()
  while not waiting.is_empty() {
    invariant is_staircase(fact_pivots, table_pivots)
    invariant is_permutation(fact_pivots.map(pivot => pivot.source) + waiting, facts)
    invariant every fact in waiting { fact.power == 1 }
    invariant every pivot in fact_pivots {
      every fact in waiting { reading_through(table_pivots, [fact], pivot.weights) == 0 }
    }

    (at, pivot) = try find_pivot(waiting)
    _ = waiting.remove(at)
    fact_pivots.push(pivot)
  }

  Knowledge { facts, fact_pivots }
}

fn find_pivot(facts: [Factor]) -> (Size, Pivot)? {
  claim if result is some((at, pivot)) {
    at < facts.size
      and pivot.source == facts[at]
      and gauge.weighed(pivot.weights, pivot.units) != 0
      and (every unit: Unit {
        pivot.units.of(unit) == power_through(table_pivots, [pivot.source], unit)
      })
      and every other, fact in facts {
        other == at or reading_through(table_pivots, [fact], pivot.weights) == 0
      }
  }

  bases = facts.map(fact => base_units_of(fact))
  (at, weights) = try (single_out(bases, Unit.all.map(unit => gauge.of_unit(unit)))
    else single_out(bases, gauge.all_blind_to(bases[1..])))
  (at, Pivot { weights, source: facts[at], units: bases[at] })
}

// Returns the first of the gauges that sees just one of `bases`, and which one that is.
fn single_out(bases: [Powers], gauges: [Gauge]) -> (Size, Gauge)? {
  claim if result is some((at, weights)) {
    at < bases.size
      and every other, base in bases { (gauge.weighed(weights, base) != 0) == (other == at) }
  }

  for weights in gauges {
    at = bases.find_where(base => gauge.reading(weights, base) != 0) else continue
    if bases[at + 1..].all(base => gauge.reading(weights, base) == 0) { return (at, weights) }
  }

  none
}

fn base_units_of(typed: Factor) -> Powers {
  claim every unit: Unit {
    result.of(unit) == power_through(table_pivots, [typed], unit)
  }

  units = typed.units()
  proof base_of_product([typed], units)
  in_base_units(units)
}

// Turns mi/gal into 1/m², for example.
pub fn in_base_units(units: Powers) -> Powers {
  claim every unit: Unit { result.of(unit) == power_left(table_pivots, units, unit) }

  var rest = units
  _ = take_out(edit rest, table_pivots)
  rest
}

pub fn is_length(unit: Unit) -> Bool {
  base = in_base_units(Powers.from_terms([Term { unit, power: 1 }]))
  base == Powers.from_terms([Term { unit: :meter, power: 1 }])
}

// Returns true if a factor that follows does so from the table alone, with none of the facts.
pub fn is_conversion(typed: Factor) -> Bool {
  claim every known: Knowledge {
    if does_follow(typed, known.facts) { result == does_follow(typed, []) }
  }

  claim if does_follow(typed, []) { result }

  base = base_units_of(typed)
  prove every reasons: List<Factor> {
    if follows(typed, reasons, []) { base.is_empty() }
  } by {
    lines_have_no_base(typed, reasons)
  }

  prove every known: Knowledge {
    every reasons: List<Factor> {
      if follows(typed, reasons, known.facts) and base.is_empty() { does_follow(typed, []) }
    }
  } by {
    facts_cancel(known, typed, reasons)
  }

  base.is_empty()
}

// Divides `units` by each pivot as many times as it goes, and returns what it divided by.
fn take_out(edit units: Powers, pivots: [Pivot]) -> List<Factor> {
  claim every unit: Unit { units.of(unit) == power_left(pivots, old units, unit) }
  claim every reason in result { is_from(reason, pivots) }
  claim every through: List<Pivot> {
    if is_staircase(pivots, through) { accounts_for(result, old units, units, through) }
  }

  var used = List<Factor>()
  prove every through: List<Pivot> { accounts_for(used, units, units, through) } by {
    nothing_through(through, used)
  }

  for at, pivot in pivots {
    invariant every unit: Unit { units.of(unit) == power_left(pivots[..at], old units, unit) }

    power = gauge.reading(pivot.weights, units) / gauge.reading(pivot.weights, pivot.units)
    if power == 0 { continue }
    units = units.times(pivot.units, -power)
    reason = pivot.source.with_power(power)
    prove every through: List<Pivot> {
      if is_staircase(pivots, through) {
        every unit: Unit {
          power_through(through, used + [reason], unit)
            == power_through(through, used, unit) + power * pivot.units.of(unit)
        }
      }
    } by {
      is_linear(through, used + [reason], used, power, [pivot.source])
    }

    used.push(reason)
  }

  used
}

// Returns the facts and lines of the table whose product has these units, if there are any.
pub fn Knowledge.route(self, units: Powers) -> List<Factor>? {
  claim if result is some(found) { is_made_of(found, @facts) and factor.has_units(found, units) }
  claim every reasons: List<Factor> {
    if is_made_of(reasons, @facts) and factor.has_units(reasons, units) { result is not none }
  }

  var base = in_base_units(units)
  prove every reasons: List<Factor> {
    if is_made_of(reasons, @facts) and factor.has_units(reasons, units) {
      every unit: Unit { power_left(@fact_pivots, base, unit) == 0 }
    }
  } by {
    facts_go_evenly(self, reasons, units, base)
  }

  from_facts = take_out(edit base, @fact_pivots)
  if not base.is_empty() { return none }

  var rest = units.over(factor.units_of(from_facts))
  proof table_is_staircase()
  proof left_apart(table_pivots, units, rest, from_facts)
  from_table = take_out(edit rest, table_pivots)
  prove every unit: Unit { rest.of(unit) == 0 }

  // The table's lines have whatever units the facts left.
  prove every unit: Unit {
    factor.power_in_all(from_table, unit) == units.of(unit) - factor.power_in_all(from_facts, unit)
  }

  prove every reason in from_facts + from_table {
    is_form_of_any(reason, @facts) or is_form_of_any(reason, table_lines)
  } by {
    sources_are_pivots(self, reason)
  }

  from_facts + from_table
}

// Returns the route that shows that `typed` follows, or none if it doesn't follow.
pub fn Knowledge.justify(self, typed: Factor) -> List<Factor>? {
  claim if result is some(reasons) { follows(typed, reasons, @facts) }
  claim (result is not none) == does_follow(typed, @facts)

  reasons = try @route(typed.units())
  prove every others: List<Factor> {
    if follows(typed, others, @facts) { follows(typed, reasons, @facts) }
  } by {
    any_route_will_do(self, typed, others, reasons)
  }

  if not equality.has_same_value([typed], reasons) { return none }
  reasons
}

// Returns true if `reason` is one of `sources`, either way up and to any power.
pub fn is_among(reason: Factor, sources: [Factor]) -> Bool {
  claim result == is_form_of_any(reason, sources)

  sources.any(source => {
    (reason.top == source.top and reason.bottom == source.bottom)
      or (reason.top == source.bottom and reason.bottom == source.top)
  })
}

spec fn is_form_of_any(reason: Factor, sources: [Factor]) -> Bool {
  any source in sources { is_form_of(reason, source) }
}

spec fn is_form_of(reason: Factor, source: Factor) -> Bool {
  (reason.top, reason.bottom) == (source.top, source.bottom)
    or (reason.bottom, reason.top) == (source.top, source.bottom)
}

// Each reason is one of these facts or a line of the table, either way up and to any power.
pub spec fn is_made_of(reasons: [Factor], facts: [Factor]) -> Bool {
  every reason in reasons {
    is_form_of_any(reason, facts) or is_form_of_any(reason, table_lines)
  }
}

pub spec fn does_follow(typed: Factor, facts: [Factor]) -> Bool {
  any reasons: List<Factor> { follows(typed, reasons, facts) }
}

// A factor that follows does so either way up.
pub proof fn flipped_follows(typed: Factor, flipped: Factor, facts: [Factor]) {
  require does_follow(typed, facts)
  require flipped == Factor { top: typed.bottom, bottom: typed.top, power: typed.power }
  claim does_follow(flipped, facts)

  prove every reasons: List<Factor> {
    if follows(typed, reasons, facts) {
      follows(flipped, factor.all_flipped(reasons), facts) and does_follow(flipped, facts)
    }
  } by {
    factor.flip_all(reasons)
  }
}

// Products of the same facts and lines that have the same units have the same value.
pub proof fn units_decide_value(known: Knowledge, one: [Factor], other: [Factor]) {
  require is_made_of(one, known.facts), is_made_of(other, known.facts)
  require every unit: Unit {
    factor.power_in_all(one, unit) == factor.power_in_all(other, unit)
  }

  claim factor.have_same_value(one, other)

  ratio = one + factor.all_flipped(other)
  factor.flip_all(other)
  factor.join_values(one, factor.all_flipped(other))
  prove is_made_of(ratio, known.facts)
  no_units_is_one(known, ratio)
}

// The reasons are facts or lines of the table, and they multiply out to the same number and the
// same units as `typed`.
pub spec fn follows(typed: Factor, reasons: [Factor], facts: [Factor]) -> Bool {
  is_made_of(reasons, facts)
    and factor.numerator(typed) * factor.denominator_of(reasons)
      == factor.numerator_of(reasons) * factor.denominator(typed)
    and every unit: Unit {
      factor.power_in(typed, unit) == factor.power_in_all(reasons, unit)
    }
}
