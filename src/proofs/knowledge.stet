// Why every product of facts and lines has a route, and the same value as that route.
//
// The lines of the table form a staircase: each has a gauge that's blind to the later ones. So do
// the facts, once they're seen through the table, which turns them into base units and the lines
// into nothing. A step's gauge therefore says how many times a product has that step, and taking
// those out leaves a product of the later steps. Each lemma that has a `through` serves for both
// staircases.
part of knowledge

import big

// The power of `unit` that's left after dividing `units` by each pivot as many times as it goes.
spec fn power_left(pivots: [Pivot], units: Powers, unit: Unit) -> Int {
  last = pivots.last() else return units.of(unit)
  (earlier, step) = (pivots[..pivots.size - 1], gauge.weighed(last.weights, last.units))
  left = last.weights.sum(weight => weight.times * power_left(earlier, units, weight.unit))
  times = if step == 0 { 0 } else { left / step }
  power_left(earlier, units, unit) - times * last.units.of(unit)
}

// The same for a product of factors, and for pivots whose own unit has the power 1 or -1.
spec fn power_through(lines: [Pivot], factors: [Factor], unit: Unit) -> Int {
  last = lines.last() else return factor.power_in_all(factors, unit)
  earlier = lines[..lines.size - 1]
  times = power_through(earlier, factors, own_unit(last)) * last.units.of(own_unit(last))
  power_through(earlier, factors, unit) - times * last.units.of(unit)
}

spec fn reading_through(lines: [Pivot], factors: [Factor], weights: [Weight]) -> Int {
  weights.sum(weight => weight.times * power_through(lines, factors, weight.unit))
}

// The one unit that the gauge of a line of the table weighs.
spec fn own_unit(line: Pivot) -> Unit { line.weights.first()?.unit else :meter }

spec fn has_single_units(lines: [Pivot]) -> Bool {
  every line in lines {
    line.weights == [Weight { unit: own_unit(line), times: 1 }]
      and (line.units.of(own_unit(line)) == 1 or line.units.of(own_unit(line)) == -1)
  }
}

spec fn is_staircase(pivots: [Pivot], through: [Pivot]) -> Bool {
  every at, pivot in pivots {
    pivot.source.power == 1
      and gauge.weighed(pivot.weights, pivot.units) != 0
      and (every unit: Unit {
        pivot.units.of(unit) == power_through(through, [pivot.source], unit)
      })
      and every later in at + 1..pivots.size {
        gauge.weighed(pivot.weights, pivots[later].units) == 0
      }
  }
}

spec fn clears_itself(lines: [Pivot]) -> Bool {
  every line in lines {
    line.source.power == 1 and every unit: Unit { power_through(lines, [line.source], unit) == 0 }
  }
}

spec fn is_from(reason: Factor, pivots: [Pivot]) -> Bool { is_from_later(reason, pivots, 0) }

spec fn is_from_later(reason: Factor, pivots: [Pivot], first: Int) -> Bool {
  any at, pivot in pivots { at >= first and is_form_of(reason, pivot.source) }
}

spec fn are_from(reasons: [Factor], pivots: [Pivot], first: Int, through: [Pivot]) -> Bool {
  every reason in reasons {
    is_from_later(reason, pivots, first) or is_from(reason, through)
  }
}

// Dividing `before` by the factors that were used gives `after`.
spec fn accounts_for(used: [Factor], before: Powers, after: Powers, through: [Pivot]) -> Bool {
  every unit: Unit {
    before.of(unit) == after.of(unit) + power_through(through, used, unit)
  }
}

// How many times `reason` has `source`, where a flipped one counts against it.
spec fn times_in(reason: Factor, source: Factor) -> Int {
  if not is_form_of(reason, source) { return 0 }
  if (reason.top, reason.bottom) == (source.top, source.bottom) {
    reason.power
  } else {
    -reason.power
  }
}

spec fn times_in_all(reasons: [Factor], source: Factor) -> Int {
  reasons.sum(reason => times_in(reason, source))
}

spec fn without(reasons: [Factor], source: Factor) -> [Factor] {
  reasons.filter(reason => not is_form_of(reason, source))
}

spec fn without_all(reasons: [Factor], pivots: [Pivot]) -> [Factor] {
  claim result.size <= reasons.size

  last = pivots.last() else return reasons
  without(without_all(reasons, pivots[..pivots.size - 1]), last.source)
}

// Seeing a product through the table is linear.

proof fn is_linear(through: [Pivot], whole: [Factor], part: [Factor], times: Int, other: [Factor]) {
  require every unit: Unit {
    factor.power_in_all(whole, unit)
      == factor.power_in_all(part, unit) + times * factor.power_in_all(other, unit)
  }

  claim every unit: Unit {
    power_through(through, whole, unit)
      == power_through(through, part, unit) + times * power_through(through, other, unit)
  }

  decreases through.size

  if through.size > 0 {
    is_linear(through[..through.size - 1], whole, part, times, other)
  }
}

proof fn reading_is_linear(
  through: [Pivot],
  whole: [Factor],
  part: [Factor],
  times: Int,
  units: Powers,
  weights: [Weight],
) {
  require every unit: Unit {
    power_through(through, whole, unit)
      == power_through(through, part, unit) + times * units.of(unit)
  }

  claim reading_through(through, whole, weights)
    == reading_through(through, part, weights) + times * gauge.weighed(weights, units)
  decreases weights.size

  if weights.size > 0 {
    reading_is_linear(through, whole, part, times, units, weights[..weights.size - 1])
  }
}

proof fn readings_add(
  through: [Pivot],
  whole: [Factor],
  part: [Factor],
  other: [Factor],
  weights: [Weight],
) {
  require every unit: Unit {
    power_through(through, whole, unit)
      == power_through(through, part, unit) + power_through(through, other, unit)
  }

  claim reading_through(through, whole, weights)
    == reading_through(through, part, weights) + reading_through(through, other, weights)
  decreases weights.size

  if weights.size > 0 {
    readings_add(through, whole, part, other, weights[..weights.size - 1])
  }
}

proof fn nothing_through(through: [Pivot], reasons: [Factor]) {
  require every unit: Unit { factor.power_in_all(reasons, unit) == 0 }
  claim every unit: Unit { power_through(through, reasons, unit) == 0 }

  is_linear(through, reasons, reasons, -1, reasons)
}

proof fn form_through(through: [Pivot], reason: Factor, source: Factor) {
  require is_form_of(reason, source), source.power == 1
  claim every unit: Unit {
    power_through(through, [reason], unit)
      == times_in(reason, source) * power_through(through, [source], unit)
  }

  nothing_through(through, [])
  is_linear(through, [reason], [], times_in(reason, source), [source])
}

proof fn none_through(through: [Pivot], reasons: [Factor], unit: Unit) {
  require every reason in reasons { power_through(through, [reason], unit) == 0 }
  claim power_through(through, reasons, unit) == 0
  decreases reasons.size

  if reasons.last() is some(last) {
    none_through(through, reasons[..reasons.size - 1], unit)
    is_linear(through, reasons, reasons[..reasons.size - 1], 1, [last])
  } else {
    nothing_through(through, reasons)
  }
}

proof fn none_is_read(through: [Pivot], reasons: [Factor], weights: [Weight]) {
  require every reason in reasons { reading_through(through, [reason], weights) == 0 }
  claim reading_through(through, reasons, weights) == 0
  decreases reasons.size

  if reasons.last() is some(last) {
    earlier = reasons[..reasons.size - 1]
    none_is_read(through, earlier, weights)
    is_linear(through, reasons, earlier, 1, [last])
    readings_add(through, reasons, earlier, [last], weights)
  } else {
    nothing_through(through, reasons)
  }
}

// Dividing by 1 or -1 is the same as multiplying by it.
proof fn divides_exactly(lines: [Pivot], units: Powers) {
  require has_single_units(lines), lines.size > 0

  spec last = lines[lines.size - 1]
  spec earlier = lines[..lines.size - 1]
  spec times = power_left(earlier, units, own_unit(last)) * last.units.of(own_unit(last))
  claim every unit: Unit {
    power_left(lines, units, unit) == power_left(earlier, units, unit) - times * last.units.of(unit)
  }

  prove gauge.weighed(last.weights, last.units) == last.units.of(own_unit(last))
  prove last.weights.sum(weight => weight.times * power_left(earlier, units, weight.unit))
    == power_left(earlier, units, own_unit(last))
}

proof fn left_is_through(lines: [Pivot], reasons: [Factor], units: Powers) {
  require has_single_units(lines), factor.has_units(reasons, units)
  claim every unit: Unit {
    power_left(lines, units, unit) == power_through(lines, reasons, unit)
  }

  decreases lines.size

  if lines.size > 0 {
    left_is_through(lines[..lines.size - 1], reasons, units)
    divides_exactly(lines, units)
  }
}

proof fn left_apart(lines: [Pivot], whole: Powers, part: Powers, others: [Factor]) {
  require has_single_units(lines), accounts_for(others, whole, part, [])
  claim every unit: Unit {
    power_left(lines, whole, unit)
      == power_left(lines, part, unit) + power_through(lines, others, unit)
  }

  decreases lines.size

  if lines.size > 0 {
    left_apart(lines[..lines.size - 1], whole, part, others)
    divides_exactly(lines, whole)
    divides_exactly(lines, part)
  }
}

// Going down a staircase.

proof fn split_units(reasons: [Factor], source: Factor, unit: Unit) {
  require source.power == 1
  claim factor.power_in_all(reasons, unit)
    == factor.power_in_all(without(reasons, source), unit)
      + times_in_all(reasons, source) * factor.power_in(source, unit)
  decreases reasons.size

  if reasons.last() is some(last) { split_units(reasons[..reasons.size - 1], source, unit) }
}

proof fn line_vanishes(through: [Pivot], reason: Factor) {
  require clears_itself(through), is_from(reason, through)
  claim every unit: Unit { power_through(through, [reason], unit) == 0 }

  if through.first_where(line => is_form_of(reason, line.source)) is some(line) {
    form_through(through, reason, line.source)
  }
}

// A step's gauge is blind to the later steps, and to the lines that it's seen through.
proof fn later_lack_unit(through: [Pivot], pivots: [Pivot], at: Int, reason: Factor) {
  require is_staircase(pivots, through), clears_itself(through), 0 <= at < pivots.size
  require is_from_later(reason, pivots, at + 1) or is_from(reason, through)
  claim reading_through(through, [reason], pivots[at].weights) == 0

  prove every later in at + 1..pivots.size {
    if is_form_of(reason, pivots[later].source) {
      reading_through(through, [reason], pivots[at].weights) == 0
    }
  } by {
    form_through(through, reason, pivots[later].source)
    nothing_through(through, [])
    reading_is_linear(
      through,
      [reason],
      [],
      times_in(reason, pivots[later].source),
      pivots[later].units,
      pivots[at].weights,
    )
  }

  if is_from(reason, through) { line_vanishes(through, reason) }
}

proof fn step_down(through: [Pivot], pivots: [Pivot], at: Int, reasons: [Factor]) {
  require is_staircase(pivots, through), clears_itself(through), 0 <= at < pivots.size
  require are_from(reasons, pivots, at, through)

  spec pivot = pivots[at]
  spec rest = without(reasons, pivot.source)
  claim are_from(rest, pivots, at + 1, through)
  claim reading_through(through, reasons, pivot.weights)
    == times_in_all(reasons, pivot.source) * gauge.weighed(pivot.weights, pivot.units)
  claim every unit: Unit {
    power_through(through, reasons, unit)
      == power_through(through, rest, unit)
        + times_in_all(reasons, pivot.source) * pivot.units.of(unit)
  }

  prove every reason in rest { reading_through(through, [reason], pivot.weights) == 0 } by {
    later_lack_unit(through, pivots, at, reason)
  }

  none_is_read(through, rest, pivot.weights)
  prove every unit: Unit {
    factor.power_in_all(reasons, unit)
      == factor.power_in_all(rest, unit)
        + times_in_all(reasons, pivot.source) * factor.power_in_all([pivot.source], unit)
  } by {
    split_units(reasons, pivot.source, unit)
  }

  is_linear(through, reasons, rest, times_in_all(reasons, pivot.source), [pivot.source])
  reading_is_linear(
    through,
    reasons,
    rest,
    times_in_all(reasons, pivot.source),
    pivot.units,
    pivot.weights,
  )
}

// Dividing a product's units by the first `count` steps leaves the units of the rest of it.
proof fn goes_evenly(
  through: [Pivot],
  pivots: [Pivot],
  count: Int,
  reasons: [Factor],
  units: Powers,
) {
  require is_staircase(pivots, through), clears_itself(through), 0 <= count <= pivots.size
  require are_from(reasons, pivots, 0, through)
  require every unit: Unit { units.of(unit) == power_through(through, reasons, unit) }

  spec rest = without_all(reasons, pivots[..count])
  claim are_from(rest, pivots, count, through)
  claim every unit: Unit {
    power_left(pivots[..count], units, unit) == power_through(through, rest, unit)
  }

  decreases count

  if count > 0 {
    goes_evenly(through, pivots, count - 1, reasons, units)
    (pivot, earlier) = (pivots[count - 1], pivots[..count - 1])
    before = without_all(reasons, earlier)
    step_down(through, pivots, count - 1, before)
    prove pivot.weights.sum(weight => weight.times * power_left(earlier, units, weight.unit))
      == reading_through(through, before, pivot.weights)
    prove reading_through(through, before, pivot.weights)
        / gauge.weighed(pivot.weights, pivot.units)
      == times_in_all(before, pivot.source)
  }
}

proof fn nothing_is_left(through: [Pivot], pivots: [Pivot], reasons: [Factor], units: Powers) {
  require is_staircase(pivots, through),
    clears_itself(through),
    are_from(reasons, pivots, 0, through)
  require every unit: Unit { units.of(unit) == power_through(through, reasons, unit) }
  claim every unit: Unit { power_left(pivots, units, unit) == 0 }

  goes_evenly(through, pivots, pivots.size, reasons, units)
  rest = without_all(reasons, pivots)
  prove every reason in rest {
    every unit: Unit { power_through(through, [reason], unit) == 0 }
  } by {
    line_vanishes(through, reason)
  }

  prove every unit: Unit { power_through(through, rest, unit) == 0 } by {
    none_through(through, rest, unit)
  }
}

// If nothing of a product is seen through the table, it has each step as often one way up as the
// other, so they can all be left out.

spec fn is_one(reasons: [Factor]) -> Bool {
  factor.numerator_of(reasons) == factor.denominator_of(reasons)
}

spec fn times_upright(reasons: [Factor], source: Factor) -> Int {
  claim result >= 0

  reasons.sum(reason => max(times_in(reason, source), 0))
}

spec fn times_flipped(reasons: [Factor], source: Factor) -> Int {
  claim result >= 0

  reasons.sum(reason => max(-times_in(reason, source), 0))
}

proof fn split_value(reasons: [Factor], source: Factor) {
  require source.power == 1

  spec rest = without(reasons, source)
  spec top = factor.numerator(source)
  spec bottom = factor.denominator(source)
  spec upright = times_upright(reasons, source)
  spec flipped = times_flipped(reasons, source)
  claim times_in_all(reasons, source) == upright - flipped
  claim factor.numerator_of(reasons)
    == factor.numerator_of(rest) * big.power(top, upright) * big.power(bottom, flipped)
  claim factor.denominator_of(reasons)
    == factor.denominator_of(rest) * big.power(bottom, upright) * big.power(top, flipped)

  decreases reasons.size

  if reasons.last() is some(last) {
    earlier = reasons[..reasons.size - 1]
    split_value(earlier, source)
    factor.value_of_power(last, source)
    if times_in(last, source) > 0 {
      prove rest == without(earlier, source)
      prove upright == times_upright(earlier, source) + last.power
        and flipped == times_flipped(earlier, source)
      big.exponents_add(top, times_upright(earlier, source), last.power)
      big.exponents_add(bottom, times_upright(earlier, source), last.power)
    } else if times_in(last, source) < 0 {
      prove rest == without(earlier, source)
      prove upright == times_upright(earlier, source)
        and flipped == times_flipped(earlier, source) + last.power
      big.exponents_add(top, times_flipped(earlier, source), last.power)
      big.exponents_add(bottom, times_flipped(earlier, source), last.power)
    } else {
      prove rest == without(earlier, source) + [last]
      prove upright == times_upright(earlier, source) and flipped == times_flipped(earlier, source)
    }
  }
}

proof fn cancels_out(through: [Pivot], pivots: [Pivot], count: Int, reasons: [Factor]) {
  require is_staircase(pivots, through), clears_itself(through), 0 <= count <= pivots.size
  require are_from(reasons, pivots, 0, through)
  require every unit: Unit { power_through(through, reasons, unit) == 0 }

  spec rest = without_all(reasons, pivots[..count])
  claim are_from(rest, pivots, count, through)
  claim every unit: Unit {
    factor.power_in_all(rest, unit) == factor.power_in_all(reasons, unit)
  }

  claim factor.have_same_value(reasons, rest)

  decreases count

  if count > 0 {
    cancels_out(through, pivots, count - 1, reasons)
    (pivot, earlier) = (pivots[count - 1], pivots[..count - 1])
    before = without_all(reasons, earlier)
    step_down(through, pivots, count - 1, before)
    is_linear(through, before, reasons, 0, reasons)
    prove times_in_all(before, pivot.source) * gauge.weighed(pivot.weights, pivot.units) == 0
    prove times_in_all(before, pivot.source) == 0
    prove every unit: Unit {
      factor.power_in_all(rest, unit) == factor.power_in_all(before, unit)
    } by {
      split_units(before, pivot.source, unit)
    }

    prove factor.have_same_value(before, rest) by { split_value(before, pivot.source) }
    factor.same_value_carries(reasons, before, rest)
  }
}

// The table, and a question's facts.

proof fn staircase_clears_itself(lines: [Pivot]) {
  require is_staircase(lines, []), has_single_units(lines)
  claim clears_itself(lines)

  prove every line in lines {
    every unit: Unit { power_through(lines, [line.source], unit) == 0 }
  } by {
    nothing_is_left([], lines, [line.source], line.units)
    left_is_through(lines, [line.source], line.units)
  }
}

proof fn is_checked(checked: Table) {
  claim is_staircase(checked.pivots, []) and has_single_units(checked.pivots)
}

proof fn table_is_staircase() {
  claim is_staircase(table_pivots, [])
    and has_single_units(table_pivots)
    and clears_itself(table_pivots)

  prove is_staircase(table_pivots, []) and has_single_units(table_pivots) by {
    is_checked(checked_table)
  }

  staircase_clears_itself(table_pivots)
}

proof fn base_of_product(reasons: [Factor], units: Powers) {
  require factor.has_units(reasons, units)
  claim every unit: Unit {
    power_left(table_pivots, units, unit) == power_through(table_pivots, reasons, unit)
  }

  table_is_staircase()  // Each line has its own unit just once, so every division is exact.
  left_is_through(table_pivots, reasons, units)
}

proof fn lines_are_pivots() {
  claim every reason: Factor {
    is_form_of_any(reason, table_lines) == is_from(reason, table_pivots)
  }
}

proof fn sources_are_pivots(known: Knowledge, reason: Factor) {
  claim is_form_of_any(reason, known.facts) == is_from(reason, known.fact_pivots)
  claim is_form_of_any(reason, table_lines) == is_from(reason, table_pivots)
}

proof fn facts_go_evenly(known: Knowledge, reasons: [Factor], units: Powers, base: Powers) {
  require is_made_of(reasons, known.facts), factor.has_units(reasons, units)
  require every unit: Unit { base.of(unit) == power_left(table_pivots, units, unit) }
  claim every unit: Unit { power_left(known.fact_pivots, base, unit) == 0 }

  table_is_staircase()
  base_of_product(reasons, units)
  prove every reason in reasons {
    is_from(reason, known.fact_pivots) or is_from(reason, table_pivots)
  } by {
    sources_are_pivots(known, reason)
  }

  nothing_is_left(table_pivots, known.fact_pivots, reasons, base)
}

proof fn no_units_is_one(known: Knowledge, reasons: [Factor]) {
  require is_made_of(reasons, known.facts)
  require every unit: Unit { factor.power_in_all(reasons, unit) == 0 }
  claim is_one(reasons)

  table_is_staircase()
  prove every reason in reasons {
    is_from(reason, known.fact_pivots) or is_from(reason, table_pivots)
  } by {
    sources_are_pivots(known, reason)
  }

  nothing_through(table_pivots, reasons)
  cancels_out(table_pivots, known.fact_pivots, known.fact_pivots.size, reasons)
  lines = without_all(reasons, known.fact_pivots[..known.fact_pivots.size])
  cancels_out([], table_pivots, table_pivots.size, lines)
  prove without_all(lines, table_pivots[..table_pivots.size]).is_empty()
  factor.same_value_carries(reasons, lines, [])
}

proof fn any_route_will_do(known: Knowledge, typed: Factor, one: [Factor], other: [Factor]) {
  require follows(typed, one, known.facts), is_made_of(other, known.facts)
  require every unit: Unit {
    factor.power_in(typed, unit) == factor.power_in_all(other, unit)
  }

  claim follows(typed, other, known.facts)

  units_decide_value(known, one, other)
  factor.same_value_carries([typed], one, other)
}

proof fn lines_have_no_base(typed: Factor, reasons: [Factor]) {
  require follows(typed, reasons, [])
  claim every unit: Unit { power_through(table_pivots, [typed], unit) == 0 }

  table_is_staircase()
  lines_are_pivots()
  prove every reason in reasons {
    every unit: Unit { power_through(table_pivots, [reason], unit) == 0 }
  } by {
    line_vanishes(table_pivots, reason)
  }

  prove every unit: Unit { power_through(table_pivots, reasons, unit) == 0 } by {
    none_through(table_pivots, reasons, unit)
  }

  is_linear(table_pivots, [typed], reasons, 0, reasons)
}

proof fn facts_cancel(known: Knowledge, typed: Factor, reasons: List<Factor>) {
  require follows(typed, reasons, known.facts), reasons.size <= Size.max_items()
  require every unit: Unit { power_through(table_pivots, [typed], unit) == 0 }
  claim does_follow(typed, [])

  table_is_staircase()
  lines_are_pivots()
  prove every reason in reasons {
    is_from(reason, known.fact_pivots) or is_from(reason, table_pivots)
  } by {
    sources_are_pivots(known, reason)
  }

  is_linear(table_pivots, reasons, [typed], 0, reasons)
  cancels_out(table_pivots, known.fact_pivots, known.fact_pivots.size, reasons)
  lines = without_all(reasons, known.fact_pivots[..known.fact_pivots.size])
  factor.same_value_carries([typed], reasons, lines)
  prove follows(typed, lines, [])
}
