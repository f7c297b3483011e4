// Works out why a factor is false, and explains it. Nothing here decides what's accepted.
part proofs/mistake

import ./equality
import ./factor { Factor, Side }
import ./fraction { Fraction }
import ./knowledge { is_length }
import ./numeral
import ./parse
import ./powers { Power, Powers, Term }
import ./question { Fact, Question }
import ./units { Unit }

pub type Mistake =
  | repeats_start
  | miscopied(Miscopy)
  | swapped_numbers(Factor)  // As in 100 m / 1 cm. This holds the factor that was meant.
  | uneven_powers            // As in 1 m² / 100 cm.
  | unsquared(Power)         // As in 1 m² / 100 cm². This holds the power of the length.
  | rounded
  | wrong_number
  | unrelated

// The factor would be this fact if it had `given` in place of `written`.
pub data Miscopy { fact: Fact, written: Term, given: Term }

const one_percent_more = parse.known_factor("1.01").value()

pub fn diagnose(refused: Factor, asked: Question) -> Mistake {
  // Changing the one power that the tutor points at gives a factor that it accepts.
  claim if result is :miscopied(Miscopy { fact, written, given }) {
    asked.facts.has(fact)
      and fact.factor.terms().has(given)
      and refused.terms().has(written)
      and written.unit == given.unit
      and written.power != given.power
      and knowledge.does_follow(changed_as_told(refused, written, given), asked.known.facts)
  }

  typed = refused.with_power(1)
  if typed == asked.start or typed == asked.start.flipped() { return :repeats_start }
  if find_miscopy(refused, asked) is some(miscopy) { return :miscopied(miscopy) }
  if has_uneven_powers(typed) { return :uneven_powers }

  route = asked.known.route(typed.units()) else return :unrelated
  swapped = Factor {
    top: Side { ..typed.top, number: typed.bottom.number },
    bottom: Side { ..typed.bottom, number: typed.top.number },
  }

  if asked.known.justify(swapped) is not none { return :swapped_numbers(swapped) }

  facts = route.filter(reason => knowledge.is_among(reason, asked.known.facts))
  if unraised_power(typed, facts, asked) is some(power) { return :unsquared(power) }

  // Units that fit only if a fact is squared or cubed, as 1 g / 1 m may, fit by coincidence.
  if facts.any(fact => fact.power > 1) { return :unrelated }
  if is_close(typed.value(), factor.value_of(route)) { :rounded } else { :wrong_number }
}

spec fn changed_as_told(refused: Factor, written: Term, given: Term) -> Factor {
  changed = Term { ..written, power: given.power }
  Factor {
    top: Side {
      ..refused.top,
      terms: refused.top.terms.map(term => if term == written { changed } else { term }),
    },
    bottom: Side {
      ..refused.bottom,
      terms: refused.bottom.terms.map(term => if term == written { changed } else { term }),
    },
    power: refused.power,
  }
}

// A unit on the wrong side of the bar doesn't count, since no power that the tutor writes would
// mend it.
fn find_miscopy(refused: Factor, asked: Question) -> Miscopy? {
  for fact in asked.facts {
    for given in fact.factor.terms() {
      for written in refused.terms() {
        if written.unit == given.unit
            and written.power != given.power
            and is_copy_of(with_term_replaced(refused, written, given), fact.factor) {
          proof copy_follows(
            with_term_replaced(refused, written, given),
            fact.factor,
            asked.known.facts,
          )
          return Miscopy { fact, written, given }
        }
      }
    }
  }

  none
}

fn with_term_replaced(typed: Factor, written: Term, given: Term) -> Factor {
  var result = typed
  for edit term in result.top.terms {
    if term == written { term = given }
  }

  for edit term in result.bottom.terms {
    if term == written { term = given }
  }

  result
}

// A copy can be either way up, and have any power on the whole of it.
fn is_copy_of(typed: Factor, fact: Factor) -> Bool {
  (is_same_amount(typed.top, fact.top) and is_same_amount(typed.bottom, fact.bottom))
    or (is_same_amount(typed.top, fact.bottom) and is_same_amount(typed.bottom, fact.top))
}

fn is_same_amount(one: Side, other: Side) -> Bool {
  claim if result {
    factor.is_same_numeral(one.number, other.number) and every unit: Unit {
      powers.total_power(one.terms, unit) == powers.total_power(other.terms, unit)
    }
  }

  Powers.from_terms(one.terms) == Powers.from_terms(other.terms)
    and one.number.value().compare(other.number.value()) == 0
}

fn has_uneven_powers(typed: Factor) -> Bool {
  ([above], [below]) = (typed.top.terms[..], typed.bottom.terms[..]) else return false
  is_length(above.unit) and is_length(below.unit) and above.power != below.power
}

// If the number would be right for lengths to a lower power, returns the power that they have.
// `facts` are those that the factor draws on.
fn unraised_power(typed: Factor, facts: [Factor], asked: Question) -> Power? {
  lengths = typed.terms().filter(term => is_length(term.unit))
  highest = try lengths.map(term => term.power).max()
  for lower in 1..highest {
    rest = [lowered(typed, lower)] + facts.map(fact => lowered(fact, lower).flipped())
    units = factor.units_of(rest)

    // What's left has to be a conversion. A fact such as a thickness could fill in for any length.
    if not knowledge.in_base_units(units).is_empty() { continue }
    route = asked.known.route(units) else panic("a conversion has a route")
    if equality.has_same_value(rest, route) { return highest }
  }

  none
}

fn lowered(typed: Factor, power: Power) -> Factor {
  var result = typed
  for edit term in result.top.terms { lower(edit term, power) }
  for edit term in result.bottom.terms { lower(edit term, power) }
  result
}

fn lower(edit term: Term, power: Power) {
  if is_length(term.unit) { term.power = min(term.power, power) }
}

fn is_close(a: Fraction, b: Fraction) -> Bool {
  a.compare(b.times(one_percent_more)) <= 0 and b.compare(a.times(one_percent_more)) <= 0
}

pub fn explain(refused: Factor, asked: Question) -> Text {
  (typed, vocabulary) = (refused.with_power(1), asked.vocabulary)
  match diagnose(refused, asked) {
    :repeats_start =>
      "The chain already starts with {asked.start.text(vocabulary)}. What would cancel its units?"
    :miscopied(Miscopy { fact, written, given }) => "Check the power: {quoted(fact)} has {given.text(vocabulary)}, not {written.text(vocabulary)}."
    :swapped_numbers(meant) =>
      "Upside down: each number is with the other's unit. Did you mean {meant.text(vocabulary)}?"
    :uneven_powers =>
      "The two lengths have different powers. Raise the whole factor, as in (1 m / 100 cm)^2."
    :unsquared(power) => {
      raised = powers.raised_word(power)
      "The length is {raised}, so its conversion has to be {raised} too. {correction(typed, asked)}"
    }
    :rounded => "Close, but factors have to be exact. {correction(typed, asked)}"
    :wrong_number => "Those units go together, but not with that number. {correction(typed, asked)}"
    :unrelated if typed.bottom.terms.is_empty() or typed.top.terms.is_empty() => "{typed.text(vocabulary)} isn't one of the facts. A factor has the same amount above and below."
    :unrelated => "Neither the table nor the facts say that {typed.top.text(vocabulary)} goes with {typed.bottom.text(vocabulary)}."
  }
}

// Gives the true conversion, or names the facts to look at, which doesn't give the answer away.
fn correction(typed: Factor, asked: Question) -> Text {
  route = asked.known.route(typed.units()) else panic("a factor with no route is unrelated")
  facts = asked.facts.filter(fact => knowledge.is_among(fact.factor, route))
  if not facts.is_empty() {
    return "Look again at {facts.map(fact => quoted(fact)).join(" and ")}."
  }

  if typed.top.terms.is_empty() or typed.bottom.terms.is_empty() {
    return "The top has to equal the bottom."
  }

  // One of the bottom's unit is `value` of the top's. The equation is turned to be easy to read.
  value = factor.value_of(route)
  inverse = Fraction.one().over(value)
  is_turned = numeral.exact_decimal(inverse) is not none
    and (inverse.compare(value) > 0 or numeral.exact_decimal(value) is none)
  (one, amount, many) = if is_turned {
    (typed.top, inverse, typed.bottom)
  } else {
    (typed.bottom, value, typed.top)
  }

  units = powers.terms_text(many.terms, asked.vocabulary, is_plural: true)
  "1 {powers.terms_text(one.terms, asked.vocabulary)} = {numeral.exact_text(amount)} {units}."
}

fn quoted(fact: Fact) -> Text { "\"{fact.label}\"" }
