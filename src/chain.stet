// A student's chain of factors for one question. Its fields can change only here.
part proofs/chain

import ./effect
import ./factor { Factor }
import ./fraction { Fraction }
import ./knowledge
import ./parse
import ./powers { Powers }
import ./question { Question }
import ./units { Unit }

// `reasons` are the facts and lines of the table that the factor follows from.
pub data Step { factor: Factor, reasons: List<Factor> }

pub type Chain { pub readonly question: Question, pub readonly steps: List<Step> = [] }
  // Every factor in a chain follows from the unit table or its question's facts.
  claim every step in @steps {
    knowledge.follows(step.factor, step.reasons, @question.known.facts)
  }

pub fn Chain.new(take question: Question) -> Chain { Chain { question } }

// The factors that the student has put in the chain, in order.
pub spec fn factors_in(work: Chain) -> [Factor] { work.steps.map(step => step.factor) }

// Returns false if the factor doesn't follow.
pub fn Chain.add(edit self, typed: Factor) -> Bool {
  claim result == knowledge.does_follow(typed, @question.known.facts)
  claim identical(@question, old @question)
  claim factors_in(self) == factors_in(old self) + if result { [typed] } else { [] }

  reasons = @question.known.justify(typed) else return false
  @steps.push(Step { factor: typed, reasons })
  true
}

pub fn Chain.take_back(edit self) -> Factor? {
  claim result == factors_in(old self).last()
  claim identical(@question, old @question)
  claim factors_in(self) == all_but_last(factors_in(old self))

  @steps.pop()?.factor
}

pub spec fn all_but_last(factors: [Factor]) -> [Factor] { factors[..max(factors.size - 1, 0)] }

// The starting amount, and then each factor.
pub fn Chain.links(self) -> List<Factor> {
  claim result.size == @steps.size + 1 and result[0] == @question.start
  claim every at, step in @steps { result[at + 1] == step.factor }

  [@question.start] + @steps.map(step => step.factor)
}

pub fn Chain.value(self) -> Fraction {
  claim result.top.value() == factor.numerator_of(@links())
  claim result.bottom.value() == factor.denominator_of(@links())

  factor.value_of(@links())
}

pub fn Chain.units(self) -> Powers {
  claim every unit: Unit { result.of(unit) == power_in_chain(self, unit) }

  factor.units_of(@links())
}

pub fn Chain.last_factor(self) -> Factor {
  require not @steps.is_empty()
  claim result == factors_in(self).last()

  @steps[@steps.size - 1].factor
}

// The units that the chain had before its last factor was added.
pub fn Chain.units_before_last(self) -> Powers {
  require not @steps.is_empty()
  claim every unit: Unit {
    result.of(unit) + factor.power_in(@last_factor(), unit) == power_in_chain(self, unit)
  }

  @units().over(@last_factor().units())
}

// The units of a factor that would finish the chain.
pub fn Chain.still_needed(self) -> Powers {
  claim every unit: Unit {
    power_in_chain(self, unit) + result.of(unit) == @question.target.of(unit)
  }

  @question.target.over(@units())
}

pub fn Chain.is_finished(self) -> Bool {
  claim result == has_target_units(self)

  @still_needed().is_empty()
}

pub spec fn has_target_units(work: Chain) -> Bool {
  every unit: Unit { power_in_chain(work, unit) == work.question.target.of(unit) }
}

spec fn power_in_chain(work: Chain, unit: Unit) -> Int {
  factor.power_in(work.question.start, unit)
    + work.steps.sum(step => factor.power_in(step.factor, unit))
}

// Returns facts and lines of the table that would finish the chain, in an order where units cancel
// as early as they can. Each is needed, so no chain that uses them just as they're given is
// shorter.
pub fn Chain.way_to_finish(self) -> List<Factor> {
  var waiting = @question.known.route(@still_needed()) else panic("every question has a route")
  var ordered = List<Factor>(), units = @units()
  while waiting.find_max_by(next => urgency(next, units, @question.known.facts)) is some(at) {
    next = waiting.remove(at)
    units = units.times(next.units())
    ordered.push(next)
  }

  ordered
}

// The factor for a hint to give. A power may be too high to type.
pub fn Chain.good_next_factor(self) -> Factor {
  way = @way_to_finish()
  next = way.first() else panic("an unfinished chain needs a factor")

  // Units such as m²·s²/(cm·min) can leave only conversions that would each be called upside down.
  // Together they finish the chain, and that draws no warning.
  if way.size == 1 or not looks_upside_down(next, @units(), @question.known.facts) { return next }
  (whole, vocabulary) = (factor.as_one(way), @question.vocabulary)
  _ = parse.factor(whole.text(vocabulary), vocabulary) catch _ { return next }
  whole
}

// `next` is a fact or a line of the table. A fact on the way to finish is never upside down.
fn looks_upside_down(next: Factor, units: Powers, facts: [Factor]) -> Bool {
  not knowledge.is_among(next, facts) and effect.only_piles_up(next, units)
}

// A fact comes as soon as it fits, and then whatever leaves the fewest units loose. A conversion
// that looks upside down comes last, when it may have something to cancel.
fn urgency(next: Factor, units: Powers, facts: [Factor]) -> (Int, Int) {
  cancels = effect.cancels(next, units)
  has_one_side = next.top.terms.is_empty() or next.bottom.terms.is_empty()
  rank = if cancels and knowledge.is_among(next, facts) {
    3
  } else if has_one_side {
    2
  } else if cancels {
    1
  } else if looks_upside_down(next, units, facts) {
    -1
  } else {
    0
  }

  left = units.times(next.units())
  (rank, -Unit.all.sum(unit => left.of(unit).abs()))
}

// The tutor's own solution, which goes through the same checks as a student's.
pub fn short_chain(asked: Question) -> Chain {
  claim result.is_finished() and identical(result.question, asked)

  var short = Chain.new(asked)
  for next in short.way_to_finish() {
    if not short.add(next) { panic("a fact or a line of the table follows from itself") }
  }

  if not short.is_finished() { panic("a route has the units that were asked for") }
  short
}

// The exact answer of a finished chain.
pub fn Chain.answer(self) -> Fraction {
  require @is_finished()

  // Every finished chain for the question has this answer.
  claim every other: Chain {
    if identical(other.question, @question) and has_target_units(other) {
      is_product_of(result, [@question.start] + factors_in(other))
    }
  } by {
    finished_chains_agree(self, other)
  }

  @value()
}

spec fn is_product_of(value: Fraction, factors: [Factor]) -> Bool {
  value.top.value() * factor.denominator_of(factors)
    == factor.numerator_of(factors) * value.bottom.value()
}
