// What the tutor says about a factor that's true. It's in the chain, but it may not be helping.
import ./effect { brings_in_any, cancels_any, removes_any }
import ./factor { Factor }
import ./knowledge
import ./powers { Powers, Term }
import ./question { Question }
import ./units { Vocabulary }

pub type Advice =
  | upside_down
  | unsquared(Term)  // This holds the length that it cancels only in part.
  | unneeded_fact
  | mixed_facts  // One of its facts is upside down and another isn't, so a flip wouldn't help.
  | detour
  | on_track

// `before` is the chain's units before `typed` was added.
pub fn assess(typed: Factor, before: Powers, asked: Question) -> Advice {
  // When only one way up of a conversion cancels anything, the other is upside down, and never it.
  claim if knowledge.does_follow(typed, [])
      and cancels_any(typed, before) != cancels_any(typed.flipped(), before) {
    (result == :upside_down) == cancels_any(typed.flipped(), before)
  }

  // Nor is the only way up that gets rid of a unit, which draws no warning if it brings in none.
  claim if knowledge.does_follow(typed, [])
      and removes_any(typed, before)
      and not removes_any(typed.flipped(), before) {
    result != :upside_down and (result == :on_track or brings_in_any(typed, before))
  }

  // A fact has one right way up, whatever it cancels. A conversion can help either way up, so what
  // it cancels counts for more than where it leads.
  is_conversion = knowledge.is_conversion(typed)
  if is_conversion and effect.only_piles_up(typed, before) { return :upside_down }
  if is_conversion and only_simplifies(typed, before) { return :on_track }
  if misuse_of_facts(typed.units(), before, asked) is some(misuse) { return misuse }

  course = course_of(typed, before, asked)
  if course == :away and not (is_conversion and is_right_way_up(typed, before)) {
    return :upside_down
  }

  if unsquared_length(typed, course, before, asked) is some(term) { return :unsquared(term) }
  if course == :direct { :on_track } else { :detour }
}

// It's the only way up that cancels anything, or the only one that gets rid of a unit.
fn is_right_way_up(conversion: Factor, before: Powers) -> Bool {
  effect.only_piles_up(conversion.flipped(), before) or removes_only_this_way(conversion, before)
}

fn only_simplifies(conversion: Factor, before: Powers) -> Bool {
  removes_only_this_way(conversion, before) and not effect.brings_in_unit(conversion, before)
}

fn removes_only_this_way(conversion: Factor, before: Powers) -> Bool {
  effect.removes_unit(conversion, before) and not effect.removes_unit(conversion.flipped(), before)
}

// Where a factor leads.
type Course =
  | direct      // It leaves no more to do than there was.
  | away        // It leaves more, and flipped it would leave less or be the only way up to cancel.
  | roundabout  // It leaves more, but there's no such reason to flip it.

fn course_of(typed: Factor, before: Powers, asked: Question) -> Course {
  (added, was) = (typed.units(), distance(before, asked))
  if distance(before.times(added), asked) <= was { return :direct }
  if distance(before.over(added), asked) < was or effect.only_piles_up(typed, before) {
    return :away
  }

  :roundabout
}

// Returns an area or a volume that the factor cancels only in part, and should be raised for.
fn unsquared_length(typed: Factor, course: Course, before: Powers, asked: Question) -> Term? {
  once = typed.with_power(1).units()
  if asked.known.route(once) is none { return none }  // The root of an area may not follow.

  // Raising a factor that leads away only leads further, but it's still how to cancel the rest of
  // a length, unless that would bring back a unit that's gone.
  is_half_done = course == :away and not effect.removes_unit(typed, before)
  after = before.times(typed.units())
  for term in before.above() + before.below() {
    if typed.power < term.power <= 3
        and once.of(term.unit) == -before.of(term.unit).sign()
        and knowledge.is_length(term.unit)
        and (is_half_done
          or distance(before.times(once, term.power), asked) < distance(after, asked)) {
      return term
    }
  }

  none
}

// Each fact is judged by itself, since using one well doesn't make up for misusing another.
fn misuse_of_facts(added: Powers, before: Powers, asked: Question) -> Advice? {
  claim result is none | some(:unneeded_fact) | some(:mixed_facts)

  used = asked.known.route(added) else panic("a true factor has a route")
  missing = route_to_answer(before, asked)
  var helps = false, hinders = false
  for fact in asked.known.facts {
    (has, needs) = (power_of(fact, used), power_of(fact, missing))
    if has.abs() > needs.abs() { return :unneeded_fact }
    if has * needs > 0 { helps = true }
    if has * needs < 0 { hinders = true }
  }

  if helps and hinders { :mixed_facts } else { none }
}

// This is negative if the route has the fact upside down.
fn power_of(fact: Factor, route: [Factor]) -> Int {
  for reason in route {
    if reason.top == fact.top and reason.bottom == fact.bottom { return reason.power }
    if reason.top == fact.bottom and reason.bottom == fact.top { return -reason.power }
  }

  0
}

// How many facts, and then how many lines of the table, it would take to finish from these units.
// The facts count first, since no saving in conversions makes up for a misused fact.
fn distance(units: Powers, asked: Question) -> (Int, Int) {
  route = route_to_answer(units, asked)
  facts =
    route.filter(reason => knowledge.is_among(reason, asked.known.facts)).sum(fact => fact.power)
  (facts, route.sum(reason => reason.power) - facts)
}

fn route_to_answer(units: Powers, asked: Question) -> List<Factor> {
  asked.known.route(asked.target.over(units)) else panic("a valid chain can be finished")
}

pub fn explain(advice: Advice, typed: Factor, before: Powers, vocabulary: Vocabulary) -> Text {
  claim says_upside_down(result) == (advice == :upside_down)

  match advice {
    :upside_down => match effect.piled_up(typed, before) {
      some(term) => "True, but upside down: {vocabulary.name(term.unit)} piles up to {term.text(vocabulary)} instead of cancelling. Press ↓ to flip it."
      none => "True, but upside down: it leads away from the answer's units. Press ↓ to flip it."
    }
    :unsquared(term) => "True, but it cancels only part of {term.text(vocabulary)}. The whole factor has to be {powers.raised_word(term.power)}: press ^ to raise it."
    :unneeded_fact => "True, but it uses a fact that the answer doesn't need, or doesn't need again. Press ↑ to take it back."
    :mixed_facts => "True, but one of the facts in it is the wrong way up. Press ↑ to take it back."
    :detour => "True, though it's a longer way round. Carry on, or press ↑ to take it back."
    :on_track => {
      cancelled = effect.cancelled_units(typed, before)
      names = cancelled.map(unit => vocabulary.name(unit, is_plural: true)).join(" and ")
      if cancelled.is_empty() {
        "True. Nothing cancels yet."
      } else {
        "True, and it cancels {names}."
      }
    }
  }
}

pub spec fn says_upside_down(text: Str) -> Bool { appears_at(text, "True, but upside down", 0) }
