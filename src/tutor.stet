// A sitting with the tutor: the current question, the credit so far and the tutor's last remark.
// This module knows nothing about the screen.
import ./advice
import ./chain { Chain, all_but_last, factors_in }
import ./comparison
import ./effect
import ./factor { Factor }
import ./knowledge
import ./mistake
import ./parse
import ./powers { Powers }
import ./question { Deck, Question }

pub type Tone = neutral | good | warning | refusal
pub data Remark { tone: Tone, text: Text }

pub type Stage = working | solved | given_up

pub type Grade = solved(Solution) | given_up | not_finished
pub data Solution { factors: Size, had_hints: Bool }

// A deck never runs out. A sheet's problems are asked once each, in order.
type Source = deck(Deck) | sheet(List<Question>)

pub type Tutor {
  source: Source,
  pub readonly work: Chain,
  pub readonly stage: Stage = :working,
  pub readonly question_number: Size = 1,
  pub readonly credit: Size = 0,
  pub readonly remark: Remark,
  had_hints: Bool = false,
  earlier: List<Grade> = [],
}
  // Credit is never taken away, and no question earns it twice.
  claim every method {
    @credit == old @credit + if @stage == :solved and old @stage != :solved { 1 } else { 0 }
  }
  claim every method {
    if old @stage != :working and @question_number == old @question_number { @stage == old @stage }
  }

  // A question's facts never change, and nor does its chain once it's solved or given up.
  claim every method {
    if @question_number == old @question_number {
      identical(@work.question, old @work.question)
        and (old @stage == :working or factors_in(@work) == factors_in(old @work))
    }
  }

  // The results to hand in have one grade for each question so far, and agree with the credit.
  claim @earlier.size == @question_number - 1
  claim @credit == solved_in(@earlier) + if @stage == :solved { 1 } else { 0 }

  // On a sheet, the facts and the units that count are those of the problem that's being asked.
  claim if @source is :sheet(questions) {
    @question_number <= questions.size
      and identical(@work.question, questions[@question_number - 1])
  }

  // A question is never called solved while its units are wrong.
  claim if @stage == :solved { chain.has_target_units(@work) }

spec fn solved_in(grades: [Grade]) -> Int { grades.count(grade => grade is :solved(_)) }

const welcome = Remark {
  tone: :neutral,
  text: "Type a fraction that cancels a unit, such as 1 m / 100 cm or (1 ft / 12 in)^2, and press Enter.",
}

pub fn Tutor.new(seed: Int) -> Tutor {
  var deck = Deck.new(seed)
  work = Chain.new(deck.deal())
  Tutor { source: :deck(deck), work, remark: welcome }
}

pub fn Tutor.on_sheet(take questions: List<Question>) -> Tutor {
  require not questions.is_empty()

  work = Chain.new(questions[0])
  Tutor { source: :sheet(questions), work, remark: welcome }
}

// Returns none if there's no sheet.
pub fn Tutor.sheet_size(self) -> Size? {
  if @source is :sheet(questions) { questions.size } else { none }
}

pub fn Tutor.has_next(self) -> Bool { @sheet_size() != @question_number }

// How each question has gone, up to and including this one.
pub fn Tutor.grades(self) -> List<Grade> {
  claim result.size == @question_number and solved_in(result) == @credit

  grade: Grade = match @stage {
    :working => :not_finished
    :solved => :solved(Solution { factors: @work.steps.size, had_hints: @had_hints })
    :given_up => :given_up
  }

  @earlier + [grade]
}

// Returns true if the line was added to the chain.
pub fn Tutor.submit(edit self, line: Str) -> Bool {
  // What's checked and added is the factor that the line reads as, and nothing else ever is.
  claim if parse.factor(line, old @work.question.vocabulary) returns typed {
    result == should_accept(old self, typed)
      and (not result or factors_in(@work) == factors_in(old @work) + [typed])
  }

  claim if result {
    parse.factor(line, old @work.question.vocabulary) returns _
  } else {
    factors_in(@work) == factors_in(old @work)
  }

  claim if result {
    has_judged_last(self)
  } else {
    @remark.tone == :refusal or old @stage != :working
  }

  claim @credit == old @credit + if result and chain.has_target_units(@work) { 1 } else { 0 }

  typed = parse.factor(line, @work.question.vocabulary) catch typo {
    @remark = Remark { tone: :refusal, text: typo.message(@work.question.vocabulary) }
    return false
  }

  @offer(typed)
}

fn Tutor.offer(edit self, typed: Factor) -> Bool {
  claim result == should_accept(old self, typed)
  claim factors_in(@work) == factors_in(old @work) + if result { [typed] } else { [] }
  claim if result { has_judged_last(self) }

  // Any chain that reaches the units earns credit, whatever way it went.
  claim @credit == old @credit + if result and @work.is_finished() { 1 } else { 0 }

  if @stage != :working { return false }
  if not @work.add(typed) {
    @remark = Remark { tone: :refusal, text: mistake.explain(typed, @work.question) }
    return false
  }

  if @work.is_finished() {
    (@stage, @credit) = (:solved, @credit + 1)
    @remark = Remark { tone: :good, text: comparison.compare(@work) }
    return true
  }

  @remark = remark_on_last(@work)
  true
}

spec fn should_accept(tutor: Tutor, typed: Factor) -> Bool {
  tutor.stage == :working and knowledge.does_follow(typed, tutor.work.question.known.facts)
}

// The factor is read from the chain, so the one that's judged is the one that's shown.
fn remark_on_last(work: Chain) -> Remark {
  require not work.steps.is_empty()
  claim if knowledge.does_follow(work.last_factor(), []) {
    agrees_with_cancelling(result, work.last_factor(), work.units_before_last())
  }

  (last, before) = (work.last_factor(), work.units_before_last())
  verdict = advice.assess(last, before, work.question)
  tone: Tone = if verdict == :on_track { :good } else { :warning }
  Remark { tone, text: advice.explain(verdict, last, before, work.question.vocabulary) }
}

// The rules for a remark on a conversion, in the words and the color that the student gets.
spec fn agrees_with_cancelling(remark: Remark, typed: Factor, before: Powers) -> Bool {
  is_upside_down = advice.says_upside_down(remark.text)
  (cancels, flipped_cancels) =
    (effect.cancels_any(typed, before), effect.cancels_any(typed.flipped(), before))
  if flipped_cancels and not cancels { return is_upside_down and remark.tone == :warning }

  if effect.removes_any(typed, before) and not effect.removes_any(typed.flipped(), before) {
    return not is_upside_down and (remark.tone == :good or effect.brings_in_any(typed, before))
  }

  cancels == flipped_cancels or not is_upside_down
}

// A finished chain solves its question. Any other gets the remark on the factor at its end.
spec fn has_judged_last(tutor: Tutor) -> Bool {
  if chain.has_target_units(tutor.work) { return tutor.stage == :solved }
  not tutor.work.steps.is_empty() and tutor.remark == remark_on_last(tutor.work)
}

// Removes the last factor and returns it, so that it can be edited.
pub fn Tutor.take_back(edit self) -> Factor? {
  claim result == last_to_change(old self)
  claim factors_in(@work)
    == if result is none { factors_in(old @work) } else { all_but_last(factors_in(old @work)) }
  claim @stage == old @stage
  claim if result is some(last) { should_accept(self, last) }

  if @stage != :working { return none }
  last = try @work.take_back()
  @remark = Remark { tone: :neutral, text: "Taken back. Edit it, or press Esc to drop it." }
  last
}

pub fn Tutor.flip_last(edit self) {
  claim factors_in(@work) == match last_to_change(old self) {
    some(last) => all_but_last(factors_in(old @work))
      + [Factor { top: last.bottom, bottom: last.top, power: last.power }]
    none => factors_in(old @work)
  }

  claim last_to_change(old self) is none or has_judged_last(self)

  last = @take_back() else return
  proof knowledge.flipped_follows(last, last.flipped(), @work.question.known.facts)
  @put_back(last.flipped())
}

// Squares the last factor, then cubes it, and then leaves it plain again.
pub fn Tutor.raise_last(edit self) {
  claim if last_to_change(old self) is some(last) and should_accept(old self, raised(last)) {
    factors_in(@work) == all_but_last(factors_in(old @work)) + [raised(last)]
      and has_judged_last(self)
  } else {
    factors_in(@work) == factors_in(old @work)
  }

  last = @take_back() else return
  power = if last.power < 3 { last.power + 1 } else { 1 }
  if @offer(last.with_power(power)) { return }

  // A square can follow where its root doesn't, if a fact is an area.
  @put_back(last)
  @remark = Remark { tone: :refusal, text: "That factor wouldn't follow with the power {power}." }
}

spec fn raised(last: Factor) -> Factor {
  Factor {
    ..last,
    power: match last.power {
      1 => 2
      2 => 3
      else => 1
    },
  }
}

fn Tutor.put_back(edit self, changed: Factor) {
  proved require should_accept(self, changed)
  claim factors_in(@work) == factors_in(old @work) + [changed] and has_judged_last(self)

  _ = @offer(changed)
}

// The factor that can be taken back, flipped or raised. The starting amount never can.
spec fn last_to_change(tutor: Tutor) -> Factor? {
  if tutor.stage == :working { factors_in(tutor.work).last() } else { none }
}

// A hint gives the units of a good next factor, and asking again gives its numbers too.
pub fn Tutor.hint(edit self) {
  claim identical(self, Tutor { ..old self, remark: @remark, had_hints: @had_hints })
  claim @had_hints == (old @had_hints or @stage == :working)

  if @stage != :working { return }
  @had_hints = true
  needed = @work.good_next_factor()

  // A power that's too high to type is given over several hints.
  next = needed.with_power(min(needed.power, parse.max_power))
  source = if knowledge.is_among(next, @work.question.known.facts) {
    "one of the facts"
  } else {
    "the table"
  }

  vocabulary = @work.question.vocabulary
  nudge = Remark {
    tone: :neutral,
    text: "Use {source} to make a factor in {next.units().text(vocabulary)}. Press ? again for its numbers.",
  }

  @remark = if @remark != nudge {
    nudge
  } else {
    Remark { tone: :neutral, text: "Try {next.text(vocabulary)}" }
  }
}

pub fn Tutor.give_up(edit self) {
  claim @credit == old @credit and factors_in(@work) == factors_in(old @work)

  if @stage != :working { return }
  @stage = :given_up
  @remark = Remark {
    tone: :neutral,
    text: "No credit for this one. Follow how the short chain cancels, and try the next.",
  }
}

pub fn Tutor.next_question(edit self) {
  require @has_next()

  // Neither the chain nor the hints carry over.
  claim @question_number == old @question_number + 1 and @work.steps.is_empty() and not @had_hints

  @earlier = @grades()
  asked = match edit @source {
    :deck(deck) => deck.deal()
    :sheet(questions) => questions[@question_number]
  }

  @work = Chain.new(asked)
  (@stage, @had_hints) = (:working, false)
  @question_number += 1
  @remark = Remark { tone: :neutral, text: "Which unit has to go first?" }
}
