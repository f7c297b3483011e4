import random
import ./answer { Answer }
import ./factor
import ./helpers { follow_hint, tutor_for }
import ./powers
import ./question { Topic }
import ./samples
import ./units { Unit, no_own_units }

fn on_gold_leaf() -> Tutor { Tutor { ..Tutor.new(1), work: samples.gold_chain([]) } }

// 4 L per 100 km is an area, and the square of 0.2 mm. That length doesn't follow, nor does its
// cube.
fn on_square_fact() -> Tutor {
  asked = question.Question(:road_trip, "", "120 km", "L", [("Fuel used", "4.0 L / 100 km")])
  Tutor { ..Tutor.new(1), work: Chain.new(asked) }
}

fn on_topic(topic: Topic, edit rng: random.Rng) -> Tutor {
  Tutor { ..Tutor.new(1), work: Chain.new(question.generate(topic, edit rng)) }
}

// A fact, a line of the table or two lines as one fraction, either way up and to a small power.
// Returns true too if it was made from the table alone.
fn any_true_factor(work: Chain, edit rng: random.Rng) -> (Factor, Bool) {
  power = rng.choice([1, 1, 1, 2, 3]) else panic("there are choices")
  if rng.below(4) == 0 {
    return (either_way_up(work.question.known.facts, edit rng), false)
  }

  var lines: List<Factor> = [related_line(work.units(), edit rng)]
  if rng.below(3) == 0 { lines.push(related_line(lines[0].units(), edit rng)) }
  (samples.as_one_factor(lines, "1").with_power(power), true)
}

// Picks a line of the table that has one of these units, if there is one.
fn related_line(units: Powers, edit rng: random.Rng) -> Factor {
  related = knowledge.table_lines.filter(line => {
    (line.top.terms + line.bottom.terms).any(term => units.of(term.unit) != 0)
  })

  either_way_up(if related.is_empty() { knowledge.table_lines } else { related }, edit rng)
}

fn either_way_up(sources: [Factor], edit rng: random.Rng) -> Factor {
  sources[rng.below(sources.size)].with_power(if rng.below(2) == 0 { 1 } else { -1 })
}

type SignedPower = Int where -4 <= it <= 4

// Credit.

test "a long chain earns the same credit as a short one" {
  var tutor = on_gold_leaf()
  for _ in 0..each(0, 20) {
    expect tutor.submit("1000 g / kg") and tutor.submit("kg / 1000 g")
  }

  expect tutor.credit == 0 and tutor.submit("1 m^2 / 1.93 g")
  expect tutor.credit == 1 and tutor.stage == :solved
}

test "the right units with a wrong number earn nothing" {
  var tutor = on_gold_leaf()
  expect not tutor.submit(each("1 m^2 / 2 g", "1 m^2 //"))
  expect tutor.credit == 0 and tutor.work.steps.is_empty() and tutor.remark.tone == :refusal
}

test "a finished chain can't be changed or finished again" {
  var tutor = on_gold_leaf()
  expect tutor.submit("1 m^2 / 1.93 g")
  expect tutor.take_back() is none and not tutor.submit("2 / 2")
  expect tutor.credit == 1 and tutor.work.steps.size == 1
}

test "typing the short chain solves every question" (seed: Int) {
  var tutor = Tutor.new(seed)
  for number in 1..=Topic.all.size {
    for next in tutor.work.way_to_finish() { expect tutor.submit(next.text(no_own_units)) }
    expect tutor.credit == number and tutor.question_number == number
    tutor.next_question()
  }
}

test "a price can come after a times sign" {
  var tutor = Tutor.new(22)
  for _ in 0..2 { tutor.next_question() }
  expect tutor.submit("6.4 x $1.89 / 100 km") and tutor.stage == :solved
  expect Answer.of(tutor.work).exact_words() == "exactly 59.2704 dollars"

  for _ in 0..3 { tutor.next_question() }
  expect tutor.submit("2 x $6 / 1000 sheets")
  expect tutor.work.last_factor().text(no_own_units) == "12 dollars / 1,000 sheets"
  expect tutor.remark.tone == :warning and tutor.remark.text.contains("doesn't need")
}

// Raising the last factor.

test "raising a factor three times leaves it as it was" {
  var tutor = on_gold_leaf()
  expect tutor.submit("m / 100 cm")
  for power in [2, 3, 1] {
    tutor.raise_last()
    expect tutor.work.steps.map(step => step.factor.power) == [power]
  }
}

test "a squared factor stays as it is if its cube doesn't follow" {
  var tutor = on_square_fact()
  expect tutor.submit("(1 / 0.2 mm)^2")

  tutor.raise_last()
  expect tutor.work.steps.map(step => step.factor.text(no_own_units)) == ["(1 / 0.2 mm)²"]
  expect tutor.remark.tone == :refusal
}

test "a squared factor isn't told to be cubed if its cube doesn't follow" {
  var tutor = on_square_fact()
  expect tutor.submit("1 L / 1e6 mm^3") and tutor.submit("(0.2 mm)^2")
  expect tutor.remark == Remark { tone: :good, text: "True, and it cancels mm." }
}

test "a factor whose root doesn't follow can be entered, changed and finished from" (
  lengths: SignedPower,
  squares: SignedPower,
) {
  var tutor = on_square_fact()
  (length, root) = each(("1000 mm / m", "0.2 mm"), ("1000 m / km", "0.0002 m"))
  if lengths != 0 {
    expect tutor.offer(parse.known_factor(length).with_power(lengths))
  }

  if squares != 0 {
    expect tutor.offer(parse.known_factor(root).with_power(2 * squares))
  }

  for _ in 0..3 {
    tutor.raise_last()
    tutor.flip_last()
  }

  while tutor.stage == :working { expect follow_hint(edit tutor) }
}

// Hints.

test "following the hints finishes a chain that went astray" {
  var tutor = on_gold_leaf()
  for typed in ["19.3 g / cm^3", "(12 in / ft)^2", "24 h / day"] { expect tutor.submit(typed) }
  for _ in 0..tutor.work.way_to_finish().size { expect follow_hint(edit tutor) }

  expect tutor.stage == :solved and tutor.credit == 1
}

test "a hint can be typed, even where the chain needs a higher power than a factor may have" {
  var tutor = on_gold_leaf()
  for typed in ["cm^3 / 19.3 g", "1 / 1e-7 m", "(100 cm / m)^9"] { expect tutor.submit(typed) }
  expect follow_hint(edit tutor)
  expect follow_hint(edit tutor) and tutor.stage == :solved
}

test "a hint draws no warning where a conversion that's needed would only pile up" {
  rest =
    each("Start: 5 m\nAnswer in: m2/s\nFact: C: 3 cm/s", "Start: 5 m s\nAnswer in: m2 s2 / cm min")
  var student = tutor_for(rest)
  while student.stage == :working { expect follow_hint(edit student) }
}

test "a hinted factor draws no warning, wherever the chain has got to" (topic: Topic, seed: Int) {
  var rng = random.new(seed), tutor = on_topic(topic, edit rng)
  for _ in 0..rng.below(4) {
    if tutor.stage != :working { break }
    (typed, _) = any_true_factor(tutor.work, edit rng)
    power = if rng.below(4) == 0 { rng.between(1, 9) } else { typed.power }
    expect tutor.offer(typed.with_power(power))
  }

  while tutor.stage == :working { expect follow_hint(edit tutor) }
}

// A sheet's problems.

test "the tutor speaks of a problem's own units by their names" {
  var tutor = Tutor { ..Tutor.new(1), work: Chain.new(samples.tablets()) }
  expect not tutor.submit("3 tablets2 / day")
  expect tutor.remark.text == `Check the power: "Dose" has tablet, not tablet².`
  expect not tutor.submit("2 tsp / egg") and tutor.remark.text.ends_with("2 tsp goes with 1 egg.")
  expect tutor.submit("7 days / week") and tutor.submit("2 tsp / 2 tsp") and follow_hint(edit tutor)
  expect tutor.stage == :solved and tutor.remark.text.contains("can be done without tsp.")
}

test "a sheet's problem has neither the facts nor the units of the one before" {
  var tutor = Tutor.on_sheet([samples.tablets(), samples.gold(), samples.tablets()])
  expect tutor.submit("3 tablets / day")
  tutor.next_question()
  expect not tutor.submit("3 tablets / day") and tutor.remark.text.contains("no unit called")
  expect tutor.submit("100 nm")
  tutor.next_question()
  expect not tutor.submit("100 nm") and not tutor.has_next()
}

// Conversions in chains that wander, on every topic.

// What a student sees when the factor is entered.
data Outcome { remark: Remark, strikes_out: Bool, removes_unit: Bool, adds_unit: Bool }

fn outcome_of(typed: Factor, take tutor: Tutor) -> Outcome {
  (before, added) = (tutor.work.units(), typed.units())
  expect tutor.offer(typed)
  after = tutor.work.units()
  Outcome {
    remark: tutor.remark,
    strikes_out: Unit.all.any(unit => {
      after.of(unit).abs() < before.of(unit).abs() + added.of(unit).abs()
    }),
    removes_unit: Unit.all.any(unit => before.of(unit) != 0 and after.of(unit) == 0),
    adds_unit: Unit.all.any(unit => before.of(unit) == 0 and after.of(unit) != 0),
  }
}

fn Outcome.is_called_upside_down(self) -> Bool { @remark.text.contains("upside down") }

test "the remark on a conversion agrees with what it cancels" (topic: Topic, seed: Int) {
  var rng = random.new(seed), tutor = on_topic(topic, edit rng)
  while tutor.stage == :working and tutor.work.steps.size < 8 {
    (typed, is_conversion) = any_true_factor(tutor.work, edit rng)
    if is_conversion {
      ways = [outcome_of(typed, tutor), outcome_of(typed.flipped(), tutor)]
      for at, way in ways {
        other = ways[1 - at]
        if way.strikes_out and not other.strikes_out {
          expect not way.is_called_upside_down()
          expect other.is_called_upside_down() and other.remark.tone == :warning
        }

        if way.removes_unit and not other.removes_unit {
          expect not way.is_called_upside_down()
          expect way.adds_unit or way.remark.tone == :good
        }
      }
    }

    expect tutor.offer(typed)
  }
}

// Each fact of each topic, copied by a student who may get any of its powers or numbers wrong.

type Slip = Int where 1 <= it <= 9

// `side` has one unit at most, as the sides of every topic's facts do.
fn copy_of(side: factor.Side, power: Int, times: Str) -> Text {
  expect side.terms.size <= 1
  "{times} * {side.number.text()} {side.terms.map(term => "{term.unit.plural}^{power}").join("")}"
}

test "one wrong power in a fact is pointed at, and changing it as told is accepted" (
  topic: Topic,
  seed: u8,
  slip: Slip,
  whole: SignedPower,
) {
  var rng = random.new(seed)
  fresh = on_topic(topic, edit rng)
  power = if whole == 0 { "" } else { "^{whole}" }
  for fact in fresh.work.question.facts {
    (top, bottom) = (fact.factor.top, fact.factor.bottom)
    (above, below) = (top.terms[0].power, bottom.terms.first()?.power else slip)
    for (upper, lower) in [(slip, below), (above, slip), (slip, slip)] {
      for times in ["1.0", "2"] {
        var tutor = copy fresh
        _ = tutor.submit("({copy_of(top, upper, times)} / {copy_of(bottom, lower, times)}){power}")
        is_miscopied = times == "1.0" and (upper != above) != (lower != below)
        expect tutor.remark.text.starts_with("Check the power") == is_miscopied
        if not is_miscopied { continue }

        (given, wrong) = if upper != above {
          (top.terms[0], upper)
        } else {
          (bottom.terms[0], lower)
        }

        written = powers.Term { ..given, power: wrong }.text(no_own_units)
        said = "Check the power: \"{fact.label}\" has {given.text(no_own_units)}, not {written}."
        expect tutor.remark == Remark { tone: :refusal, text: said } and tutor.work.steps.is_empty()
        expect tutor.submit(
          "({copy_of(top, above, times)} / {copy_of(bottom, below, times)}){power}"
        )
      }
    }
  }
}
