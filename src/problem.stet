// Reads one problem of a sheet. It sees only that problem's lines, so nothing can carry over from
// another.
import unicode
import ./ambiguity
import ./factor { Factor }
import ./key { Key }
import ./knowledge { Knowledge }
import ./parse { TypedFactor, Typo }
import ./powers { Powers }
import ./question { Fact, Question }
import ./tokens
import ./units { OwnName, Unit, Vocabulary }

const max_title = 40
const max_story = 300
const max_label = 40
const max_facts = 6
const max_name = 12

pub data Problem { question: Question, key: Key }

// `text` has no spaces around it.
pub data Line { number: Int, text: Str }

// `reason` tells a teacher what to mend. `line` is none if the whole file is at fault.
pub data Fault { line: Int?, reason: Text }

pub fn Line.fault(self, reason: Str) -> Fault { Fault { line: @number, reason } }

// Returns what follows the colon, if the line begins with this word and a colon.
pub fn Line.after(self, word: Str) -> Str? { unicode.trim(try @text.strip_prefix("{word}:")) }

// What the lines so far have given.
type Parts {
  story: Text? = none,
  start: Factor? = none,
  target: Powers? = none,
  facts: List<Fact> = [],
}

// What a problem's "Unit:" lines give. `fault` is the first of their faults, and `refused` has the
// names on all the faulty ones.
type NewUnits {
  vocabulary: Vocabulary = units.no_own_units,
  fault: Fault? = none,
  refused: Set<Text> = Set(),
}

// A line can't be judged until the "Unit:" line for one of its words is mended.
data AwaitsUnit {}

// Fails with the first faulty line, or else at `heading`, which is the "Problem:" line.
pub fn read(heading: Line, lines: [Line]) -> Problem {
  asked = read_question(heading, lines)
  key = Key.of(asked) catch obstacle { fail heading.fault(obstacle.message(asked)) }
  Problem { question: asked, key }
}

fn read_question(heading: Line, lines: [Line]) -> Question {
  title = prose(heading, "title", heading.after("Problem") else panic("it's a heading"), max_title)

  // The new units come first, since a line above may use them.
  new_units = NewUnits.of(lines)
  var parts = Parts {}
  for line in lines {
    if new_units.fault is some(fault) and fault.line == line.number { fail fault }

    // A line that's passed over does no harm, since the faulty "Unit:" line is still to come.
    parts.add(line, new_units) catch AwaitsUnit(_) {}
  }

  story = parts.story else fail missing(heading, "Story")
  start = parts.start else fail missing(heading, "Start")
  target = parts.target else fail missing(heading, "Answer in")
  Question.of(title, story, new_units.vocabulary, start, target, parts.facts)
    else panic("each fact was checked against those above it")
}

fn missing(heading: Line, word: Str) -> Fault {
  heading.fault("This problem needs a line that begins \"{word}:\".")
}

fn repeated(line: Line, word: Str) -> Fault {
  line.fault("A problem has just one \"{word}:\" line, and this is its second.")
}

fn Parts.add(edit self, line: Line, new_units: NewUnits) {
  if line.after("Story") is some(story) {
    if @story is not none { fail repeated(line, "Story") }
    @story = prose(line, "story", story, max_story)
  } else if line.after("Start") is some(start) {
    if @start is not none { fail repeated(line, "Start") }
    @start = plain_factor(line, start, new_units)
  } else if line.after("Answer in") is some(target) {
    if @target is not none { fail repeated(line, "Answer in") }
    @target = units_alone(line, target, new_units)
  } else if line.after("Fact") is some(fact) {
    @facts.push(new_fact(line, fact, @facts, new_units))
  } else if line.after("Unit") is none {
    fail line.fault(
      `A line has to begin with "Problem:", "Story:", "Start:", "Answer in:", "Fact:" or "Unit:".`
    )
  }
}

fn prose(line: Line, what: Str, text: Str, max_characters: Int) -> Text {
  if text.is_empty() { fail line.fault("The {what} is empty. Write one.") }
  if text.char_list().any(char => char.is_unsafe_to_print()) {
    fail line.fault("The {what} has a control character, such as a tab. Take it out.")
  }

  if text.char_count() > max_characters {
    fail line.fault(
      "The {what} has {text.char_count()} characters. Shorten it to {max_characters}."
    )
  }

  text
}

fn NewUnits.of(lines: [Line]) -> NewUnits {
  var found = NewUnits {}
  for line in lines {
    names = unicode.words(line.after("Unit") else continue)
    add_unit(edit found.vocabulary, line, names) catch fault {
      if found.fault is none { found.fault = fault }
      for name in names { found.refused.add(name) }
    }
  }

  found
}

// A refused name such as "cup" was meant for a new unit, so it isn't read as the table's.
fn NewUnits.look_up(self, word: Str) -> Unit {
  if @refused.has(word) and not @vocabulary.is_taken(word) { fail AwaitsUnit {} }
  parse.unit_in(@vocabulary, word)
}

fn add_unit(edit vocabulary: Vocabulary, line: Line, names: [Str]) {
  if vocabulary.own.size == units.own_units.size {
    fail line.fault(
      "A problem can have up to {units.own_units.size} new units, and this is one more."
    )
  }

  if not 1 <= names.size <= 2 {
    fail line.fault(
      `Give the unit's name, or its name and its plural, as in "Unit: tablet tablets".`
    )
  }

  for name in names {
    if name.size > max_name or not name.bytes.all(byte => byte.is_letter()) {
      fail line.fault(
        "A unit's name is 1 to {max_name} letters, from A to Z, which \"{name}\" isn't."
      )
    }

    if tokens.is_reserved(name) or vocabulary.is_taken(name) {
      fail line.fault(
        "\"{name}\" already means something in a factor, so a new unit can't have that name."
      )
    }
  }

  vocabulary.own.push(OwnName { singular: names[0], plural: names[names.size - 1] })
}

fn new_fact(line: Line, text: Str, above: [Fact], new_units: NewUnits) -> Fact {
  if above.size == max_facts {
    fail line.fault("A problem can have up to {max_facts} facts, and this is one more.")
  }

  (before, after) = text.cut(':')
  if after is none or text.count(":") > 1 {
    fail line.fault(
      `Give a label with no colon in it, a colon and a factor, as in "Fact: Dose: 750 mg / day".`
    )
  }

  label = prose(line, "label", unicode.trim(before), max_label)
  given = plain_factor(line, text[before.size + 1..], new_units)
  if Knowledge.of([given]) is none {
    fail line.fault(
      "This fact's units cancel, or the table already relates them. If they measure different "
        + `things, give one a new unit with a "Unit:" line.`
    )
  }

  if Knowledge.of(above.map(fact => fact.factor) + [given]) is none {
    fail line.fault(
      "The table and the facts above already relate those units, or a power of them. Take this "
        + `fact out, or give what it measures a new unit with a "Unit:" line.`
    )
  }

  Fact { label, factor: given }
}

fn plain_factor(line: Line, text: Str, new_units: NewUnits) -> Factor {
  if ambiguity.find(text) is some(doubt) { fail line.fault(doubt.message()) }
  found = read_factor(line, text, new_units)
  if found.has_whole_power {
    fail line.fault("A fact or a start can't have a power on the whole. Multiply it out.")
  }

  found.factor
}

fn units_alone(line: Line, text: Str, new_units: NewUnits) -> Powers {
  advice = line.fault(`Give units alone, with no number, as in "Answer in: m/s".`)
  if text.is_empty() { fail advice }
  found = read_factor(line, text, new_units)
  if found.has_number { fail advice }
  found.factor.units()
}

fn read_factor(line: Line, text: Str, new_units: NewUnits) -> TypedFactor {
  parse.as_typed(text, word => new_units.look_up(word)) catch Typo(typo) {
    message = typo.message(new_units.vocabulary)
    fail line.fault(match typo {
      :unknown_unit(_) => message + ` A "Unit:" line makes a new unit.`
      :unclear_unit(_) => message + ` A "Unit:" line can give both a name and its plural.`
      else => message
    })
  }
}
