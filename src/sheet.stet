// Reads a sheet of problems that a teacher or a student wrote.
import unicode
import ./problem { Fault, Line, Problem }

const max_problems = 100

// There's one fault for the file, or else one for each faulty problem.
pub data Refusal { faults: List<Fault> }

pub fn read(text: Str) -> List<Problem> {
  var problems = List<Problem>(), faults = List<Fault>()
  found = sections(text) catch fault { fail Refusal { faults: [fault] } }
  for section in found {
    problems.push(problem.read(section.heading, section.lines)) catch fault { faults.push(fault) }
  }

  if not faults.is_empty() { fail Refusal { faults } }
  problems
}

// A "Problem:" line, and the lines under it.
data Section { heading: Line, lines: List<Line> = [] }

fn sections(text: Str) -> List<Section> {
  var found = List<Section>()
  for at, written in text.lines() {
    line = Line { number: at + 1, text: unicode.trim(written) }
    if line.text.is_empty() or line.text.starts_with("#") { continue }

    if line.after("Problem") is not none {
      if found.size == max_problems {
        fail line.fault("A sheet can have up to {max_problems} problems, and this is one more.")
      }

      found.push(Section { heading: line })
    } else if found.is_empty() {
      fail line.fault(
        `A sheet has to begin with a "Problem:" line. To keep this text, put # before it.`
      )
    } else {
      found[found.size - 1].lines.push(line)
    }
  }

  if found.is_empty() {
    fail Fault {
      line: none,
      reason: `The sheet has no problems. Each begins with a "Problem:" line.`,
    }
  }

  found
}

pub fn key_text(problems: [Problem]) -> Text {
  var text = ""
  for at, listed in problems {
    text.add("{at + 1}. {listed.question.title}: {listed.key.answer}\n")
    for line in listed.key.factors { text.add("  {line}\n") }
  }

  text
}
