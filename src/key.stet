// The answer key for a problem. It's made by typing the short chain into the tutor, as a student
// would, so a problem that has a key can be solved.
import ./answer { Answer }
import ./chain { Chain }
import ./parse
import ./question { Question }
import ./tutor { Tutor }

pub type Key { pub readonly answer: Text, pub readonly factors: List<Text> }

pub type Obstacle = starts_finished | no_route | untypeable(Text)

pub fn Key.of(asked: Question) -> Key {
  start = Chain.new(asked)
  if start.is_finished() { fail Obstacle.starts_finished }
  if asked.known.route(start.still_needed()) is none { fail Obstacle.no_route }

  // They're all read before any is worked out, since a power may be in the millions.
  factors = start.way_to_finish().map(next => next.text(asked.vocabulary))
  for line in factors {
    _ = parse.factor(line, asked.vocabulary) catch _ { fail Obstacle.untypeable(line) }
  }

  var student = Tutor.on_sheet([asked])
  for line in factors {
    if not student.submit(line) { panic("the short chain's factors are accepted") }
  }

  if student.stage != :solved { panic("the short chain solves the problem") }
  Key { answer: on_one_line(Answer.of(student.work)), factors }
}

fn on_one_line(found: Answer) -> Text {
  exact = found.exact_words() else return found.in_words()
  "{found.in_words()}   {exact}"
}

pub fn Obstacle.message(self, asked: Question) -> Text {
  (from, to) = (asked.start.units().text(asked.vocabulary), asked.target.text(asked.vocabulary))
  match self {
    :starts_finished =>
      "This problem starts with the units asked for, {to}. Change the start or the answer's units."
    :no_route => "This problem can't be finished, since the table and its facts don't lead from {from} to {to}. "
      + "Add a fact, or check the units."
    :untypeable(line) =>
      "This problem's short chain couldn't be typed, since it has {line}, and a power only goes up "
        + "to {parse.max_power}. Use lower powers."
  }
}
