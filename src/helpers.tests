// Steps that several modules' tests take, on a sheet or with the tutor.
import ./sheet
import ./tutor { Tutor }

// A sheet of one problem, with these lines from line 3.
pub fn one_problem(lines: Str) -> Text { "Problem: A\nStory: B\n{lines}" }

pub fn answer_to(lines: Str) -> Text { sheet.read(one_problem(lines))[0].key.answer }

// Each begins with its line and a colon. The line is 0 if the whole file is at fault.
pub fn faults_in(text: Str) -> List<Text> {
  _ = sheet.read(text) catch refusal {
    return refusal.faults.map(fault => "{fault.line else 0}: {fault.reason}")
  }

  []
}

pub fn has_one_fault(text: Str, line: Int, words: Str) -> Bool {
  [fault] = faults_in(text)[..] else return false
  fault.starts_with("{line}: ") and fault.contains(words)
}

pub fn tutor_for(lines: Str) -> Tutor {
  Tutor.on_sheet([sheet.read(one_problem(lines))[0].question])
}

// The factor that a second hint has just given.
pub fn hinted_factor(student: Tutor) -> Text { student.remark.text.trim_prefix("Try ") }

// Asks for two hints, and types the factor that they give. Returns true if it's accepted with no
// warning.
pub fn follow_hint(edit student: Tutor) -> Bool {
  student.hint()
  student.hint()
  student.submit(hinted_factor(student)) and student.remark.tone == :good
}
