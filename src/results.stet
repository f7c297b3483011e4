// The results that a student hands in after working through a sheet.
import ./tutor { Grade, Solution, Tutor }

// `titles` are those of the whole sheet, which the sitting may not have reached the end of.
pub fn text(titles: [Text], sitting: Tutor) -> Text {
  var report = "", grades = sitting.grades()
  grades.grow_to(titles.size, :not_finished)
  for at, title in titles { report.add("{at + 1}. {title}: {words_for(grades[at])}\n") }

  report + "Solved {sitting.credit} of {titles.size}\n"
}

fn words_for(grade: Grade) -> Text {
  match grade {
    :solved(Solution { factors, had_hints }) => "solved in {factors.with_noun("factor", "factors")}{if had_hints { ", with hints" } else { "" }}"
    :given_up => "given up"
    :not_finished => "not finished"
  }
}
