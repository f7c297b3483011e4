import ./samples

type Action = hint | detour | undo | solve | give_up | go_on

test "the results say what was done on each problem" (actions: List<Action>) {
  titles: List<Text> = ["A", "B", "C"]
  var sitting = Tutor.on_sheet(List.filled(3, samples.gold()))
  var said: List<Text> = List.filled(3, "not finished"), at = 0, factors = 0, hints = ""
  for action in actions {
    is_open = said[at] == "not finished"
    match action {
      :hint => {
        sitting.hint()
        hints = ", with hints"
      }
      :detour => if sitting.submit("2 / 2") { factors += 1 }
      :undo => if sitting.take_back() is not none { factors -= 1 }
      :solve => {
        expect sitting.submit("1 m2 / 1.93 g") == is_open
        count = if factors == 0 { "1 factor" } else { "{factors + 1} factors" }
        if is_open { said[at] = "solved in {count}{hints}" }
      }
      :give_up => {
        sitting.give_up()
        if is_open { said[at] = "given up" }
      }
      :go_on => {
        expect sitting.has_next() == (at < 2)
        if is_open or at == 2 { continue }
        sitting.next_question()
        (at, factors, hints) = (at + 1, 0, "")
      }
    }

    solved = said.count(words => words.starts_with("solved"))
    expect text(titles, sitting)
      == "1. A: {said[0]}\n2. B: {said[1]}\n3. C: {said[2]}\nSolved {solved} of 3\n"
  }
}
