import ./samples

fn on_gold_leaf() -> Tutor { Tutor { ..Tutor.new(1), work: samples.gold_chain([]) } }

test "a long chain earns the same credit as a short one" {
  var tutor = on_gold_leaf()
  for _ in 0..each(0, 20) {
    expect tutor.submit("1000 g / kg") and tutor.submit("kg / 1000 g")
  }

  expect tutor.credit == 0 and tutor.submit("1 m^2 / 1.93 g")
  expect tutor.credit == 1 and tutor.stage == :solved
}

test "the right units with a wrong number earn nothing" {
  var tutor = on_gold_leaf()
  expect not tutor.submit(each("1 m^2 / 2 g", "1 m^2 //"))
  expect tutor.credit == 0 and tutor.work.steps.is_empty() and tutor.remark.tone == :refusal
}

test "a finished chain can't be changed or finished again" {
  var tutor = on_gold_leaf()
  expect tutor.submit("1 m^2 / 1.93 g")
  expect tutor.take_back() is none and not tutor.submit("2 / 2")
  expect tutor.credit == 1 and tutor.work.steps.size == 1
}

test "typing the short chain solves every question" (seed: Int) {
  var tutor = Tutor.new(seed)
  for number in 1..=question.Topic.all.size {
    for next in tutor.work.way_to_finish() { expect tutor.submit(next.text()) }
    expect tutor.credit == number and tutor.question_number == number
    tutor.next_question()
  }
}

test "raising a factor three times leaves it as it was" {
  var tutor = on_gold_leaf()
  expect tutor.submit("m / 100 cm")
  for power in [2, 3, 1] {
    tutor.raise_last()
    expect tutor.work.steps.map(step => step.factor.power) == [power]
  }
}

test "following the hints finishes a chain that went astray" {
  var tutor = on_gold_leaf()
  for typed in ["19.3 g / cm^3", "(12 in / ft)^2", "24 h / day"] { expect tutor.submit(typed) }
  for _ in 0..tutor.work.way_to_finish().size {
    tutor.hint()
    tutor.hint()
    hinted: Text = tutor.remark.text.trim_prefix("Try ")
    expect tutor.submit(hinted)
  }

  expect tutor.stage == :solved and tutor.credit == 1
}
