// Why all the finished chains for a question have the same answer.
part of chain

spec fn reasons_for(steps: [Step]) -> [Factor] { steps.flat_map(step => step.reasons) }

// A chain's factors multiply out to the same as all their reasons do.
proof fn steps_follow(steps: [Step], facts: [Factor]) {
  require every step in steps { knowledge.follows(step.factor, step.reasons, facts) }

  spec factors = steps.map(step => step.factor)
  claim knowledge.is_made_of(reasons_for(steps), facts)
  claim factor.have_same_value(factors, reasons_for(steps))
  claim every unit: Unit {
    steps.sum(step => factor.power_in(step.factor, unit))
      == factor.power_in_all(reasons_for(steps), unit)
  }

  decreases steps.size

  if steps.last() is some(last) {
    earlier = steps[..steps.size - 1]
    steps_follow(earlier, facts)
    factor.same_values_multiply(
      earlier.map(step => step.factor),
      reasons_for(earlier),
      [last.factor],
      last.reasons,
    )
  }
}

proof fn finished_chains_agree(one: Chain, other: Chain) {
  require identical(one.question, other.question), has_target_units(one), has_target_units(other)

  spec start = [one.question.start]
  claim factor.have_same_value(start + factors_in(one), start + factors_in(other))

  (ours, theirs) = (reasons_for(one.steps), reasons_for(other.steps))
  steps_follow(one.steps, one.question.known.facts)
  steps_follow(other.steps, one.question.known.facts)
  knowledge.units_decide_value(one.question.known, ours, theirs)

  // Our factors equal our reasons, which equal their reasons, which equal their factors.
  factor.same_value_carries(factors_in(one), ours, theirs)
  factor.same_value_carries(factors_in(one), theirs, factors_in(other))
  factor.same_values_multiply(start, start, factors_in(one), factors_in(other))
}
