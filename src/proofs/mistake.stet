// Why a fact that's copied rightly is accepted.
part of mistake

proof fn copy_follows(typed: Factor, fact: Factor, facts: [Factor]) {
  require facts.has(fact), is_copy_of(typed, fact)
  claim knowledge.does_follow(typed, facts)

  reason = if is_same_amount(typed.top, fact.top) and is_same_amount(typed.bottom, fact.bottom) {
    Factor { ..fact, power: typed.power }
  } else {
    Factor { top: fact.bottom, bottom: fact.top, power: typed.power }
  }

  factor.same_numbers_same_value(typed, reason)
  prove every unit: Unit {
    factor.power_in(typed, unit) == factor.power_in(reason, unit)
  }

  prove knowledge.follows(typed, [reason], facts)
}
