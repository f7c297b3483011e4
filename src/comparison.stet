// Compares a finished chain with the tutor's short one.
import ./chain { Chain }
import ./units { Unit }

pub fn compare(finished: Chain) -> Text {
  short = chain.short_chain(finished.question)
  (used, enough) = (finished.steps.size, short.steps.size)
  factors = used.with_noun("factor", "factors")
  if used < enough {
    return "You did it in {factors}, against the short chain's {enough}, by combining steps."
  }

  if used == enough {
    return "You did it in {factors}, just as the short chain does."
  }

  extra = Unit.all.filter(unit => mentions(finished, unit) and not mentions(short, unit))
  names = extra.map(unit => finished.question.vocabulary.name(unit, is_plural: true))
  detour = if extra.is_empty() { "" } else { " It can be done without {names.join(" or ")}." }

  "You used {factors}, and {enough} are enough.{detour} The answer and the credit are the same."
}

fn mentions(work: Chain, unit: Unit) -> Bool {
  work.links().any(link => link.terms().any(term => term.unit == unit))
}
