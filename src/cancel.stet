// Decides which units of a chain are struck out.
import ./factor { Factor }
import ./powers { Powers, Term }
import ./units { Unit }

// A term may be struck out in part, as when cm³ meets a single cm.
pub data Mark { unit: Unit, struck: Size, left: Size }

// The marks for all the terms above a chain's bars, and for all those below, in order.
pub data Marks { above: List<Mark>, below: List<Mark> }

pub fn marks(above: [Term], below: [Term]) -> Marks {
  claim is_marking_of(result.above, above) and is_marking_of(result.below, below)

  // Each unit is struck out as often above as below.
  claim every unit: Unit {
    struck_in(result.above, unit) == struck_in(result.below, unit)
  }

  // Nothing that could cancel is left.
  claim every unit: Unit {
    left_in(result.above, unit) == 0 or left_in(result.below, unit) == 0
  }

  Marks { above: strike(above, below), below: strike(below, above) }
}

// Strikes out as much of `terms` as `others` can match, the earliest first.
fn strike(terms: [Term], others: [Term]) -> List<Mark> {
  claim is_marking_of(result, terms)
  claim every unit: Unit {
    struck_in(result, unit)
        == min(powers.total_power(terms, unit), powers.total_power(others, unit))
      and struck_in(result, unit) + left_in(result, unit) == powers.total_power(terms, unit)
  }

  var unmatched = Powers.from_terms(others), marked = List<Mark>()
  for at, term in terms {
    invariant every unit: Unit {
      unmatched.of(unit) >= 0
        and struck_in(marked, unit) + unmatched.of(unit) == powers.total_power(others, unit)
        and struck_in(marked, unit) + left_in(marked, unit) == powers.total_power(terms[..at], unit)
        and (left_in(marked, unit) == 0 or unmatched.of(unit) == 0)
    }

    struck = min(term.power, unmatched.of(term.unit))
    unmatched.add(term.unit, -struck)
    marked.push(Mark { unit: term.unit, struck, left: term.power - struck })
  }

  marked
}

spec fn is_marking_of(marked: [Mark], terms: [Term]) -> Bool {
  marked.size == terms.size and every at, mark in marked {
    mark.unit == terms[at].unit and mark.struck + mark.left == terms[at].power
  }
}

spec fn struck_in(marked: [Mark], unit: Unit) -> Int {
  marked.sum(mark => if mark.unit == unit { mark.struck } else { 0 })
}

spec fn left_in(marked: [Mark], unit: Unit) -> Int {
  marked.sum(mark => if mark.unit == unit { mark.left } else { 0 })
}

// Returns the marks for each factor of a chain.
pub fn marks_by_factor(chain: [Factor]) -> List<Marks> {
  all = marks(
    chain.flat_map(link => link.top.raised_terms(link.power)),
    chain.flat_map(link => link.bottom.raised_terms(link.power)),
  )

  var by_factor = List<Marks>(), above = all.above[..], below = all.below[..]
  for link in chain {
    (tops, bottoms) = (link.top.terms.size, link.bottom.terms.size)
    by_factor.push(Marks { above: above[..tops], below: below[..bottoms] })
    (above, below) = (above[tops..], below[bottoms..])
  }

  by_factor
}
