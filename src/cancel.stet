// Decides which units of a chain are struck out.
import ./factor { Factor }
import ./powers { Powers, Term }
import ./units { Unit }

// A term may be struck out in part, as when cm³ meets a single cm.
pub data Mark { unit: Unit, struck: Size, left: Size }

// The marks for all the terms above a chain's bars, and for all those below, in order.
pub data Marks { above: List<Mark>, below: List<Mark> }

pub fn marks(above: [Term], below: [Term]) -> Marks {
  claim is_marking_of(result.above, above) and is_marking_of(result.below, below)

  // Each unit is struck out as often above as below.
  claim every unit: Unit {
    struck_in(result.above, unit) == struck_in(result.below, unit)
  }

  // Nothing that could cancel is left.
  claim every unit: Unit {
    left_in(result.above, unit) == 0 or left_in(result.below, unit) == 0
  }

  claim every unit: Unit {
    left_in(result.above, unit) - left_in(result.below, unit)
      == powers.total_power(above, unit) - powers.total_power(below, unit)
  }

  Marks { above: strike(above, below), below: strike(below, above) }
}

// Strikes out as much of `terms` as `others` can match, the earliest first.
fn strike(terms: [Term], others: [Term]) -> List<Mark> {
  claim is_marking_of(result, terms)
  claim every unit: Unit {
    struck_in(result, unit)
        == min(powers.total_power(terms, unit), powers.total_power(others, unit))
      and struck_in(result, unit) + left_in(result, unit) == powers.total_power(terms, unit)
  }

  var unmatched = Powers.from_terms(others), marked = List<Mark>()
  for at, term in terms {
    invariant every unit: Unit {
      unmatched.of(unit) >= 0
        and struck_in(marked, unit) + unmatched.of(unit) == powers.total_power(others, unit)
        and struck_in(marked, unit) + left_in(marked, unit) == powers.total_power(terms[..at], unit)
        and (left_in(marked, unit) == 0 or unmatched.of(unit) == 0)
    }

    struck = min(term.power, unmatched.of(term.unit))
    unmatched.add(term.unit, -struck)
    marked.push(Mark { unit: term.unit, struck, left: term.power - struck })
  }

  marked
}

spec fn is_marking_of(marked: [Mark], terms: [Term]) -> Bool {
  marked.size == terms.size and every at, mark in marked {
    mark.unit == terms[at].unit and mark.struck + mark.left == terms[at].power
  }
}

spec fn struck_in(marked: [Mark], unit: Unit) -> Int {
  marked.sum(mark => if mark.unit == unit { mark.struck } else { 0 })
}

spec fn left_in(marked: [Mark], unit: Unit) -> Int {
  marked.sum(mark => if mark.unit == unit { mark.left } else { 0 })
}

// Returns the marks for each factor of a chain.
pub fn marks_by_factor(chain: [Factor]) -> List<Marks> {
  // Each factor gets the marks for its own units, on the side of the bar where it has them.
  claim result.size == chain.size
  claim every at, link in chain {
    is_marking_of(result[at].above, link.top.raised_terms(link.power))
      and is_marking_of(result[at].below, link.bottom.raised_terms(link.power))
  }

  // Each unit is struck out as often above the bars as below them.
  claim every unit: Unit {
    result.sum(marked => struck_in(marked.above, unit))
      == result.sum(marked => struck_in(marked.below, unit))
  }

  // What isn't struck out is exactly the units of the chain's product.
  claim every unit: Unit {
    result.sum(marked => left_in(marked.above, unit)) == max(factor.power_in_all(chain, unit), 0)
      and result.sum(marked => left_in(marked.below, unit))
        == max(-factor.power_in_all(chain, unit), 0)
  }

  tops = chain.map(link => link.top.raised_terms(link.power))
  bottoms = chain.map(link => link.bottom.raised_terms(link.power))
  all = marks(tops.flat_map(terms => terms), bottoms.flat_map(terms => terms))
  (above, below) = (split_like(all.above, tops), split_like(all.below, bottoms))
  by_factor = List.filled_by(chain.size, at => Marks { above: above[at], below: below[at] })
  prove every unit: Unit {
    factor.power_in_all(chain, unit)
      == powers.total_power(tops.flat_map(terms => terms), unit)
        - powers.total_power(bottoms.flat_map(terms => terms), unit)
  } by {
    sides_add_up(chain, tops, bottoms, unit)
  }

  prove by_factor.map(marked => marked.above) == above
    and by_factor.map(marked => marked.below) == below
  prove every unit: Unit {
    by_factor.sum(marked => left_in(marked.above, unit)) == left_in(all.above, unit)
      and by_factor.sum(marked => left_in(marked.below, unit)) == left_in(all.below, unit)
  }

  prove every unit: Unit {
    left_in(all.above, unit) >= 0 and left_in(all.below, unit) >= 0
  }

  by_factor
}

// Cuts the marks for all of these sides' terms into the marks for each side.
fn split_like(marked: [Mark], sides: [List<Term>]) -> List<List<Mark>> {
  proved require is_marking_of(marked, sides.flat_map(terms => terms))
  claim result.size == sides.size and every at, terms in sides { is_marking_of(result[at], terms) }
  claim every unit: Unit {
    result.sum(part => struck_in(part, unit)) == struck_in(marked, unit)
      and result.sum(part => left_in(part, unit)) == left_in(marked, unit)
  }

  var parts = List<List<Mark>>(), rest = marked
  for at, terms in sides {
    invariant is_marking_of(rest, sides[at..].flat_map(later => later))
    invariant every unit: Unit {
      parts.sum(part => struck_in(part, unit)) + struck_in(rest, unit) == struck_in(marked, unit)
        and parts.sum(part => left_in(part, unit)) + left_in(rest, unit) == left_in(marked, unit)
    }

    invariant parts.size == at and every i in 0..at { is_marking_of(parts[i], sides[i]) }

    parts.push(rest[..terms.size])
    rest = rest[terms.size..]
  }

  parts
}

proof fn sides_add_up(chain: [Factor], tops: [List<Term>], bottoms: [List<Term>], unit: Unit) {
  require tops.size == chain.size, bottoms.size == chain.size
  require every at, link in chain {
    factor.power_in(link, unit)
      == powers.total_power(tops[at], unit) - powers.total_power(bottoms[at], unit)
  }

  claim factor.power_in_all(chain, unit)
    == powers.total_power(tops.flat_map(terms => terms), unit)
      - powers.total_power(bottoms.flat_map(terms => terms), unit)

  last = chain.size - 1
  if last >= 0 {
    sides_add_up(chain[..last], tops[..last], bottoms[..last], unit)
  }
}
