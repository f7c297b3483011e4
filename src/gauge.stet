// A gauge boils a product of units down to one number, by weighing the power of each. One that
// reads zero for every fact but one tells how many times a product has that fact.
//
// A single unit is often enough. But g/m² and g/m³ have the same units, and it takes a gauge such
// as 3 × (the power of g) + (the power of m) to see the first and not the second.
import ./powers { Powers }
import ./units { Unit }

pub data Weight { unit: Unit, times: Int }
pub type Gauge = List<Weight>

pub fn of_unit(unit: Unit) -> Gauge { [Weight { unit, times: 1 }] }

pub fn reading(weights: [Weight], units: Powers) -> Int {
  claim result == weighed(weights, units)

  weights.sum(weight => weight.times * units.of(weight.unit))
}

pub spec fn weighed(weights: [Weight], units: Powers) -> Int {
  weights.sum(weight => weight.times * units.of(weight.unit))
}

// Returns gauges that read zero for each of `ignored`. Units read zero on all of them only if some
// power of those units is a product of `ignored`. This is Gaussian elimination, in whole numbers.
pub fn all_blind_to(ignored: [Powers]) -> List<Gauge> {
  var gauges = Unit.all.map(unit => of_unit(unit))
  for units in ignored {
    at = gauges.find_where(weights => reading(weights, units) != 0) else continue
    seeing = gauges.remove(at)
    for edit other in gauges {
      other = difference(other, reading(seeing, units), seeing, reading(other, units))
    }
  }

  gauges
}

// The result is in lowest terms, which keeps its weights from growing out of range.
fn difference(one: [Weight], one_times: Int, other: [Weight], other_times: Int) -> Gauge {
  var total = Powers.new(), common = 0
  for weight in one { total.add(weight.unit, weight.times * one_times) }
  for weight in other { total.add(weight.unit, -weight.times * other_times) }

  weighed_units = Unit.all.filter(unit => total.of(unit) != 0)
  for unit in weighed_units { common = common.gcd(total.of(unit)) }
  weighed_units.map(unit => Weight { unit, times: total.of(unit) / common })
}
