import ./factor { Side }
import ./parse

// Writes each factor's units, with what's struck out in brackets.
fn struck_out(chain: [Str]) -> List<Text> {
  marks_by_factor(chain.map(link => parse.known_factor(link)))
    .map(marked => "{side_text(marked.above)}/{side_text(marked.below)}")
}

fn side_text(marked: [Mark]) -> Text {
  marked
    .map(mark => "[{mark.unit.symbol}]".repeat(mark.struck) + mark.unit.symbol.repeat(mark.left))
    .join(" ")
}

expect struck_out(["1 g", "1 cm^3 / 19.3 g"]) == ["[g]/", "cmcmcm/[g]"]
expect struck_out(["1 g", "19.3 g / 1 cm^3"]) == ["g/", "g/cmcmcm"]
expect struck_out(["5 cm^2", "1 m / 100 cm"]) == ["[cm]cm/", "m/[cm]"]
expect struck_out(["5 cm^2", "(1 m / 100 cm)^2"]) == ["[cm][cm]/", "mm/[cm][cm]"]
expect struck_out(["1 h", "2 h / 120 min", "60 min / h"]) == ["[h]/", "h/[min]", "[min]/[h]"]

type Few = Int where 1 <= it <= 3
data Link { top: List<(Few, Few)>, bottom: List<(Few, Few)>, power: Few }

fn side_of(terms: [(Few, Few)]) -> Side {
  Side { terms: terms.map(((unit, power)) => Term { unit: Unit.all[unit], power }) }
}

test "what isn't struck out is the product's units" (links: List<Link>) {
  chain = links.map(link => {
    Factor { top: side_of(link.top), bottom: side_of(link.bottom), power: link.power }
  })

  var left = Powers.new()
  for at, marked in marks_by_factor(chain) {
    expect marked.above.map(mark => mark.unit) == chain[at].top.terms.map(term => term.unit)
    expect marked.below.map(mark => mark.unit) == chain[at].bottom.terms.map(term => term.unit)
    for mark in marked.above { left.add(mark.unit, mark.left) }
    for mark in marked.below { left.add(mark.unit, -mark.left) }
  }

  expect left == factor.units_of(chain)
}
