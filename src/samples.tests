// Questions and chains that several modules' tests share.
import ./chain { Chain }
import ./parse
import ./question { Question }

pub fn gold() -> Question {
  facts = [("Density", "19.3 g / cm^3"), ("Thickness", "100 nm")]
  Question(:gold_leaf, "How much wall will 1 g of gold cover?", "1 g", "m^2", facts)
}

pub fn gold_chain(typed: [Str]) -> Chain {
  var built = Chain.new(gold())
  for text in typed { expect built.add(parse.known_factor(text)) }
  built
}
