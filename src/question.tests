import ./units { Unit, no_own_units }

// The size of each unit in SI units, written without looking at the unit table.
table si_size(unit: Unit) -> F64 {
  :kilometer or :tonne or :kilojoule       => 1e3
  :centimeter                              => 1e-2
  :millimeter or :liter or :gram           => 1e-3
  :micrometer or :milliliter or :milligram => 1e-6
  :nanometer                               => 1e-9
  :inch                                    => 0.0254
  :hectare                                 => 1e4
  :pound                                   => 0.45359237
  :minute                                  => 60.0
  :hour                                    => 3600.0
  :day                                     => 86400.0
  :week                                    => 604800.0
  :calorie                                 => 4184.0
  :kwh                                     => 3.6e6
  else                                     => 1.0
}

fn in_si(factors: [Factor]) -> F64 {
  value = factor.value_of(factors)
  number = value.top.to_integer().divide_to_float(value.bottom.to_integer()) else panic("it fits")
  number * size_in_si(factor.units_of(factors))
}

fn size_in_si(units: Powers) -> F64 {
  var size = 1.0
  for unit in Unit.all { size *= si_size(unit).pow(F64(units.of(unit))) }
  size
}

// The formula that a physicist would use, where `fact` has the facts in the order that they're
// given.
fn by_formula(topic: Topic, start: F64, fact: [F64]) -> F64 {
  match topic {
    :gold_leaf => start / fact[0] / fact[1]
    :heart | :air | :lamp => start * fact[0] * fact[1]
    :road_trip => start * fact[1] * fact[2]
    :rain | :hair | :sprint => start * fact[0]
    :light => start / fact[0]
    :tap => start * fact[0] / fact[1]
    :chocolate => start * fact[0] / fact[1] * fact[2]
    :coin => start * fact[0] / fact[1] * fact[2]
    :oil_slick => start / fact[1]
    :paper => start / fact[0] * fact[1]
    :breath => start * fact[0] * fact[1] * fact[2]
  }
}

test "every question has a route, which agrees with the physics" {
  topic = each(Topic.all)
  var rng = random.new(1)
  for _ in 0..60 {
    asked = generate(topic, edit rng)
    route = asked.known.route(asked.target.over(asked.start.units())) else panic("it has no route")
    expected =
      by_formula(topic, in_si([asked.start]), asked.facts.map(fact => in_si([fact.factor])))
    expect (in_si([asked.start] + route) / expected - 1.0).abs() < 1e-12
    expect 2 <= route.size <= 6
    expect asked.story.contains(asked.start.top.text(no_own_units))
    expect asked.start.bottom.text(no_own_units)
      == if asked.story.contains(" a second") { "1 s" } else { "1" }
  }
}

test "facts are worded from their factors" {
  facts = [("Density", "19.3 g / cm^3"), ("Depth", "100 nm"), ("Price", "$6 / 500 sheets")]
  expect Question(:gold_leaf, "", "1 g", "m^2", facts).facts.map(fact => fact.text(no_own_units))
    == ["Density: 19.3 g per cm³", "Depth: 100 nm", "Price: 6 dollars per 500 sheets"]
}

test "a deck starts with gold leaf, and deals each topic once in each round" (seed: Int) {
  var deck = Deck.new(seed)
  count = Topic.all.size
  dealt = List.filled_by(2 * count, _ => deck.deal().title)
  expect dealt[0] == Topic.gold_leaf.title and dealt[count - 1] != dealt[count]
  expect Set.of(dealt[..count]).size == count and Set.of(dealt[count..]).size == count
}
