import ./samples { full_vocabulary }

test "each name stands for one unit" {
  for unit in Unit.all {
    for name in unit.names() { expect Unit.named(name) == unit }
  }
}

expect Unit.named("inches") == :inch and Unit.named("litres") == :liter
expect Unit.named("secs") == :second and Unit.named("mins") == :minute
expect Unit.named("wks") == :week and Unit.named("yrs") == :year
expect Unit.named("ms") is none and Unit.named("Mg") is none and Unit.named("") is none

// What a student means by each name, other than a unit's own word and its plural.
const meanings: List<(Text, Text)> = [
  ("m", "metre"),
  ("km", "kilometre"),
  ("cm", "centimetre"),
  ("mm", "millimetre"),
  ("µm", "um μm micron"),
  ("nm", "nanometre"),
  ("in", "inches"),
  ("ft", "feet"),
  ("mL", "ml millilitre"),
  ("L", "l litre"),
  ("lb", "lbs"),
  ("s", "sec"),
  ("h", "hr hrs"),
  ("day", "d"),
  ("week", "wk"),
  ("kJ", "kj"),
  ("kcal", "Cal kilocalorie"),
  ("beat", "heartbeat"),
  ("dollar", "$ USD"),
  ("drop", "drip"),
]

// A wrong name would let a false factor in, as "cal" for kJ would.
test "no unit has a name that means something else" {
  for unit in Unit.all {
    others = meanings.first_where(((symbol, _)) => symbol == unit.symbol)?.1 else ""
    meant = "{unit.symbol} {unit.name} {others}"
    for name in unit.names() {
      expect meant.words().any(word => name == word or name == "{word}s")
    }
  }
}

test "every unit is read from the names that it's written with" (unit: Unit, is_plural: Bool) {
  expect full_vocabulary.unit_named(full_vocabulary.name(unit, is_plural)) == unit
}

expect no_own_units.unit_named("egg") is none and full_vocabulary.unit_named("tsps") is none

test "the kitchen measures are read by their names" {
  expect kitchen_units.map(unit => unit.names().join(" ")) == [
    "qt quart quarts",
    "cup cups",
    "tbsp tablespoon tablespoons",
    "tsp teaspoon teaspoons",
    "oz ounce ounces",
  ]
}

test "the kitchen's lines come after the gallon's and the pound's" {
  lines = no_own_units.table_entries().join("; ")
  expect lines.contains("231 in³; 1 gal = 4 qt; 1 qt = 4 cups; 1 cup = 16 tbsp; 1 tbsp = 3 tsp; ")
  expect lines.contains("453.59237 g; 1 lb = 16 oz; ")
}

fn taking(singular: Str, plural: Str) -> Vocabulary {
  Vocabulary { own: [OwnName { singular, plural }] }
}

test "a unit of the table is marked where a problem has taken its name, and only there" {
  taken = each("qt", "quarts")
  words = each(taking(taken, "jugs"), taking("jug", taken))
  expect words.unit_named(taken) == :own_1 and words.name(:quart) == "US_qt"
  expect words.unit_named(each("US_qt", "US_quart")) == :quart
  expect words.unit_named(each("quart", "US_lb", "US_jug", "US_", "US_US_qt")) is none
  expect words.table_entries().filter(line => line.contains("US_"))
    == ["1 gal = 4 US_qt", "1 US_qt = 4 cups"]
}

expect no_own_units.table_entries() == Unit.all.filter_map(unit => unit.line.map(line => "{line}"))

test "whichever word is taken, its measure needs the mark, and no other unit changes" {
  choices = kitchen_units.flat_map(unit => unit.names())
  taken = choices[each(0..choices.size)]
  words = each(taking(taken, "jugs"), taking("jug", taken))
  for unit in no_own_units.units() {
    is_marked = unit.names().has(taken)
    (right, wrong) = if is_marked { ("US_", "") } else { ("", "US_") }
    expect words.name(unit) == right + unit.symbol
    expect words.name(unit, is_plural: true) == right + unit.plural
    for name in unit.names() {
      expect words.unit_named(right + name) == unit
      expect words.unit_named(wrong + name) == if name == taken { Unit.own_1 } else { none }
    }
  }
}
