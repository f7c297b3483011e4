// The units that the tutor knows, and the unit table that relates them.
import ./spelling

// Each line of the unit table defines its unit by one that's higher up, so there's exactly one way
// to get from a unit to another of its kind. A unit with no line is a base unit.
//
// The last four are for a problem's own units. They have no words here, so read and write any unit
// through that problem's Vocabulary.
pub table Unit | symbol: Str | plural: Str | other_names: Str           | line: Str? {
  meter        | "m"         | "m"         | "meter metre"              | none
  kilometer    | "km"        | "km"        | "kilometer kilometre"      | "1 km = 1,000 m"
  centimeter   | "cm"        | "cm"        | "centimeter centimetre"    | "1 m = 100 cm"
  millimeter   | "mm"        | "mm"        | "millimeter millimetre"    | "1 m = 1,000 mm"
  micrometer   | "µm"        | "µm"        | "um μm micrometer micron"  | "1 m = 10⁶ µm"
  nanometer    | "nm"        | "nm"        | "nanometer nanometre"      | "1 m = 10⁹ nm"
  inch         | "in"        | "in"        | "inch inches"              | "1 in = 2.54 cm"
  foot         | "ft"        | "ft"        | "foot feet"                | "1 ft = 12 in"
  yard         | "yd"        | "yd"        | "yard"                     | "1 yd = 3 ft"
  mile         | "mi"        | "mi"        | "mile"                     | "1 mi = 5,280 ft"
  hectare      | "ha"        | "ha"        | "hectare"                  | "1 ha = 10,000 m²"
  milliliter   | "mL"        | "mL"        | "ml milliliter millilitre" | "1 mL = 1 cm³"
  liter        | "L"         | "L"         | "l liter litre"            | "1 L = 1,000 mL"
  gallon       | "gal"       | "gal"       | "gallon"                   | "1 gal = 231 in³"
  quart        | "qt"        | "qt"        | "quart"                    | "1 gal = 4 qt"
  cup          | "cup"       | "cups"      | ""                         | "1 qt = 4 cups"
  tablespoon   | "tbsp"      | "tbsp"      | "tablespoon"               | "1 cup = 16 tbsp"
  teaspoon     | "tsp"       | "tsp"       | "teaspoon"                 | "1 tbsp = 3 tsp"
  gram         | "g"         | "g"         | "gram"                     | none
  kilogram     | "kg"        | "kg"        | "kilogram"                 | "1 kg = 1,000 g"
  milligram    | "mg"        | "mg"        | "milligram"                | "1 g = 1,000 mg"
  tonne        | "t"         | "t"         | "tonne"                    | "1 t = 1,000 kg"
  pound        | "lb"        | "lb"        | "lbs pound"                | "1 lb = 453.59237 g"
  ounce        | "oz"        | "oz"        | "ounce"                    | "1 lb = 16 oz"
  second       | "s"         | "s"         | "sec secs second"          | none
  minute       | "min"       | "min"       | "mins minute"              | "1 min = 60 s"
  hour         | "h"         | "h"         | "hr hrs hour"              | "1 h = 60 min"
  day          | "day"       | "days"      | "d"                        | "1 day = 24 h"
  week         | "week"      | "weeks"     | "wk wks"                   | "1 week = 7 days"
  year         | "yr"        | "yr"        | "yrs year"                 | "1 yr = 365.25 days"
  joule        | "J"         | "J"         | "joule"                    | none
  kilojoule    | "kJ"        | "kJ"        | "kj kilojoule"             | "1 kJ = 1,000 J"
  calorie      | "kcal"      | "kcal"      | "Cal kilocalorie"          | "1 kcal = 4,184 J"
  kwh          | "kWh"       | "kWh"       | "kwh"                      | "1 kWh = 3.6×10⁶ J"
  mole         | "mol"       | "mol"       | "mole"                     | none
  atom         | "atom"      | "atoms"     | ""                         | none
  beat         | "beat"      | "beats"     | "heartbeat"                | none
  breath       | "breath"    | "breaths"   | ""                         | none
  dollar       | "dollar"    | "dollars"   | "$ USD"                    | none
  drop         | "drop"      | "drops"     | "drip"                     | none
  sheet        | "sheet"     | "sheets"    | ""                         | none
  stair        | "stair"     | "stairs"    | ""                         | none
  stride       | "stride"    | "strides"   | ""                         | none
  own_1        | ""          | ""          | ""                         | none
  own_2        | ""          | ""          | ""                         | none
  own_3        | ""          | ""          | ""                         | none
  own_4        | ""          | ""          | ""                         | none
}

pub const own_units: List<Unit> = [:own_1, :own_2, :own_3, :own_4]

// These are the only units of the table whose words a problem may take for units of its own.
const kitchen_units: List<Unit> = [:quart, :cup, :tablespoon, :teaspoon, :ounce]
const kitchen_names = kitchen_units.flat_map(unit => unit.names().map(name => (unit, name)))

// Every way to write the unit. Only whole words take an s, so that "ms" isn't read as meters.
pub fn Unit.names(self) -> List<Text> {
  if own_units.has(self) { return [] }
  var names: List<Text> = [@symbol]
  names.push_unique(@plural)
  for name in @other_names.words() {
    names.push(name)
    if name.size > 3 and not name.ends_with("s") { names.push("{name}s") }
  }

  names
}

// Case matters, since Mg isn't mg.
pub fn Unit.named(name: Str) -> Unit? {
  Unit.all.first_where(unit => unit.names().any(known => known == name))
}

pub data OwnName { singular: Text, plural: Text }

// The words for units in one problem: those that are always known, and `own` for `own_units`.
pub data Vocabulary { own: List<OwnName> } where own.size <= own_units.size

pub const no_own_units = Vocabulary { own: [] }

// This goes before every word for a kitchen measure once a problem has taken any of them, as in
// "US_cup". An own name has only letters, so the two can't be confused.
pub const us_mark = "US_"

fn OwnName.has(self, word: Str) -> Bool { @singular == word or @plural == word }

// Returns true if the unit is a kitchen measure, and this has any word for it.
fn OwnName.takes(self, unit: Unit) -> Bool {
  kitchen_names.any(((measure, word)) => measure == unit and @has(word))
}

fn Vocabulary.needs_mark(self, unit: Unit) -> Bool { @own.any(own => own.takes(unit)) }

pub fn Vocabulary.unit_named(self, name: Str) -> Unit? {
  // Where a problem has its own cup, no word without the mark ever means the table's.
  claim if result is some(unit) and spelling.has_own_measure(self, unit) { name.starts_with("US_") }

  if @own.find_where(own => own.has(name)) is some(at) { return own_units[at] }
  unit = try Unit.named(name.trim_prefix(us_mark))
  if name.starts_with(us_mark) == @needs_mark(unit) { unit } else { none }
}

// The problem's own units that a word for a kitchen measure may be meant for, as "cups" for "cup".
pub fn Vocabulary.namesakes(self, name: Str) -> List<OwnName> {
  unit = Unit.named(name) else return []
  @own.filter(own => own.takes(unit))
}

// Returns true if a new unit can't have this name, since another unit has to keep it.
pub fn Vocabulary.is_taken(self, name: Str) -> Bool {
  @unit_named(name) is some(unit) and not kitchen_units.has(unit)
}

// The units that have a name in this problem.
pub fn Vocabulary.units(self) -> List<Unit> {
  Unit.all.filter(unit => not own_units[@own.size..].has(unit))
}

pub fn Vocabulary.name(self, unit: Unit, is_plural: Bool = false) -> Text {
  at = own_units.find(unit) else {
    word = if is_plural { unit.plural } else { unit.symbol }
    return if @needs_mark(unit) { us_mark + word } else { word }
  }

  own = @own.get(at) else panic("a unit is written only in the problem that has it")
  if is_plural { own.plural } else { own.singular }
}

// The table's lines, in this problem's words.
pub fn Vocabulary.table_entries(self) -> List<Text> {
  Unit.all
    .filter_map(unit => unit.line)
    .map(line => line.words().map(word => @reworded(word)).join(" "))
}

// Of all the words in the table's lines, only those for kitchen measures depend on the problem.
fn Vocabulary.reworded(self, word: Str) -> Text {
  unit =
    kitchen_units.first_where(unit => word == unit.symbol or word == unit.plural) else return word
  @name(unit, is_plural: word == unit.plural)
}
