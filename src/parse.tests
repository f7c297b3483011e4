import random
import ./samples { full_vocabulary }

fn read(typed: Str) -> Factor { factor(typed, no_own_units) }

fn reread(typed: Str) -> Text { read(typed).text(no_own_units) }

// Bars, numbers and powers.

test "a factor can be typed in many ways" {
  typed = each(
    "1 cm^3 / 19.3 g",
    "cm3/19.3g",
    "  1 cm³ ÷ 19.3 grams ",
    "x (1 cm**3) / (19.3 g)",
    "* (cm cm*cm per 1.93e1 g)",
    "(1 cm)^3 / 193 x 10^-1 g",
  )
  expect reread(typed) == "1 cm³ / 19.3 g"
}

test "the slash is the bar of the fraction" {
  expect reread("1/100 nm") == "1 / 100 nm" and reread("100 nm") == "100 nm"
  expect reread("4 J / g s") == "4 J / 1 g·s" and reread("$3.50/gal") == "3.50 dollars / 1 gal"
}

test "numbers" {
  expect reread("5,280 ft") == "5,280 ft" and reread(".5 L") == "0.5 L"
  expect reread("3.00x10^8 m") == "3.00×10⁸ m" and reread("1E+9 nm") == "10⁹ nm"
  expect reread("24 * 3600 s") == "86,400 s" and reread("10⁻⁹ m") == "10⁻⁹ m"
}

test "a power covers what it's attached to" {
  expect reread("(1 m / 100 cm)^2") == "(1 m / 100 cm)²"
  expect reread("((1 m) / (100 cm))²") == "(1 m / 100 cm)²"
  expect reread("1 m^2 / (100 cm)^2") == "1 m² / 10,000 cm²"
  expect reread("1 m^2 / 100^2 cm^2") == "1 m² / 10,000 cm²"
  expect reread("1 m^2 s m^3 / 1 g") == "1 m⁵·s / 1 g"
  expect reread("(100 nm)^2") == "(100 nm)²" and reread("(100)^2 nm") == "10,000 nm"
  expect reread("1 m^2 / 100 cm^2") == "1 m² / 100 cm²"
}

test "a number or a power can be in parentheses" {
  expect reread("1 mol / (6.022 x 10^23) atoms") == "1 mol / 6.022×10²³ atoms"
  expect reread("10^(9) nm / m") == "10⁹ nm / 1 m" and reread("10^(-9) m / nm") == "10⁻⁹ m / 1 nm"

  // This is how the tutor draws (10⁹ nm / 1 m)².
  expect reread("(10⁹)² nm² / 1 m²") == "10¹⁸ nm² / 1 m²"
}

// Words for units.

test "a problem's own units are read only with its vocabulary" {
  expect factor("2eggs per tablets^-2 tsp", full_vocabulary).text(full_vocabulary)
    == "2 eggs·tablets² / 1 tsp"
  expect read("5 mL / egg") fails :unknown_unit("egg")
  expect read("5 mL / tsp").units() != factor("5 mL / tsp", full_vocabulary).units()
  expect Typo.unknown_unit("TSP").message(full_vocabulary).ends_with("Did you mean tsp?")
}

test "a marked unit is read as one word, and isn't the problem's own" {
  words = Vocabulary { own: [units.OwnName { singular: "qt", plural: "US" }] }
  expect factor("2US_qt2 per US", words).text(words) == "2 US_qt² / 1 qt"
  expect read("2 US_qt") fails :unknown_unit("US_qt")
  expect factor("2 quarts", words) fails :unclear_unit("quarts")
}

// What's refused.

test "typos" {
  expect read(each("", "1 m /", "/ 2 s")) fails :empty_side
  expect read("1 furlong") fails :unknown_unit("furlong")
  expect read(each("-1 m", "1 m 2", "1.2.3 m", "1 m)", ".", "1 m *", "é")) fails :unexpected(_)
  expect read("(1 / 100) nm") fails :unexpected("nm")
  expect read("1 m / 2 s / 3 g") fails :second_bar
  expect read("1 m = 100 cm") fails :equals_sign
  expect read(each("(1 m / 100 cm", "1 / (100 cm", "1 / 10^(9")) fails :unclosed
  expect read(each("2,54 cm", "0,001 m", "1,0000 m", "1, m")) fails :bad_comma
  expect read(each("0 m / 0 cm", "1 m / 0.0 cm")) fails :zero
  expect read(each("m^0", "m^-0", "s-", "m^", "m^10", "m^9 m", "(m^5)^2 / s")) fails :bad_power
  expect Typo.unknown_unit("KG").message(no_own_units).ends_with("Did you mean kg?")
}

test "numbers that would take too long are refused" {
  expect reread("1e99 m / 1e-99 s") == "10⁹⁹ m / 10⁻⁹⁹ s"
  expect read(
    each("1e100", "1e99999999999999999999", "1e99*1e99", "(1e20)^9 / s")
  ) fails :too_many_digits
  expect read(
    each("7".repeat(100), "1{"0".repeat(999)}", "0.{"0".repeat(999)}1")
  ) fails :too_many_digits
}

test "digits after the point don't count against the power of ten" {
  expect reread("1.5e-99 m") == "1.5×10⁻⁹⁹ m"
  expect read(each("1e-100", "1.5e-100", "1e-99*0.1")) fails :too_many_digits
}

test "a product's limits don't depend on its order" {
  expect reread(each("1e99 x 1e-99 x 1e99", "1e99 x 1e99 x 1e-99")) == "10⁹⁹"
  expect reread("2" + " x $1".repeat(9)) == "2 dollars⁹"
  expect read("2" + " x $1".repeat(10)) fails :bad_power
  expect read("9" + " x 9".repeat(200)) fails :too_many_digits
}

test "any text is read or refused" (text: Text) {
  _ = read(text) catch _ {}
}

// Factors that are written out here by hand, in each notation, up to the limits on what's typed.

type Digits = u64 where it > 0
type Places = Int where 0 <= it <= 19
type Tens = Int where -99 <= it <= 99
type TypedPower = Int where 1 <= it <= 9
type Notation = letter_e | times_ten | raised | calculator

data Quantity { digits: Digits, places: Places, tens: Tens, unit: Unit, power: TypedPower }

// At least one digit comes before the point.
fn Quantity.places_used(self) -> Int { min(@places, "{@digits}".size - 1) }

fn Quantity.typed(self, notation: Notation) -> Text {
  written = "{@digits}"
  point = written.size - @places_used()
  number = if point == written.size { written } else { "{written[..point]}.{written[point..]}" }
  (symbol, plural) = (full_vocabulary.name(@unit), full_vocabulary.name(@unit, is_plural: true))
  match notation {
    :letter_e => "{number}e{@tens} {symbol}{@power}"
    :times_ten => "{number} x 10^{@tens} {plural}^{@power}"
    :raised => "{number}×10{numeral.superscript(@tens)} {symbol}{numeral.superscript(@power)}"
    :calculator => "({number}*10^({@tens})) {symbol}^({@power})"
  }
}

fn Quantity.side(self) -> Side {
  Side {
    number: Numeral { digits: Nat.from_u64(@digits), exponent: @tens - @places_used() },
    terms: [Term { unit: @unit, power: @power }],
  }
}

test "a factor is read as what was typed" (
  top: Quantity,
  bottom: Quantity,
  power: TypedPower,
  notation: Notation,
) {
  meant = Factor { top: top.side(), bottom: bottom.side(), power }
  expect factor("({top.typed(notation)} / {bottom.typed(notation)})^{power}", full_vocabulary)
    == meant

  again = factor(meant.text(full_vocabulary), full_vocabulary)
  expect again.value().compare(meant.value()) == 0 and again.units() == meant.units()
}

// Reading back the text that the tutor writes for a factor.

const pieces = [
  "1", "0", "10", "2.54", "5,280", "e", "-", "9", "^", "²", "(", ")", "/", " ", "*", "x", "m", "cm",
  "beats", "$", "per", ".", "⁻¹",
]

// A factor that's taken back is put on the input line as its text.
test "whatever is read can be read again from its text" (choices: [u8; 7], count: u8) {
  typed = choices[..count % 8].map(choice => pieces[choice % pieces.size]).join("")
  first = read(typed) catch _ { return }
  second = read(first.text(no_own_units))
  expect second.value().compare(first.value()) == 0 and second.units() == first.units()
}

// Numbers of every length, with the point anywhere in them or near either end.

type DigitCount = Int where 1 <= it <= 99
type PointShift = Int where -103 <= it <= 5

test "a factor's text is read as the same factor, either way up and to any power" (
  count: DigitCount,
  shift: PointShift,
  unit: Unit,
  unit_power: TypedPower,
  power: TypedPower,
) {
  number = "7".repeat(each(count, 99))
  side = "{number}e{max(shift, -99 - (number.size - 1))} {full_vocabulary.name(unit)}^{unit_power}"
  typed = factor(each("{side}", "{side} / 3 s"), full_vocabulary).with_power(each(power, -power))

  again = factor(typed.text(full_vocabulary), full_vocabulary)
  expect again.power == typed.power
  for (one, other) in [(again.top, typed.top), (again.bottom, typed.bottom)] {
    expect one.terms == other.terms and one.number.value().compare(other.number.value()) == 0
  }
}

// Negative powers.

test "a negative power can be written in any way that a positive one can" {
  power = each("^-3", "-3", "⁻³", "^(-3)", "**-3", "−3", " ^ -3", "^-1 cm-2")
  expect read("19.3 g{each(" ", "·", " x ")}cm{power}") == read("19.3 g / cm³")
}

test "a unit with a negative power crosses the bar, and numbers stay where they are" {
  expect reread("1 / 19.3 g cm^-3") == "1 cm³ / 19.3 g" and reread("100 nm^-1") == "100 / 1 nm"
  expect reread("s-1") == "1 / 1 s" and reread("1 / s-1") == "1 s"
  expect reread("2 g^-1 / 3 s^-2") == "2 s² / 3 g" and reread("4 J g-1 / s") == "4 J / 1 g·s"
  expect reread("$3.50 gal-1") == "3.50 dollars / 1 gal" and reread("cm3 cm-1") == "1 cm³ / 1 cm"
  expect reread("(0.01 m cm⁻¹)^2") == "(0.01 m / 1 cm)²"
  expect reread("1 / (100 cm m-1)^2 s-1") == "1 m²·s / 10,000 cm²"
}

test "the limit on a power is on each side once the units have moved" {
  expect reread("cm^9 cm^-9") == "1 cm⁹ / 1 cm⁹" and reread("cm^8 / g cm^-1") == "1 cm⁹ / 1 g"
  expect reread("(cm^-5)^2") == "(1 / 1 cm⁵)²"
  expect read(
    each("1 cm^-10", "1 cm^9 / 1 g cm^-1", "cm^-9 / cm", "cm-5 cm-5", "(cm^-5)^2 / s")
  ) fails :bad_power
}

test "a negative power on the whole factor flips it" {
  expect read("(100 nm){each("^-1", "⁻¹", "^(-1)", "**-1")}") == read("1 / 100 nm")
  expect read("(100 cm / 1 m)^-2") == read("(1 m / 100 cm)^2")
  expect read("(19.3 g cm^-3)^-9") == read("(1 cm^3 / 19.3 g)^9")
  expect read(each("(100 nm)^0", "(100 nm)^-0", "(100 nm)^-10")) fails :bad_power
}

test "a number or a part of a factor can't have a negative power" {
  expect read(
    each("100^-1 m", "(100)^-1 m", "1 / (100 nm)^-1", "(100 nm)^-1 / s", "(cm)^-3 g")
  ) fails :bad_power
}

// Units on either side of the slash, with powers of either sign, against the same factor with a
// slash alone. There are few units, so that they repeat and reach the limit.

type SignedPower = Int where -9 <= it <= 9 and it != 0
type FewUnits = cm | g | s

data Written { unit: FewUnits, power: SignedPower }

fn Written.typed(self, notation: Notation) -> Text {
  match notation {
    :letter_e => " {@unit.name}{@power}"
    :times_ten => " x {@unit.name}^{@power}"
    :raised => "·{@unit.name}{numeral.superscript(@power)}"
    :calculator => "*{@unit.name}^({@power})"
  }
}

fn factor_unless_too_high(typed: Str) -> Factor? {
  read(typed) catch :bad_power { none }
}

type FewWritten = List<Written> where it.size <= 4

test "negative powers are read or refused just as the factor with a slash is" (
  before: FewWritten,
  after: FewWritten,
  power: SignedPower,
  notation: Notation,
) {
  var top = "19.3", bottom = "2.50"
  for (terms, is_on_top) in [(before, true), (after, false)] {
    for term in terms {
      edit side = if (term.power > 0) == is_on_top { top } else { bottom }
      side.add(" {term.unit.name}^{term.power.abs()}")
    }
  }

  if power < 0 { swap(edit top, edit bottom) }
  above = before.map(term => term.typed(notation)).join("")
  below = after.map(term => term.typed(notation)).join("")
  expect factor_unless_too_high("(19.3{above} / 2.50{below})^{power}")
    == factor_unless_too_high("({top} / {bottom})^{power.abs()}")
}

// Prices.

test "digits straight after a dollar sign are never a power" {
  before = each("12 ", "12", "$", "$2 ", "12 kg ", "12 kg", "12 kg x ", "(12) ", "h / kg·")
  expect read("{before}${each(1..10)}") fails :unexpected(_)
  expect reread(each("12 $^3", "12 $³", "12 x $**3")) == "12 dollars³"
  expect reread("12 x $") == "12 dollars" and reread("12 h $-1") == "12 h / 1 dollar"
}

// Products of numbers and prices, against their numbers multiplied here. Two large powers of ten
// can pass the limit before a small one brings the product back.

type SmallDigits = Int where 1 <= it <= 999

data Multiplier { digits: SmallDigits, tens: Tens, is_price: Bool, notation: Notation }

type Product = List<Multiplier> where 1 <= it.size <= 4

fn Multiplier.typed(self) -> Text {
  sign = if @is_price { "$" } else { "" }
  match @notation {
    :letter_e => "{sign}{@digits}e{@tens}"
    :times_ten => "{sign}{@digits} x 10^{@tens}"
    :raised => "10{numeral.superscript(@tens)}×{sign} {@digits}"
    :calculator => "{sign}.{@digits.zero_pad(3)}E{@tens + 3}"
  }
}

test "a product of numbers and prices means the same in any order" (product: Product, seed: Int) {
  var rng = random.new(seed), parts = product.map(part => part.typed()), whole = 1
  rng.shuffle(edit parts)
  typed = parts.join(each(" x ", "x", " * ", "×", "·"))

  for part in product { whole *= part.digits }
  (exponent, prices) = (product.sum(part => part.tens), product.count(part => part.is_price))
  if exponent > 99 or exponent + "{whole}".size - 1 < -99 {
    expect read(typed) fails :too_many_digits
    return
  }

  meant = Side {
    number: Numeral { digits: Nat.from_u64(u64(whole)), exponent },
    terms: if prices == 0 { [] } else { [Term { unit: :dollar, power: prices }] },
  }

  expect read(typed) == Factor { top: meant }
  for bar in ["/", " per"] { expect read("2 h{bar}{typed}").bottom == meant }
  expect read("2 h / ({typed})").bottom == meant
}
