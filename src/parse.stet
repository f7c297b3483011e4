// Reads a factor as a student would type it, such as "1 cm^3 / 19.3 g" or "(1 m / 100 cm)^2".
// The slash is the fraction's bar, so "1 / 100 nm" has the 100 and the nm both below it.
// A unit with a negative power is moved across the bar here, so no other module ever sees one.
import big { Nat }
import scan { Scanner }
import ./factor { Factor, Side }
import ./numeral { Numeral }
import ./powers { Power, Term }
import ./tokens { eat_times_sign, eat_word, is_at_number, read_word }
import ./units { Unit, Vocabulary, no_own_units }

// Without these limits, a few keys could ask for a number with billions of digits.
pub const max_power = 9
const max_digits = 99
const max_exponent = 99

const digits = ascii_set("0123456789")
const digits_and_commas = ascii_set("0123456789,")
const in_a_power = ascii_set("0123456789^()+- ")

pub type Typo =
  | empty_side
  | unknown_unit(Text)
  | unclear_unit(Text)
  | unexpected(Text)
  | second_bar
  | equals_sign
  | unclosed
  | bad_comma
  | zero
  | bad_power
  | too_many_digits

pub fn Typo.message(self, vocabulary: Vocabulary) -> Text {
  match self {
    :empty_side => "Type a number and a unit on each side of the slash, as in 1 m / 100 cm."
    :unknown_unit(name) => match vocabulary.units()
        .first_where(unit => vocabulary.name(unit).equals_no_case_ascii(name)) {
      some(unit) => "There's no unit called \"{name}\". Did you mean {vocabulary.name(unit)}?"
      none => "There's no unit called \"{name}\" in the table or the facts."
    }
    :unclear_unit(name) => {
      own = vocabulary.namesakes(name).map(unit => "\"{unit.singular}\"").join(" or ")
      "\"{name}\" could be this problem's own unit or the table's. Write {own} for its own, or "
        + "\"{units.us_mark}{name}\" for the table's."
    }
    :unexpected(rest) => "I can't read the part from \"{rest}\". A factor looks like 1 m / 100 cm."
    :second_bar => "One factor at a time, please. It has just one slash."
    :equals_sign => "Write it as a fraction, with a slash. Which side goes on top is up to you."
    :unclosed => "A parenthesis isn't closed."
    :bad_comma => "Commas go between thousands, as in 5,280. For decimals use a point, as in 2.54."
    :zero => "A factor can't have a zero on either side."
    :bad_power =>
      "Except on 10, a power goes from 1 to {max_power}, or from -1 to -{max_power} on a unit or "
        + "the whole factor. A unit's powers can add up to {max_power} on each side of the bar."
    :too_many_digits =>
      "A number can have {max_digits} digits, and a power of ten up to {max_exponent}."
  }
}

// A factor, with what it doesn't show about how it was typed: (s)^-1, 1 s^-1 and s^-1 are the same
// factor. The 1 in 1/s only holds the place above the bar, so it doesn't count as a number.
pub data TypedFactor { factor: Factor, has_number: Bool, has_whole_power: Bool }

// What's typed on one side of the slash. `number` is none if it has units alone.
data Amount { number: Numeral? = none, terms: Terms = Terms {} }

// Units in the order that they were typed. `below` has those whose powers were negative.
data Terms { above: List<Term> = [], below: List<Term> = [] }

pub fn factor(typed: Str, vocabulary: Vocabulary) -> Factor {
  as_typed(typed, word => unit_in(vocabulary, word)).factor
}

pub fn unit_in(vocabulary: Vocabulary, word: Str) -> Unit {
  vocabulary.unit_named(word) else {
    if vocabulary.namesakes(word).is_empty() { fail Typo.unknown_unit(word) }
    fail Typo.unclear_unit(word)
  }
}

// Passes each word for a unit to `look_up`, from left to right, and stops at the first failure.
pub fn as_typed<E>(typed: Str, look_up: fn(Str) -> Unit fails E | Typo) -> TypedFactor {
  text = tokens.in_ascii_notation(typed)
  if text.has('=') { fail Typo.equals_sign }
  if text.count("/") > 1 { fail Typo.second_bar }

  var scanner = scan.new(text)
  _ = eat_times_sign(edit scanner)
  is_wrapped = is_in_parentheses(scanner.rest.trim()) and scanner.eat_token("(")
  top = read_side(edit scanner, look_up)
  has_bar = scanner.eat_token("/") or eat_word(edit scanner, "per")
  bottom = if has_bar { read_side(edit scanner, look_up) } else { Amount {} }
  has_number_above = top.number is not none and not (has_bar and top.is_bare_one())
  has_number = has_number_above or bottom.number is not none
  fraction = top.over(bottom)

  power = if is_wrapped { read_closing(edit scanner) } else { none }
  if scanner.skip_to_token() is not none { fail unexpected(scanner) }

  TypedFactor {
    factor: fraction.with_power(power else 1),
    has_number,
    has_whole_power: power is not none,
  }
}

// For factors in the program's own text.
pub fn known_factor(text: Str) -> Factor {
  factor(text, no_own_units) catch typo { panic("{text}: {typo.message(no_own_units)}") }
}

fn Amount.is_bare_one(self) -> Bool { @number == Numeral.one() and @terms.is_empty() }

// Numbers stay on their own side of the bar, and units go where their powers put them.
fn Amount.over(take self, take bottom: Amount) -> Factor {
  @terms.multiply(bottom.terms, -1)
  Factor {
    top: Side { number: @number else Numeral.one(), terms: @terms.above },
    bottom: Side { number: bottom.number else Numeral.one(), terms: @terms.below },
  }
}

fn Terms.is_empty(self) -> Bool { @above.is_empty() and @below.is_empty() }

// Multiplies by `other` raised to `power`.
fn Terms.multiply(edit self, other: Terms, power: Int) {
  for term in other.above { @add(term.unit, term.power * power) }
  for term in other.below { @add(term.unit, -term.power * power) }
}

// A unit below isn't cancelled against the same unit above.
fn Terms.add(edit self, unit: Unit, power: Int) {
  require power != 0

  edit side = if power > 0 { @above } else { @below }
  match side.find_where(term => term.unit == unit) {
    some(at) => side[at].power += power.abs()
    none => side.push(Term { unit, power: power.abs() })
  }

  if side.any(term => term.power > max_power) { fail Typo.bad_power }
}

// Tells "(1 m / 100 cm)^2" and "(100 nm)^2" from "(1 m) / (100 cm)" and "(100)^2 nm^2".
fn is_in_parentheses(text: Str) -> Bool {
  if not text.starts_with("(") { return false }
  var depth = 0
  for at, byte in text.bytes {
    if byte == '/' { return true }
    if byte == '(' { depth += 1 }
    if byte == ')' { depth -= 1 }
    if depth == 0 {
      return text.bytes[at + 1..].all(next => in_a_power.has(next))
    }
  }

  true
}

// Reads "100 cm", "(100 cm)^2" or "(100)^2 cm^2".
fn read_side<E>(edit scanner: Scanner, look_up: fn(Str) -> Unit fails E | Typo) -> Amount {
  if not scanner.eat_token("(") { return read_amount(edit scanner, look_up) }
  inner = read_amount(edit scanner, look_up)
  power = positive(read_closing(edit scanner) else 1)

  var raised = Amount {}
  raised.terms.multiply(inner.terms, power)
  read_terms(edit scanner, edit raised.terms, look_up)
  if inner.number is some(number) { raised.number = within_limits(number.pow(power)) }
  raised
}

// Reads a closing parenthesis, and returns the power after it, if there is one.
fn read_closing(edit scanner: Scanner) -> Int? {
  expect_closing(edit scanner)
  if scanner.eat_token("^") { read_power(edit scanner) } else { none }
}

fn expect_closing(edit scanner: Scanner) {
  if scanner.eat_token(")") { return }
  fail if scanner.is_at_end() { Typo.unclosed } else { unexpected(scanner) }
}

fn read_amount<E>(edit scanner: Scanner, look_up: fn(Str) -> Unit fails E | Typo) -> Amount {
  var amount = Amount {}
  if is_at_number(scanner) {
    amount = read_product(edit scanner)
  } else if scanner.eat_token("$") {
    amount.terms.add(:dollar, 1)
  }

  read_terms(edit scanner, edit amount.terms, look_up)
  if amount.number is none and amount.terms.is_empty() {
    fail if scanner.skip_to_token() is none | some('/') {
      Typo.empty_side
    } else {
      unexpected(scanner)
    }
  }

  amount
}

fn read_terms<E>(
  edit scanner: Scanner,
  edit terms: Terms,
  look_up: fn(Str) -> Unit fails E | Typo,
) {
  while read_term(edit scanner, look_up) is some((unit, power)) { terms.add(unit, power) }
}

// Reads "cm", "cm^3", "cm3" or "cm-3". If there's no unit next, it reads nothing.
fn read_term<E>(edit scanner: Scanner, look_up: fn(Str) -> Unit fails E | Typo) -> (Unit, Int)? {
  var ahead = scanner
  _ = eat_times_sign(edit ahead)
  name = read_word(edit ahead)
  if name.is_empty() or name == "per" { return none }

  unit = look_up(name)
  has_power =
    (ahead.peek_byte() is some(next) and (next.is_digit() or next == '-')) or ahead.eat_token("^")
  power = if has_power { read_power(edit ahead) } else { 1 }
  scanner = ahead
  (unit, power)
}

fn read_power(edit scanner: Scanner) -> Int {
  power = read_integer(edit scanner) else fail Typo.bad_power
  if not 1 <= power.abs() <= max_power { fail Typo.bad_power }
  power
}

// Only a unit or the whole factor can have a negative power.
fn positive(power: Int) -> Power { Power.of(power) else fail Typo.bad_power }

// Reads numbers and prices, as in "3.00 x 10^8" or "12 * $3".
fn read_product(edit scanner: Scanner) -> Amount {
  var dollars = Terms {}, product = Numeral.one()
  loop {
    if scanner.eat_token("$") { dollars.add(:dollar, 1) }
    next = read_raised_decimal(edit scanner)
    product = Numeral {
      digits: product.digits.mul(next.digits),
      exponent: product.exponent + next.exponent,
    }

    // The digits only ever grow, but a later number may bring the power of ten back in range.
    if product.digits.decimal().size > max_digits { fail Typo.too_many_digits }

    var ahead = scanner
    if not eat_times_sign(edit ahead) or not is_at_number(ahead) { break }
    scanner = ahead
  }

  Amount { number: within_limits(product), terms: dollars }
}

// Reads "2.54", "1e-9", "10^-9" or "100^2".
fn read_raised_decimal(edit scanner: Scanner) -> Numeral {
  base = read_decimal(edit scanner)
  var ahead = scanner
  if (ahead.eat("e") or ahead.eat("E")) and read_exponent(edit ahead) is some(exponent) {
    scanner = ahead
    return Numeral { ..base, exponent: base.exponent + exponent }
  }

  if not scanner.eat_token("^") { return base }
  if base.text() != "10" { return base.pow(positive(read_power(edit scanner))) }
  Numeral { ..Numeral.one(), exponent: read_exponent(edit scanner) else fail Typo.bad_power }
}

fn read_exponent(edit scanner: Scanner) -> Int? {
  exponent = try read_integer(edit scanner)

  // Digits after the point may bring it back in range, so `within_limits` has the last word.
  if exponent.abs() > max_exponent + max_digits { fail Typo.too_many_digits }
  exponent
}

// Reads "9", "-9" or "(-9)".
fn read_integer(edit scanner: Scanner) -> Int? {
  is_wrapped = scanner.eat_token("(")
  is_negative = scanner.eat_token("-")
  if not is_negative { _ = scanner.eat_token("+") }
  written = scanner.eat_word(digits)
  if written.is_empty() { return none }

  size = written.to_int() else fail Typo.too_many_digits
  if is_wrapped { expect_closing(edit scanner) }
  if is_negative { -size } else { size }
}

fn read_decimal(edit scanner: Scanner) -> Numeral {
  whole = scanner.eat_word(digits_and_commas)
  if whole.has(',') and (whole.starts_with("0") or whole != whole.replace(",", "").with_commas()) {
    fail Typo.bad_comma
  }

  places = if scanner.eat(".") { scanner.eat_while(digits) } else { "" }
  written = whole.replace(",", "") + places
  if written.is_empty() { fail Typo.unexpected(".") }

  // Zeros that only place the point don't count as digits, since the tutor adds them to a number
  // when it writes one back.
  figures = written[written.skip(0, "0")..]
  if figures.is_empty() { fail Typo.zero }
  size = min(figures.size, max_digits)
  if figures.skip(size, "0") < figures.size { fail Typo.too_many_digits }

  number = Nat.parse_decimal(figures[..size]) else panic("it has only digits")
  Numeral { digits: number, exponent: figures.size - size - places.size }
}

fn within_limits(take number: Numeral) -> Numeral {
  // Digits after the point lower the exponent, but 1.5e-99 still has a power of ten that's allowed.
  size = number.digits.decimal().size
  if size > max_digits
      or number.exponent > max_exponent
      or number.exponent + size - 1 < -max_exponent {
    fail Typo.too_many_digits
  }

  number
}

fn unexpected(scanner: Scanner) -> Typo {
  var ahead = copy scanner
  Typo.unexpected(ahead.eat_until('\n').trim().first_bytes(20))
}
