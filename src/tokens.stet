// The signs and words that a factor is written with. parse.stet says how they fit together.
import scan { Scanner }
import ./numeral
import ./units

// Rewrites the signs that the tutor displays, so that whatever it shows can be typed or pasted.
pub fn in_ascii_notation(typed: Str) -> Text {
  var text = "", is_raised = false
  for char in typed.chars {
    raised = if char == '⁻' { "-" } else { numeral.superscript_digits.find(char).map(n => "{n}") }
    if raised is some(sign) {
      text.add(if is_raised { sign } else { "^{sign}" })
    } else {
      if is_raised { text.push(' ') }
      text.push_char(match char {
        '×' | '·' | '⋅' => '*'
        '÷' => '/'
        '−' => '-'
        else => if char.is_space() { ' ' } else { char }
      })
    }

    is_raised = raised is not none
  }

  text.replace("**", "^")
}

// A unit with one of these names would be misread, as in "2 x 3", "2e3" and "5 m per s".
pub fn is_reserved(word: Str) -> Bool { word is "x" | "e" | "E" | "per" }

// A price, such as "$3", counts as a number.
pub fn is_at_number(scanner: Scanner) -> Bool {
  var ahead = copy scanner
  _ = ahead.eat_token("$")
  ahead.skip_to_token() is some('0'..='9' | '.')
}

// A word ends where a price begins, so "$3" is never the unit $ with a power.
pub fn read_word(edit scanner: Scanner) -> Text {
  _ = scanner.skip_to_token()
  start = scanner.offset()
  _ = scanner.eat(units.us_mark)
  while scanner.peek() is some('a'..='z' | 'A'..='Z' | '$' | 'µ' | 'μ')
      and not is_at_number(scanner) {
    _ = scanner.next()
  }

  scanner.text_since(start)
}

pub fn eat_word(edit scanner: Scanner, word: Str) -> Bool {
  var ahead = scanner
  if read_word(edit ahead) != word { return false }
  scanner = ahead
  true
}

pub fn eat_times_sign(edit scanner: Scanner) -> Bool {
  scanner.eat_token("*") or eat_word(edit scanner, "x")
}

// Returns true if there's a price, or a word that could be a unit. The text needn't be a factor.
pub fn has_unit(text: Str) -> Bool {
  if text.has('$') { return true }
  var scanner = scan.new(text)
  loop {
    word = read_word(edit scanner)
    if not word.is_empty() and not is_reserved(word) { return true }
    if word.is_empty() and scanner.next() is none { return false }
  }
}

// As "10^8" and "10⁸" do, but not "1e8" or "100".
pub fn starts_with_power_of_ten(typed: Str) -> Bool {
  text = in_ascii_notation(typed)
  var scanner = scan.new(text)
  scanner.eat("10") and scanner.eat_token("^")
}
