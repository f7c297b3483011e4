// The answer that's shown for a finished chain. This is the only place where a value is rounded.
import ./chain { Chain }
import ./numeral { Numeral }
import ./spelling

// `exact` is none if rounding lost nothing.
pub data Answer { rounded: Text, exact: Text?, units: Text }

pub fn Answer.of(finished: Chain) -> Answer {
  require finished.is_finished()
  claim any figures: Numeral {
    numeral.is_rounding_of(figures, finished.value())
      and spelling.has_figures(result.rounded, figures.digits.value(), figures.exponent)
      and (result.exact is none) == numeral.has_value(figures, finished.value())
  }

  claim if result.exact is some(text) { spelling.is_exactly(text, finished.value()) }

  value = finished.answer()
  figures = numeral.rounded(value)
  is_exact = figures.value().compare(value) == 0
  Answer {
    rounded: figures.text(),
    exact: if is_exact { none } else { numeral.exact_text(value) },
    units: finished.question.target.text(finished.question.vocabulary),
  }
}

// As in "29.1 m/s".
pub fn Answer.amount(self) -> Text { "{@rounded} {@units}" }

// The sign that goes between the chain and the amount.
pub fn Answer.sign(self) -> Str {
  if @exact is none { "=" } else { "≈" }
}

// As in "about 29.1 m/s" and "320 mg".
pub fn Answer.in_words(self) -> Text {
  if @exact is none { @amount() } else { "about {@amount()}" }
}

// As in "exactly 29.0576 m/s". Returns none if rounding lost nothing.
pub fn Answer.exact_words(self) -> Text? { @exact.map(value => "exactly {value} {@units}") }
