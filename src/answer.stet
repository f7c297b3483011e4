// The numbers that are shown for a finished chain. This is the only place where a value is rounded.
import ./chain { Chain }
import ./numeral { Numeral }
import ./spelling

// `exact` is none if rounding lost nothing.
pub data Answer { rounded: Text, exact: Text? }

pub fn Answer.of(finished: Chain) -> Answer {
  require finished.is_finished()
  claim any figures: Numeral {
    numeral.is_rounding_of(figures, finished.value())
      and spelling.has_figures(result.rounded, figures.digits.value(), figures.exponent)
      and (result.exact is none) == numeral.has_value(figures, finished.value())
  }

  claim if result.exact is some(text) { spelling.is_exactly(text, finished.value()) }

  value = finished.answer()
  figures = numeral.rounded(value)
  is_exact = figures.value().compare(value) == 0
  Answer { rounded: figures.text(), exact: if is_exact { none } else { numeral.exact_text(value) } }
}

// As in "about 29.1 m/s" and "   exactly 29.0576 m/s". The second is empty if rounding lost
// nothing.
pub fn in_words(finished: Chain) -> (Text, Text) {
  Answer { rounded, exact } = Answer.of(finished)
  units = finished.question.target.text(finished.question.vocabulary)
  match exact {
    none => ("{rounded} {units}", "")
    some(value) => ("about {rounded} {units}", "   exactly {value} {units}")
  }
}
