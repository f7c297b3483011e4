// Numbers that could mean two things. A student may type them, and sees at once how they're read.
// But in a sheet's start or fact they would give a wrong key, so they're faults there.
//
// These rules go by the very signs that were written, and apply even to text that isn't a factor.
import ./tokens

pub type Ambiguity = recipe_fraction | raised_point

pub fn find(written: Str) -> Ambiguity? {
  if has_recipe_fraction(written) { return :recipe_fraction }
  if has_raised_point(written) { :raised_point } else { none }
}

pub fn Ambiguity.message(self) -> Text {
  match self {
    :recipe_fraction =>
      `A fraction such as 1/4 in could mean two things. Write a decimal, as in "0.25 in", or "per" `
        + `if that's what is meant, as in "1 per 4 in".`
    :raised_point =>
      `A raised dot between digits could mean two things. Use a point for decimals, as in "19.3", `
        + `and × to multiply, as in "19 × 3".`
  }
}

// As "1/4 in" has. It's read as 1 per 4 inches, but may be meant as a quarter of an inch.
fn has_recipe_fraction(written: Str) -> Bool {
  (above, some(below)) = written.cut('/') else return false
  is_between_digits(above, below) and not tokens.has_unit(above)
}

// As "19·3" has. It's read as 57, but may be meant as 19.3.
fn has_raised_point(written: Str) -> Bool {
  text = written.replace("⋅", "·")
  parts = text.split_text("·")
  for at in 1..parts.size {
    (before, after) = (parts[at - 1], parts[at])
    if is_between_digits(before, after) and not tokens.starts_with_power_of_ten(after) {
      return true
    }
  }

  false
}

fn is_between_digits(before: Str, after: Str) -> Bool {
  before.bytes.last() is some('0'..='9') and after.bytes.first() is some('0'..='9')
}
