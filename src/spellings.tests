// The ways to write one number, for tests to draw from.

pub data Spelling {
  exponent: Exponent?,
  exponent_zeros: Zeros,
  leading_zeros: Zeros,
  trailing_zeros: Zeros,
  is_capital: Bool,
  has_plus: Bool,
}

pub type Exponent = Int where -1200 <= it <= 1200
pub type Zeros = Int where 0 <= it <= 30

// Writes the number whose last `places` digits come after the point.
pub fn Spelling.write(self, is_negative: Bool, digits: Str, places: Int) -> Text {
  shifted = places + (@exponent else 0)
  fraction_size = max(shifted, 0)
  padded = (digits + "0".repeat(fraction_size - shifted)).pad_start(fraction_size, '0')
  point = padded.size - fraction_size
  whole = "0".repeat(@leading_zeros) + padded[..point]
  fraction = padded[point..] + "0".repeat(@trailing_zeros)
  plain = @sign(is_negative) + if fraction.is_empty() { whole } else { "{whole}.{fraction}" }

  exponent = @exponent else return plain
  letter = if @is_capital { "E" } else { "e" }
  "{plain}{letter}{@sign(exponent < 0)}{"0".repeat(@exponent_zeros)}{exponent.abs()}"
}

fn Spelling.sign(self, is_negative: Bool) -> Text {
  if is_negative { "-" } else if @has_plus { "+" } else { "" }
}
