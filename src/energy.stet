// Energies are exact decimals, so that every worker agrees on whether a drop is beyond the
// tolerance. They're in whatever unit the calculator uses.
import decimal

pub type Amount = Decimal(9)

// The range leaves room for the difference of any two.
pub type Energy = Amount where -4_000_000_000 <= it <= 4_000_000_000

// How far one energy may be from another. A tolerance is one, and so is a window.
pub type Margin = Amount where it >= 0, "can't be negative"

// An amount on the command line, where it isn't rounded.
pub data Entered { amount: Amount }

pub Entered is Shown {
  fn text(self) -> Text { "{@amount}" }
}

pub Entered is FromText {
  misfit = "has to be a number with at most 9 decimal places"

  fn read(text: Str) -> Entered? { Entered { amount: try read_exact(text) } }
}

// `Amount.read` won't do, since it refuses an exponent that has more than three digits.
fn read_exact(text: Str) -> Amount? { (try decimal.Unbounded.read(text)).to<Amount>() }

// Reads a number such as -157.25 or -1.5725e2, and rounds it to nine places, with a tie going to
// the even one. That's done on its digits, since a float can't hold nine places of a large number.
pub fn parse(text: Str) -> Energy? {
  written = try decimal.split(text)
  (digits, scale) = written.significant()
  extra_places = -scale - Amount.places
  if extra_places <= 0 { return Energy.of(try read_exact(text)) }
  if extra_places > digits.size { return 0 }

  cut = digits.size - extra_places
  kept = if cut == 0 { 0 } else { try digits[..cut].to_int() }

  // These digits don't end in 0, so they compare as text just as they would as a fraction.
  dropped = digits[cut..]
  rounded = try kept.checked_add(Int(dropped > "5" or (dropped == "5" and kept % 2 == 1)))
  Energy.of(Amount.units(if written.is_negative { -rounded } else { rounded }))
}
