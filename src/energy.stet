// Energies are exact decimals, so that every worker agrees on whether a drop is beyond the
// tolerance. They're in whatever unit the calculator uses.

pub type Amount = Decimal(9)

// The range leaves room for the difference of any two.
pub type Energy = Amount where -4_000_000_000 <= it <= 4_000_000_000

pub type Tolerance = Amount where it >= 0, "can't be negative"

// Reads a number such as -157.25 or -1.5725e2, and rounds it to nine places.
pub fn parse(text: Str) -> Energy? {
  if Amount.read(text) is some(exact) { return Energy.of(exact) }
  Energy.of(try Amount.from_float(try text.to_float(), :half_even))
}
