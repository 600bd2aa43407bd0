// Whole Ugandan shillings.

// An amount that someone supplies.
pub type Amount = Int where it >= 0

// An amount whose multiples count as round sums.
pub type RoundingUnit = Int where it >= 1

// A sum of Amounts. It's wide enough to add up a ledger of the largest ones, and to multiply that
// by a percentage.
pub type Shillings = i128

pub fn with_commas(shillings: Shillings) -> Text { shillings.text().with_commas() }

pub fn ugx(shillings: Shillings) -> Text { "UGX {with_commas(shillings)}" }

// Reads 1250000, 1,250,000 or 1,250,000.00. It refuses 12,50 and 1.000, which mean different
// amounts in different countries.
pub fn parse_amount(text: Str) -> Amount? {
  written = text.trim_suffix(".00")
  digits = written.replace(",", "")
  amount = try Amount.of(try digits.parse_digits(10))
  if written == digits or written == with_commas(amount) { amount } else { none }
}
