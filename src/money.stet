// Whole Ugandan shillings.

// An amount that someone supplies.
pub type Amount = Int where it >= 0

// A sum of Amounts. It's wide enough to add up a ledger of the largest ones, and to multiply that
// by a percentage.
pub type Shillings = i128

pub fn with_commas(shillings: Shillings) -> Text { shillings.text().with_commas() }

pub fn ugx(shillings: Shillings) -> Text { "UGX {with_commas(shillings)}" }

expect ugx(1_250_000) == "UGX 1,250,000"
expect with_commas(-100_000) == "-100,000"
