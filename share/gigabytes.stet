// Amounts of data as people type and read them.

pub type Gb = Decimal(2)

// A form shows the message that follows each `where`. `Flagged` is a heavy day's amount. "Extra
// data" always means what's `Bought` or `Carried`.
pub type Allowance = Gb where 0 < it <= 10_000, "Enter an allowance from 0.01 to 10,000 GB."
pub type Total = Gb where 0 <= it <= 10_000, "Enter a total from 0 to 10,000 GB."
pub type Flagged = Gb where 0 < it <= 1_000, "Enter an amount from 0.01 to 1,000 GB."
pub type Bought = Gb where 0 < it <= 10_000, "Enter a top-up from 0.01 to 10,000 GB."
pub type Carried = Gb where 0 <= it <= 10_000, "Enter a figure from 0 to 10,000 GB."
pub type Counter = Gb where 0 <= it <= 10_000, "Enter a figure from 0 to 10,000 GB."

// The forecast works in whole MB.
pub fn in_mb(amount: Gb) -> Int { amount.units * 10 }

pub fn from_mb(mb: Int) -> Gb { Gb.units((mb + 5) / 10) }

// Writes an exact amount with no trailing zeros, as in "4.5 GB".
pub fn exact(amount: Gb) -> Text {
  (whole, hundredths) = (amount.units / 100, amount.units % 100)
  if hundredths == 0 { return "{whole.with_commas()} GB" }
  if hundredths % 10 == 0 { return "{whole.with_commas()}.{hundredths / 10} GB" }
  "{whole.with_commas()}.{hundredths.zero_pad(2)} GB"
}

// Writes an estimate's GB to one place. It's rounded up, so that it can't show less than is known.
pub fn rough(mb: Int) -> Text {
  tenths = mb.ceil_div(100)
  "{(tenths / 10).with_commas()}.{tenths % 10}"
}

// The same to two places, for a day's data.
pub fn fine(mb: Int) -> Text {
  hundredths = mb.ceil_div(10)
  "{(hundredths / 100).with_commas()}.{(hundredths % 100).zero_pad(2)}"
}

expect [0, 1, 400, 1_000_001].map(fine) == ["0.00", "0.01", "0.40", "1,000.01"]
expect [0, 1, 4000, 4040].map(rough) == ["0.0", "0.1", "4.0", "4.1"]
expect exact(0) == "0 GB" and exact(1200) == "1,200 GB"
expect exact(4.5) == "4.5 GB" and exact(4.05) == "4.05 GB"
