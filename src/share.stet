// Percentages, kept as whole numbers so that a target is met or missed exactly.

pub const whole = 1_000_000

// A part of the whole, in millionths.
pub type Share = Int where 0 <= it <= whole

type Percent = Decimal(4)  // Its unit is a millionth of the whole.

// Reads a percentage such as 12.5%.
pub fn parse(text: Str) -> Share? {
  percent = try Percent.read(try text.strip_suffix("%"))
  Share.of(percent.units)
}

pub fn format(share: Share) -> Text { "{Percent.units(share).text().without_trailing_zeros()}%" }

// Returns true if `part` is at least this share of `total`.
pub fn is_reached(share: Share, part: Int, total: Int) -> Bool {
  claim result == (part * whole >= share * total)

  i128(part) * whole >= i128(share) * total
}
