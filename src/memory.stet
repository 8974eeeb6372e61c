// Amounts of memory, as people write them. They're held in whole kilobytes, with 1,000 to the
// megabyte, so that every amount prints exactly and a column of them adds up to its total.

// What one screen holds, in kilobytes. The upper limit, a terabyte, keeps sums from overflowing.
pub type Cost = Int where 1 <= it <= 1_000_000_000

type Megabytes = Decimal(3)

// Reads a cost such as "800 KB" or "12.5MB".
pub fn parse_cost(text: Str) -> Cost? {
  if text.strip_suffix("KB") is some(number) { return Cost.of(try number.trim().to_int()) }
  number = try text.strip_suffix("MB")
  megabytes = try Megabytes.read(number.trim())
  Cost.of(megabytes.units)
}

pub fn format(kilobytes: Int) -> Text {
  "{Megabytes.units(kilobytes).text().without_trailing_zeros()} MB"
}
