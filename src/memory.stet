// Amounts of memory, as people write them. They're held in whole kilobytes, with 1,000 to the
// megabyte, so that every amount prints exactly and a column of them adds up to its total.

// What one screen holds, in kilobytes. The upper limit, a terabyte, keeps sums from overflowing.
pub type Cost = Int where 1 <= it <= 1_000_000_000

// The most that a stack may hold. It's written and limited as a cost in MB is, without the unit.
pub data Budget { kilobytes: Cost }

type Megabytes = Decimal(3)

// The kilobytes that an amount stands for, with no limit, or none if it isn't a whole number of
// them.
pub spec fn kilobytes_in(text: [u8]) -> Int? {
  if text.strip_suffix("KB") is some(number) { return parsed_int(number.trim()) }
  kilobytes_in_megabytes(try text.strip_suffix("MB"))
}

// The same, for a number of megabytes that has no unit.
spec fn kilobytes_in_megabytes(number: [u8]) -> Int? {
  digits = try number.trim().utf8()
  if digits.size > 1 << 48 { return none }  // No text that code can hold is that long.
  (try Megabytes.read(digits)).units
}

// Reads a cost such as "800 KB" or "12.5MB".
pub fn parse_cost(text: Str) -> Cost? {
  claim if result is some(cost) { kilobytes_in(text) == cost }
  claim if kilobytes_in(text) is some(amount) and 1 <= amount <= 1_000_000_000 { result == amount }

  if text.strip_suffix("KB") is some(number) { return Cost.of(try number.trim().to_int()) }
  parse_megabytes(try text.strip_suffix("MB"))
}

fn parse_megabytes(number: Str) -> Cost? {
  megabytes = try Megabytes.read(number.trim())
  Cost.of(megabytes.units)
}

pub fn format(kilobytes: Int) -> Text { "{format_megabytes(kilobytes)} MB" }

fn format_megabytes(kilobytes: Int) -> Text {
  Megabytes.units(kilobytes).text().without_trailing_zeros()
}

pub Budget is Shown {
  fn text(self) -> Text { format_megabytes(@kilobytes) }
}

pub Budget is FromText {
  misfit = "must be a number of MB such as 64 or 23.5, in whole KB from 0.001 to 1000000"

  fn read(text: Str) -> Budget? {
    claim if result is some(budget) { kilobytes_in_megabytes(text) == budget.kilobytes }
    claim (result is not none)
      == (kilobytes_in_megabytes(text) is some(amount) and 1 <= amount <= 1_000_000_000)

    Budget { kilobytes: try parse_megabytes(text) }
  }
}
