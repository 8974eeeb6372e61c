test "a cost is read in kilobytes" {
  expect parse_cost("800 KB") == 800
  expect parse_cost("12MB") == 12_000
  expect parse_cost("12.5 MB") == 12_500
  expect parse_cost("0.001 MB") == 1
  expect parse_cost("1000000 MB") == 1_000_000_000
}

test "a cost is never rounded or guessed" {
  text = each("", "12", "MB", "12 mb", "12 GB", "1,5 MB", "1.5 KB", "1.0005 MB", "1 2 MB")
  expect parse_cost(text) is none
}

test "a cost is from a kilobyte to a terabyte" {
  text = each("0 KB", "0.0 MB", "-1 KB", "-1 MB", "1000000001 KB", "99999999999999999999 MB")
  expect parse_cost(text) is none
}

test "an amount prints exactly" (cost: Cost) { expect parse_cost(format(cost)) == cost }

expect format(100_000) == "100 MB"
expect format(12_500) == "12.5 MB"
expect format(1) == "0.001 MB"

test "a budget is a number of megabytes, written as in a cost" {
  (text, kilobytes) = each(
    ("64", 64_000),
    ("23.50", 23_500),
    ("23.4990", 23_499),
    ("1e3", 1_000_000),
    ("0.001", 1),
    ("1000000", 1_000_000_000),
  )
  expect Budget.read(text)?.kilobytes == kilobytes
  expect parse_cost("{text} MB") == kilobytes
}

test "a budget has no unit, is never rounded, and has a cost's limits" {
  text = each("", "x", "64 MB", "800KB", "1,5", "6 4", "23.4996", "0", "-1", "1000000.001", "1e99")
  expect Budget.read(text) is none
}

test "a budget reads back from its text" (budget: Budget) {
  expect Budget.read("{budget}") == budget
}
