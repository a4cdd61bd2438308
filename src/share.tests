test "a percentage has up to four decimal places" {
  expect parse("0%") == 0 and parse("100%") == whole
  expect parse("12.5%") == 125_000 and parse("0.0001%") == 1
  expect parse("1e1%") == 100_000
}

test "anything else is refused" {
  expect parse(each("", "%", "5", "0.05", "-1%", "100.0001%", "0.00001%", "5 %", "x%")) is none
}

test "a share reads back as it was written" (share: Share) { expect parse(format(share)) == share }

expect format(100_000) == "10%" and format(2500) == "0.25%"

test "a share is reached exactly, without rounding" {
  expect is_reached(950_000, 1900, 2000)
  expect not is_reached(950_000, 1899, 2000)
  expect not is_reached(666_667, 2, 3)
}
