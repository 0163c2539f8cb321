expect parse("12") == 12_000
expect parse("0.25") == 250
expect parse(".5") == 500
expect parse("7.") == 7_000
expect parse("1.5E+2") == 150_000
expect parse("0e2000000000") == 0
expect parse("1000000") == 1_000_000_000

test "what's finer than a thousandth is rounded up" {
  expect parse("4.00000000000000000000000001") == 4_001
  expect parse("4.00000000000000000000000000") == 4_000
  expect parse("1.5e-05") == 1
}

test "anything else is refused" {
  number =
    each("", ".", "-1", "+1", "1,5", "1.2.3", "e3", "1e", "inf", "1000000.0001", "1e2000000000")
  expect parse(number) is none
}

test "agrees with whole-number arithmetic" (millionths: u32) {
  expected = Int(millionths).ceil_div(1000)
  expect parse("{millionths}e-6") == i32(expected)
  expect parse("{millionths / 1_000_000}.{(millionths % 1_000_000).zero_pad(6)}") == i32(expected)
}
