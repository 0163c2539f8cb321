// The three resources, and amounts of them.

pub table Resource | column: Str  | unit: Str {
  cpu              | "cpu_cores"  | "cores"
  memory           | "memory_gib" | "GiB"
  disk             | "disk_mb_s"  | "MB/s"
}

pub const max_amount = 1_000_000_000

// Thousandths of a resource's unit. Whole numbers make every tally exact in any order, and signed
// ones can be compared in one vector instruction.
pub type Amount = i32 where 0 <= it <= max_amount

// What a sample says of one resource: a load, or else `nan` or `blank`, which are below every
// limit. Only a load is a *reading*. Of a server's values at one instant, the greatest wins.
pub type Value = i32 where blank <= it <= max_amount

// A gap starts here, so the load before it stands no longer.
pub const nan = -1

// The resource wasn't sampled, which ends nothing.
pub const blank = -2

pub type Thousandths = Decimal(3)

// Reads a number such as 12, 0.25 or 1.5e-05. Anything finer than a thousandth is rounded up, so a
// load that's above a capacity is still above it afterward.
pub fn parse(number: [u8]) -> Amount? {
  lowered = number.lower_ascii()
  (mantissa, exponent_text) = lowered.cut('e')
  exponent = if exponent_text is some(given) { try i32.of(try given.to_int()) } else { 0 }
  (whole, fraction) = mantissa.cut('.')
  digits = concat([whole, fraction else []])
  if digits.is_empty() or not digits.all(digit => digit.is_digit()) { return none }

  point = whole.size + exponent + 3  // how many digits the whole thousandths take
  var thousandths = 0, has_rest = false
  for at, digit in digits {
    if at < point {
      thousandths = thousandths * 10 + (digit - '0')
    } else if digit != '0' {
      has_rest = true
    }

    if thousandths > max_amount { return none }
  }

  for _ in digits.size..point {
    if thousandths == 0 or thousandths > max_amount { break }
    thousandths *= 10
  }

  Amount.of(thousandths + Int(has_rest))
}

// Reads the digits at `at`, with any fraction, and moves past them. It's the quick way to do what
// `parse` does, for a number that starts with a digit and has no exponent.
pub inline fn take_decimal(bytes: [u8], edit at: Size) -> Amount? {
  var thousandths = 0
  while bytes.get(at) is some(digit) and digit.is_digit() {
    thousandths = thousandths * 10 + Int(digit - '0') * 1000
    if thousandths > max_amount { return none }
    at += 1
  }

  if bytes.get(at) != '.' { return Amount.of(thousandths) }
  at += 1
  for weight in [100, 10, 1] {
    digit = bytes.get(at) else break
    if not digit.is_digit() { break }
    thousandths += Int(digit - '0') * weight
    at += 1
  }

  var has_rest = false
  while bytes.get(at) is some(digit) and digit.is_digit() {
    has_rest |= digit != '0'
    at += 1
  }

  Amount.of(thousandths + Int(has_rest))
}
