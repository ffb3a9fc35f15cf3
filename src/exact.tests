fn exact(text: Str) -> Exact { Exact.parse(text) else panic("it's a number") }

// Returns a + b - c.
fn excess(a: Str, b: Str, c: Str) -> F64 { exact(a).plus(exact(b)).minus(exact(c)).to_float() }

test "numbers add up as they're written, in any spelling" {
  expect excess(".1", "+0.20", "3E-1") == 0.0
  expect excess("-.1", "-2.e-1", "-000.003e+2") == 0.0
  expect excess("1e300", "1e-300", "1e300") == 1e-300
  expect excess("49.99999999999999999999", "-0", "50") == -1e-20
  expect excess("1e-999999999", "0e99999999999999999999", "0") == 0.0
}

test "a number is the float that it would be read as" (number: F64) {
  if number.is_finite() { expect exact("{number}").to_float() == number }
}

test "long numbers add up, and huge ones don't" {
  expect excess("." + "3".repeat(9000), "0".repeat(9000) + "." + "6".repeat(8999) + "7", "1") == 0.0
  expect excess("-1e308", "-1e308", "0") == -F64.infinity()
  expect Exact.parse("1e999") is none
}

test "a running total is the one that whole numbers give" (steps: List<(i16, u8)>) {
  var total = Exact.zero(), millionths = 0
  for (digits, scale) in steps {
    places = Int(scale) % 7
    total = total.plus(exact("{digits}e-{places}"))
    millionths += digits * 10.pow(6 - places)
    expect total.to_float() == F64(millionths) / 1e6
  }
}
