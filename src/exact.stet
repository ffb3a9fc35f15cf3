// Decimal numbers that add up as they're written, so that .1 + .2 is .3.
//
// The big module isn't used, since it recurses, and reading a picture is proved never to crash.

// A digit in place n counts 10^n times. No float reaches either end. Keeping places below these
// would let one long number slow every sum that follows it.
const furthest_place = 400
type Place = Int where -furthest_place <= it <= furthest_place

// Each digit has its own sign, so that a difference needs no borrowing.
type Digit = Int where -9 <= it <= 9
type Carry = Int where -1 <= it <= 1

// The digits go up from the lowest place.
pub type Exact { digits: List<Digit>, lowest: Place }

pub fn Exact.zero() -> Exact { Exact { digits: [], lowest: 0 } }

// Reads a number as SVG spells it. One that's too small for a float is 0, and one that's too large
// is none.
pub fn Exact.parse(text: Str) -> Exact? {
  nearest = try text.to_float()
  if nearest == 0.0 { return Exact.zero() }

  (decimal, exponent) = text.cut(if text.has('E') { 'E' } else { 'e' })
  fraction = decimal.cut('.').1 else ""
  last_place = try (try (exponent else "0").to_int()).checked_sub(fraction.size)
  lowest = try Place.of(max(last_place, -furthest_place))

  var digits = List<Digit>(), place = last_place
  for byte in reverse decimal.bytes {
    digit = byte.to_digit(10) else continue
    if place < lowest { place += 1 } else { digits.push(digit) }
  }

  while digits.last() == 0 { _ = digits.pop() }
  size = Exact { digits, lowest }
  if nearest < 0.0 { size.negated() } else { size }
}

pub fn Exact.plus(self, other: Exact) -> Exact {
  lowest = min(@lowest, other.lowest)
  var digits = List<Digit>(), carry: Carry = 0
  for place in lowest..max(@end(), other.end()) {
    sum = @digit_at(place) + other.digit_at(place) + carry
    digits.push(sum % 10)
    carry = sum / 10
  }

  if carry != 0 { digits.push(carry) }
  Exact { digits, lowest }
}

pub fn Exact.minus(self, other: Exact) -> Exact { @plus(other.negated()) }

// Returns the float that's nearest to the first 18 digits, which may be infinite.
pub fn Exact.to_float(self) -> F64 {
  var leading = 0, place = 0
  for i, digit in reverse @digits {
    if not (-eighteen_digits < leading < eighteen_digits) { break }
    (leading, place) = (10 * leading + digit, @lowest + i)
  }

  "{leading}e{place}".to_float() else F64.infinity().copysign(F64(leading))
}

const eighteen_digits = 100_000_000_000_000_000

fn Exact.negated(self) -> Exact {
  Exact { digits: @digits.map(digit => -digit), lowest: @lowest }
}

fn Exact.end(self) -> Int { @lowest + @digits.size }

fn Exact.digit_at(self, place: Int) -> Digit {
  if @lowest <= place < @end() { @digits[place - @lowest] } else { 0 }
}
