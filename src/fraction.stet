// Exact numbers for sides, weights and money.
//
// A volume over 139 has no last decimal place, and each percentage of a percentage has more of
// them. A float or a fixed number of places would round where the tariff doesn't, so these are
// fractions of any size.
part proofs/fraction

import big { Nat }

// A number that's zero or more. It isn't kept in lowest terms, so compare two with `exceeds`.
pub type Fraction { top: Nat, bottom: Nat } where not bottom.is_zero()

pub type Positive = Fraction where not it.is_zero()

// What a Fraction means, in the schoolbook arithmetic that claims are stated in.
pub spec data Ratio { top: Int, bottom: Int }

pub spec fn Fraction.value(self) -> Ratio {
  claim result.top >= 0 and result.bottom > 0

  Ratio { top: @top.value(), bottom: @bottom.value() }
}

pub spec fn Ratio.equals(self, other: Ratio) -> Bool { @top * other.bottom == other.top * @bottom }

pub spec fn Ratio.at_most(self, other: Ratio) -> Bool { @top * other.bottom <= other.top * @bottom }

pub spec fn Ratio.plus(self, other: Ratio) -> Ratio {
  Ratio { top: @top * other.bottom + other.top * @bottom, bottom: @bottom * other.bottom }
}

pub spec fn Ratio.times(self, other: Ratio) -> Ratio {
  Ratio { top: @top * other.top, bottom: @bottom * other.bottom }
}

pub spec fn Ratio.over(self, other: Ratio) -> Ratio {
  Ratio { top: @top * other.bottom, bottom: @bottom * other.top }
}

// The least whole number that isn't below this one.
pub spec fn Ratio.ceiling(self) -> Ratio {
  require @bottom > 0

  Ratio { top: @top.ceil_div(@bottom), bottom: 1 }
}

pub spec fn Ratio.reduced(self) -> Ratio {
  require @top >= 0, @bottom > 0

  Ratio { top: @top / gcd(@bottom, @top), bottom: @bottom / gcd(@bottom, @top) }
}

spec fn gcd(a: Int, b: Int) -> Int {
  require a > 0, b >= 0
  claim result > 0
  decreases b

  if b == 0 { a } else { gcd(b, a % b) }
}

pub fn Fraction.whole(number: u64) -> Fraction {
  claim result.value() == Ratio { top: number, bottom: 1 }

  Fraction { top: Nat.from_u64(number), bottom: Nat.from_u64(1) }
}

pub fn Fraction.is_zero(self) -> Bool {
  claim result == (@value().top == 0)

  @top.is_zero()
}

pub fn Fraction.exceeds(self, other: Fraction) -> Bool {
  claim result == not @value().at_most(other.value())

  @top.mul(other.bottom).compare(other.top.mul(@bottom)) > 0
}

pub fn Fraction.plus(self, other: Fraction) -> Fraction {
  claim result.value().equals(@value().plus(other.value()))

  // Of two decimals' denominators, one divides the other. Reusing the larger keeps a running total
  // from doubling in length with each percentage that's added to it.
  if exact_quotient(@bottom, other.bottom) is some(scale) {
    return Fraction { top: @top.add(other.top.mul(scale)), bottom: copy @bottom }
  }

  if exact_quotient(other.bottom, @bottom) is some(scale) {
    return Fraction { top: @top.mul(scale).add(other.top), bottom: other.bottom }
  }

  Fraction {
    top: @top.mul(other.bottom).add(other.top.mul(@bottom)),
    bottom: @bottom.mul(other.bottom),
  }
}

pub fn Fraction.minus(self, other: Fraction) -> Fraction {
  require not other.exceeds(self)
  claim @value().equals(result.value().plus(other.value()))

  top = @top.mul(other.bottom).checked_sub(other.top.mul(@bottom)) else panic("other isn't larger")
  Fraction { top, bottom: @bottom.mul(other.bottom) }
}

pub fn Fraction.times(self, other: Fraction) -> Fraction {
  claim result.value() == @value().times(other.value())

  Fraction { top: @top.mul(other.top), bottom: @bottom.mul(other.bottom) }
}

pub fn Fraction.over(self, divisor: Positive) -> Fraction {
  claim result.value() == @value().over(divisor.value())

  Fraction { top: @top.mul(divisor.bottom), bottom: @bottom.mul(divisor.top) }
}

pub fn Fraction.ceiling(self) -> Fraction {
  claim result.value() == @value().ceiling()

  one = Nat.from_u64(1)
  division = @top.div_rem(@bottom) else panic("the bottom isn't zero")
  top = if division.remainder.is_zero() { division.quotient } else { division.quotient.add(one) }
  Fraction { top, bottom: one }
}

// The same number in lowest terms, which can be compared with `==` or used as a key.
pub fn Fraction.reduced(self) -> Fraction {
  claim result.value() == @value().reduced()

  // This is Euclid's algorithm, since `Nat.gcd` has no claim that a proof could use.
  var factor = copy @bottom, rest = copy @top
  while factor.div_rem(rest) is some(division) {
    invariant gcd(factor.value(), rest.value()) == gcd(@bottom.value(), @top.value())

    factor = replace(edit rest, division.remainder)
  }

  Fraction {
    top: exact_quotient(@top, factor) else panic("it's a factor of the top"),
    bottom: exact_quotient(@bottom, factor) else panic("it's a factor of the bottom"),
  }
}

// Returns none if the division leaves a remainder.
fn exact_quotient(dividend: Nat, divisor: Nat) -> Nat? {
  claim if result is some(quotient) { quotient.value() * divisor.value() == dividend.value() }

  division = try dividend.div_rem(divisor)
  if division.remainder.is_zero() { division.quotient } else { none }
}

// Whether the text is one or more digits, with at most one point among them.
pub spec fn is_decimal(text: [u8]) -> Bool {
  (whole, decimals) = text.cut('.')
  digits = whole + (decimals else [])
  digits.size > 0 and every digit in digits { '0' <= digit <= '9' }
}

pub spec fn decimal_value(text: [u8]) -> Ratio {
  (whole, after_point) = text.cut('.')
  decimals = after_point else []
  Ratio { top: value_of_digits(whole + decimals, 10), bottom: big.power(10, decimals.size) }
}

// Whether the text is a plain decimal, and this is its value.
pub spec fn Fraction.is_written(self, text: [u8]) -> Bool {
  is_decimal(text) and @value().equals(decimal_value(text))
}

// Reads digits with an optional decimal point, as in 12, 12.5 or .5. It takes no sign, exponent or
// comma, since 1,500 means different things in different countries.
pub fn Fraction.read(text: Str) -> Fraction? {
  claim (result is not none) == is_decimal(text)
  claim if result is some(number) { number.is_written(text) }

  (whole, after_point) = text.cut('.')
  decimals = after_point else ""
  digits = "{whole}{decimals}"
  top = try Nat.parse_decimal(digits, max_digits: digits.size)
  Fraction { top, bottom: power_of_ten(decimals.size) }
}

// How many places are shown of a number whose decimals never end.
const places_before_dots = 4

// Writes every digit, with zeros added up to `min_places`. If the decimals never end, they're cut
// off, not rounded, and followed by "...".
pub fn Fraction.text(self, min_places: Size = 0) -> Text {
  // Printing never rounds a number without saying so.
  claim result.ends_with("...") or @is_written(result)

  // Decimals that end take a place for each factor of 2 or 5 in the denominator, at most.
  places = max(@bottom.bit_length(), max(min_places, places_before_dots))
  division = @top.mul(power_of_ten(places)).div_rem(@bottom) else panic("the bottom isn't zero")
  digits = division.quotient.decimal().pad_start(places + 1, '0')
  point = digits.size - places
  if not division.remainder.is_zero() {
    return "{digits[..point]}.{digits[point..point + places_before_dots]}..."
  }

  var end = digits.size
  prove every digit in digits.bytes { '0' <= digit <= '9' }
  prove value_of_digits(digits, 10) == division.quotient.value() by {
    plain = decimal(division.quotient.value())
    decimal_back(division.quotient.value())
    leading_zeros_add_nothing(places + 1 - plain.char_count(), plain)
  }

  while end > point + min_places and digits[end - 1] == '0' {
    invariant point <= end <= digits.size
    invariant value_of_digits(digits.bytes[..end], 10) * @bottom.value()
      == @top.value() * big.power(10, end - point)

    end -= 1
  }

  if end == point { digits[..point] } else { "{digits[..point]}.{digits[point..end]}" }
}

fn power_of_ten(exponent: Size) -> Nat { Nat.from_u64(10).pow(exponent) }
