// Lemmas on sums and their order, on lowest terms, and on digits.
part of fraction

// Equal values can stand in for each other in a sum, however they're written.
pub proof fn equal_in_sum(sum: Ratio, a: Ratio, b: Ratio, same_as_b: Ratio) {
  require a.bottom > 0, b.bottom > 0, same_as_b.bottom > 0
  require sum.equals(a.plus(b)), b.equals(same_as_b)
  claim sum.equals(a.plus(same_as_b))
}

// What's added to either term of a sum is added to the sum.
pub proof fn adding_to_either(other: Ratio, term: Ratio, grown: Ratio, added: Ratio) {
  require other.bottom > 0, term.bottom > 0, grown.bottom > 0, added.bottom > 0
  require grown.equals(added.plus(term))
  claim other.plus(grown).equals(added.plus(other.plus(term)))
  claim grown.plus(other).equals(added.plus(term.plus(other)))
}

pub proof fn equal_ceilings(a: Ratio, b: Ratio) {
  require a.bottom > 0, b.bottom > 0, a.equals(b)
  claim a.ceiling() == b.ceiling()

  count = a.ceiling().top
  prove (count - 1) * a.bottom * b.bottom < a.top * b.bottom <= count * a.bottom * b.bottom
}

pub proof fn at_most_in_turn(a: Ratio, b: Ratio, c: Ratio) {
  require a.bottom > 0, b.bottom > 0, c.bottom > 0, a.at_most(b), b.at_most(c)
  claim a.at_most(c)
}

pub proof fn sums_grow(a: Ratio, b: Ratio, more_a: Ratio, more_b: Ratio) {
  require a.bottom > 0, b.bottom > 0, more_a.bottom > 0, more_b.bottom > 0
  require a.at_most(more_a), b.at_most(more_b)
  claim a.plus(b).at_most(more_a.plus(more_b))
}

pub proof fn adding_never_lowers(sum: Ratio, added: Ratio, start: Ratio) {
  require sum.bottom > 0, added.bottom > 0, start.bottom > 0, added.top >= 0
  require sum.equals(added.plus(start))
  claim start.at_most(sum)
}

// Two numbers are the same in lowest terms exactly when their values are equal.
pub proof fn equals_reduce_alike(
  a: Fraction,
  b: Fraction,
  reduced_a: Fraction,
  reduced_b: Fraction,
) {
  require reduced_a.value() == a.value().reduced(), reduced_b.value() == b.value().reduced()
  claim (reduced_a == reduced_b) == a.value().equals(b.value())

  ratios_reduce_alike(a.value(), b.value())
  reduced_a.top.equals_by_value(reduced_b.top)
  reduced_a.bottom.equals_by_value(reduced_b.bottom)
}

proof fn ratios_reduce_alike(a: Ratio, b: Ratio) {
  require a.top >= 0, a.bottom > 0, b.top >= 0, b.bottom > 0
  claim (a.reduced() == b.reduced()) == a.equals(b)

  // Each is its lowest terms, with both parts multiplied by their common factor.
  gcd_divides(a.bottom, a.top)
  gcd_divides(b.bottom, b.top)
  factor_a = gcd(a.bottom, a.top)
  factor_b = gcd(b.bottom, b.top)
  prove a.top == a.reduced().top * factor_a and a.bottom == a.reduced().bottom * factor_a
  prove b.top == b.reduced().top * factor_b and b.bottom == b.reduced().bottom * factor_b
  if a.equals(b) {
    // Over a common bottom they have the same top, and so the same common factor.
    gcd_scales(a.bottom, a.top, b.bottom)
    gcd_scales(b.bottom, b.top, a.bottom)
    prove factor_a * b.bottom == factor_b * a.bottom
    prove a.reduced().bottom == b.reduced().bottom
    prove a.reduced().top == b.reduced().top
  }
}

proof fn gcd_divides(a: Int, b: Int) {
  require a > 0, b >= 0
  claim a % gcd(a, b) == 0 and b % gcd(a, b) == 0
  decreases b

  if b > 0 { gcd_divides(b, a % b) }
}

proof fn gcd_scales(a: Int, b: Int, scale: Int) {
  require a > 0, b >= 0, scale > 0
  claim gcd(a * scale, b * scale) == gcd(a, b) * scale
  decreases b

  if b > 0 { gcd_scales(b, a % b, scale) }
}

proof fn leading_zeros_add_nothing(count: Int, digits: [u8]) {
  claim value_of_digits(repeated_byte('0', count) + digits, 10) == value_of_digits(digits, 10)
  decreases (digits.size, max(count, 0))

  if digits.size > 0 {
    leading_zeros_add_nothing(count, digits[..digits.size - 1])
  } else if count > 0 {
    leading_zeros_add_nothing(count - 1, digits)
  }
}
