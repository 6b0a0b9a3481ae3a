// A parcel's three sides, and the measures that carriers take from them.
part proofs/sides

import ./fraction { Fraction, Positive, Ratio, at_most_in_turn, equal_in_sum, sums_grow }
import ./rounding { round_in_order, rounded_in_order }

// The sides as the clerk typed them, in any order.
pub data Sides { first: Fraction, second: Fraction, third: Fraction }

pub spec fn Sides.are_rounded_from(self, typed: Sides, steps: [Positive]) -> Bool {
  @first.value() == rounded_in_order(typed.first.value(), steps)
    and @second.value() == rounded_in_order(typed.second.value(), steps)
    and @third.value() == rounded_in_order(typed.third.value(), steps)
}

pub spec fn Sides.fit_in(self, other: Sides) -> Bool {
  @first.value().at_most(other.first.value())
    and @second.value().at_most(other.second.value())
    and @third.value().at_most(other.third.value())
}

pub fn Sides.rounded(self, steps: [Positive]) -> Sides {
  claim result.are_rounded_from(self, steps)
  claim @fit_in(result)

  Sides {
    first: round_in_order(@first, steps).after,
    second: round_in_order(@second, steps).after,
    third: round_in_order(@third, steps).after,
  }
}

pub fn Sides.volume(self) -> Fraction {
  claim result.value() == @first.value().times(@second.value()).times(@third.value())

  @first.times(@second).times(@third)
}

// The same sides, with the longest first.
fn Sides.longest_first(self) -> Sides {
  claim result == self
    or result == Sides { first: @second, second: @first, third: @third }
    or result == Sides { first: @third, second: @first, third: @second }
  claim result.second.value().at_most(result.first.value())
  claim result.third.value().at_most(result.first.value())

  (longer, shorter) = if @second.exceeds(@first) { (@second, @first) } else { (@first, @second) }
  if @third.exceeds(longer) {
    Sides { first: @third, second: @first, third: @second }
  } else {
    Sides { first: longer, second: shorter, third: @third }
  }
}

// Length is the longest side.
pub fn Sides.length(self) -> Fraction {
  claim result == @first or result == @second or result == @third
  claim @first.value().at_most(result.value())
    and @second.value().at_most(result.value())
    and @third.value().at_most(result.value())

  @longest_first().first
}

// Girth is twice the sum of the two sides that aren't the length.
spec fn girth_of(width: Fraction, height: Fraction) -> Ratio {
  Ratio { top: 2, bottom: 1 }.times(width.value().plus(height.value()))
}

// Whether `length` is the longest of the three, and `size` is that length plus the girth.
spec fn measures(size: Fraction, length: Fraction, width: Fraction, height: Fraction) -> Bool {
  width.value().at_most(length.value())
    and height.value().at_most(length.value())
    and size.value().equals(length.value().plus(girth_of(width, height)))
}

pub spec fn Sides.have_length_plus_girth(self, size: Fraction) -> Bool {
  measures(size, @first, @second, @third)
    or measures(size, @second, @first, @third)
    or measures(size, @third, @first, @second)
}

pub fn Sides.length_plus_girth(self) -> Fraction {
  claim @have_length_plus_girth(result)

  Sides { first: length, second: width, third: height } = @longest_first()
  girth = Fraction.whole(2).times(width.plus(height))
  size = length.plus(girth)
  proof equal_in_sum(size.value(), length.value(), girth.value(), girth_of(width, height))
  size
}

pub fn Sides.text(self) -> Text { "{@first.text()} x {@second.text()} x {@third.text()}" }
