// Why rounding the sides up can't bring a parcel under the size limit.
part of sides

// A box's length plus girth can't fall as its sides grow, even if another becomes the longest.
pub proof fn size_grows(small: Sides, small_size: Fraction, large: Sides, large_size: Fraction) {
  require small.fit_in(large)
  require small.have_length_plus_girth(small_size), large.have_length_plus_girth(large_size)
  claim small_size.value().at_most(large_size.value())

  Sides { first, second, third } = small
  longest_gives_least(small, small_size)

  // Measure both boxes along the side that's longest in the large one.
  if measures(large_size, large.first, large.second, large.third) {
    grows_along(small_size, small, large_size, large)
  } else if measures(large_size, large.second, large.first, large.third) {
    turned = Sides { first: large.second, second: large.first, third: large.third }
    grows_along(small_size, Sides { first: second, second: first, third }, large_size, turned)
  } else {
    turned = Sides { first: large.third, second: large.first, third: large.second }
    grows_along(
      small_size,
      Sides { first: third, second: first, third: second },
      large_size,
      turned,
    )
  }
}

// Length plus girth, if `length` were taken as the length.
spec fn size_along(length: Fraction, width: Fraction, height: Fraction) -> Ratio {
  length.value().plus(girth_of(width, height))
}

proof fn longest_gives_least(sides: Sides, size: Fraction) {
  require sides.have_length_plus_girth(size)
  claim size.value().at_most(size_along(sides.first, sides.second, sides.third))
  claim size.value().at_most(size_along(sides.second, sides.first, sides.third))
  claim size.value().at_most(size_along(sides.third, sides.first, sides.second))

  Sides { first, second, third } = sides
  if measures(size, first, second, third) {
    least_along(size, first, second, third)
  } else if measures(size, second, first, third) {
    least_along(size, second, first, third)
  } else {
    least_along(size, third, first, second)
  }
}

proof fn least_along(size: Fraction, length: Fraction, width: Fraction, height: Fraction) {
  require measures(size, length, width, height)
  claim size.value().at_most(size_along(width, length, height))
  claim size.value().at_most(size_along(height, length, width))

  along = size_along(length, width, height)
  prove along == size_along(length, height, width)

  // Either of the other sides could take the length's place.
  swapping_adds(length, width, height)
  swapping_adds(length, height, width)
  at_most_in_turn(size.value(), along, size_along(width, length, height))

  // The same goes for taking the height as the length.
  at_most_in_turn(size.value(), along, size_along(height, length, width))
}

// A side counts twice in the girth and once as the length, so the longest is best as the length.
proof fn swapping_adds(longer: Fraction, shorter: Fraction, other: Fraction) {
  require shorter.value().at_most(longer.value())
  claim size_along(longer, shorter, other).at_most(size_along(shorter, longer, other))
}

proof fn grows_along(small_size: Fraction, small: Sides, large_size: Fraction, large: Sides) {
  require small.fit_in(large), measures(large_size, large.first, large.second, large.third)
  require small_size.value().at_most(size_along(small.first, small.second, small.third))
  claim small_size.value().at_most(large_size.value())

  sums_grow(small.second.value(), small.third.value(), large.second.value(), large.third.value())
  small_girth = girth_of(small.second, small.third)
  large_girth = girth_of(large.second, large.third)
  sums_grow(small.first.value(), small_girth, large.first.value(), large_girth)
  along = size_along(large.first, large.second, large.third)

  // The small size is at most the small box along this side, which is at most the large box.
  at_most_in_turn(small_size.value(), size_along(small.first, small.second, small.third), along)
  at_most_in_turn(small_size.value(), along, large_size.value())
}
