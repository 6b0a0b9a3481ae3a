import ./helpers { number, positive }

fn typed(first: Str, second: Str, third: Str) -> Sides {
  Sides { first: number(first), second: number(second), third: number(third) }
}

test "length is the longest side, whichever way the sides are typed" {
  (a, b, c) = each(
    ("40", "20.5", "9"),
    ("40", "9", "20.5"),
    ("20.5", "40", "9"),
    ("20.5", "9", "40"),
    ("9", "40", "20.5"),
    ("9", "20.5", "40"),
  )
  expect typed(a, b, c).length().text() == "40"
  expect typed(a, b, c).length_plus_girth().text() == "99"
  expect typed(a, b, c).volume().text() == "7380"
}

test "only one of two longest sides is the length" {
  expect typed("30", "30.0", "5").length_plus_girth().text() == "100"
  expect typed("10", "10", "10").length_plus_girth().text() == "50"
}

test "each side is rounded by itself" {
  expect typed("12.2", "10", "0.1").rounded([positive("1")]).text() == "13 x 10 x 1"
}
