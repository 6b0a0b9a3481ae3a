import ./helpers { number, positive }

test "a decimal is read and written without losing a digit" {
  text = each("0", "7", "1200", "0.5", "0.001", "11.811023622047244", "98765432109876543210987.25")
  expect number(text).text() == text
}

test "zeros that change nothing are dropped, down to the places that are asked for" {
  expect number("007.50").text() == "7.5"
  expect number(".5").text() == "0.5"
  expect number("5.").text() == "5"
  expect number("100.000").text(min_places: 2) == "100.00"
  expect number("1.649375").text(min_places: 2) == "1.649375"
}

test "only a plain decimal is a number" {
  expect Fraction.read(each("", ".", "-1", "+1", "1,5", "1.2.3", "1e3", " 1", "5kg", "½")) is none
}

test "arithmetic is exact" {
  expect number("0.1").plus(number("0.2")).text() == "0.3"
  expect number("0.1").plus(number("0.25")).text() == "0.35"
  expect number("0.25").plus(number("3")).text() == "3.25"
  expect number("3").minus(number("0.25")).text() == "2.75"
  expect number("1.1").times(number("1.1")).text() == "1.21"
  expect number("1").over(positive("3")).plus(number("1").over(positive("2"))).text() == "0.8333..."
  expect number("1").over(positive("1024")).text() == "0.0009765625"
}

test "decimals that never end are cut off and marked" {
  expect number("2").over(positive("3")).text() == "0.6666..."
  expect number("1390.001").over(positive("139")).text() == "10.0000..."
}

test "numbers compare by value" {
  expect number("10").exceeds(number("9.999"))
  expect not number("1.50").exceeds(number("1.5"))
  expect not number("1.5").exceeds(number("1.50"))
}

test "any count of thousandths is written as it was read" (count: u32) {
  text = "{count / 1000}.{Int(count % 1000).zero_pad(3)}"
  expect number(text).text(min_places: 3) == text
}

// The claim on `text` would let any number be cut off with "...".
test "decimals that end are never cut off, however many there are" (twos: u8, fives: u8) {
  var share = number("1")
  for _ in 0..twos { share = share.over(positive("2")) }
  for _ in 0..fives { share = share.over(positive("5")) }
  expect not share.text().ends_with("...")
  expect share.over(positive("3")).text().ends_with("...")
}
