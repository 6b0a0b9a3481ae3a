import ./helpers { number, positive }

fn rounded(value: Str, steps: [Str]) -> Text {
  round_in_order(number(value), steps.map(step => positive(step))).after.text()
}

test "a value between steps goes up to the next" {
  expect rounded("12.01", ["1"]) == "13"
  expect rounded("0.001", ["0.5"]) == "0.5"
  expect rounded("101", ["25"]) == "125"
  expect rounded("5.000000000000000000000001", ["1"]) == "6"
}

// In floating point, 1.1 * 100 and 0.07 / 0.01 both land just above a whole number.
test "a value on a step stays there" {
  expect rounded("1.1", ["0.01"]) == "1.1"
  expect rounded("0.07", ["0.01"]) == "0.07"
  expect rounded("12.000", ["1", "0.5", "4"]) == "12"
  expect rounded("0", ["5"]) == "0"
}

test "steps are taken in order" {
  expect rounded("1.1", ["0.4", "0.5"]) == "1.5"
  expect rounded("1.1", ["0.5", "0.4"]) == "1.6"
}

test "with no steps, nothing is rounded" { expect rounded("1.23456", []) == "1.23456" }
