import ./helpers { number, positive }

fn amounts(bill: Bill) -> List<Text> { bill.items.map(item => item.amount.after.text()) }

test "a charge is rounded before it's added" {
  var bill = Bill.new()
  bill.charge(:base_rate, number("8.501"), [positive("0.01")])
  expect amounts(bill) == ["8.51"]
  expect bill.total.text() == "8.51"
}

test "rounding the total adds an item for the difference" {
  var bill = Bill.new()
  bill.charge(:base_rate, number("8.51"), [])
  bill.round_total(positive("0.05"))
  bill.round_total(positive("0.01"))
  expect amounts(bill) == ["8.51", "0.04", "0"]
  expect bill.total.text() == "8.55"
}
