import ./helpers { number }
import ./tariff_file { read_tariff }

// The items and the total for a base rate of 10.01, under these rules.
fn billed(rules: [Str]) -> Text {
  tariff = read_tariff("size limit 1\ndivisor 1\nzones 2 3\nup to 1 1 1\n{rules.join("\n")}")
  facts = Facts {
    marks: ["home", "signed"],
    zone: "2",
    length: number("48"),
    length_plus_girth: number("100"),
    actual_weight: number("20"),
    billable_weight: number("35"),
  }

  bill = bill_for(tariff, number("10.01"), facts)
  "{bill.items.map(item => item.amount.after.text()).join(" + ")} = {bill.total.text()}"
}

const fuel = "surcharge Fuel: 15% of total"
const home = "surcharge Home: 4"

test "a percentage of the total covers only what's above it" {
  expect billed([fuel, home]) == "10.01 + 1.5015 + 4 = 15.5115"
  expect billed([home, fuel]) == "10.01 + 4 + 2.1015 = 16.1115"
}

test "a percentage of the base rate is of the rounded base rate alone" {
  expect billed(["round base rate up to 1", home, "surcharge Peak: 10% of base rate"])
    == "11 + 4 + 1.1 = 16.1"
}

test "rounding each surcharge differs from rounding their total" {
  peak = "surcharge Peak: 1% of base rate"
  to_cents = "round surcharge up to 0.01"
  expect billed([fuel, to_cents, peak, to_cents]) == "10.01 + 1.51 + 0.11 = 11.63"
  expect billed([fuel, peak, "round total up to 0.01"])
    == "10.01 + 1.5015 + 0.1001 + 0.0084 = 11.62"
}

test "a surcharge's rounding is only for the one just above it" {
  expect billed([fuel, home, "round surcharge up to 5"]) == "10.01 + 1.5015 + 5 = 16.5115"
}

test "a percentage sees a rounding of the total that's above it" {
  expect billed(["round total up to 1", fuel]) == "10.01 + 0.99 + 1.65 = 12.65"
}

test "a long chain of percentages stays exact" {
  chain = List.filled_by(30, at => "surcharge More {at}: 10% of total").join("\n")
  expect billed([chain]).ends_with(" = 174.66851671155293725877362557554801")
}

fn is_charged(condition: Str) -> Bool {
  billed(["surcharge Extra: 1 if {condition}"]) == "10.01 + 1 = 11.01"
}

test "a parcel on a surcharge's threshold isn't over it" {
  (measure, value) =
    each(("length", 48), ("length plus girth", 100), ("actual weight", 20), ("billable weight", 35))
  expect not is_charged("{measure} over {value}")
  expect is_charged("{measure} over {value - 1}.99")
}

test "conditions are joined by and, and then by or" {
  expect is_charged("zone 2 and length over 1")
  expect not is_charged("zone 3 and length over 1")
  expect is_charged("zone 2 or zone 3 and length over 99")
  expect not is_charged("zone 3 or zone 2 and length over 99")
}

test "a surcharge is charged once, however many of its cases are met" {
  expect is_charged("length over 1 or actual weight over 1")
}

test "the rounding of a surcharge that doesn't apply touches nothing else" {
  expect billed([home, "surcharge Far: 1 if zone 3", "round surcharge up to 5"])
    == "10.01 + 4 = 14.01"
}

test "a surcharge for a mark is only for parcels that have it" {
  expect is_charged("marked Signed")
  expect not is_charged("marked sign")
}
