import ./chart { Chart, Entry }
import ./helpers { number, positive }
import ./tariff { Zone }

fn band(up_to: Str, rate: Str) -> Band { Band { up_to: positive(up_to), rate: number(rate) } }

// Rounds sides and the billable weight up to whole numbers.
fn ground() -> Tariff {
  Tariff {
    size: SizeRule { side_steps: [positive("1")], limit: positive("108") },
    weight: WeightRule {
      side_steps: [positive("1")],
      divisor: positive("139"),
      actual_steps: [],
      dimensional_steps: [],
      billable_steps: [positive("1")],
    },
    zones: [
      Zone { name: "near", bands: [band("10", "8"), band("70", "30")] },
      Zone { name: "far", bands: [band("10", "11"), band("70", "45")] },
    ],
  }
}

fn parcel(weight: Str, first: Str, second: Str, third: Str, zone: Str = "near") -> Parcel {
  sides = Sides { first: number(first), second: number(second), third: number(third) }
  Parcel { sides, weight: number(weight), zone }
}

fn summary(outcome: Outcome) -> Text {
  match outcome {
    :priced(price) => "{price.weights.billable.after.text()} for {price.bill.total.text()}"
    :refused(:too_big(size)) => "too big at {size.length_plus_girth.text()}"
    :refused(:unknown_mark(mark)) => "unknown mark {mark}"
    :refused(:blank_zone) => "blank zone"
    :refused(:unknown_postcode) => "unknown postcode"
    :refused(:unknown_zone(_)) => "unknown zone"
    :refused(:too_heavy(billable)) => "too heavy at {billable.text()}"
  }
}

test "the greater of the two weights is billed" {
  expect summary(rate(ground(), parcel("4.2", "5", "5", "5"))) == "5 for 8"
  expect summary(rate(ground(), parcel("4.2", "11.1", "11.1", "11.1"))) == "13 for 30"
}

test "a band includes its own weight" {
  expect summary(rate(ground(), parcel("10", "5", "5", "5", "far"))) == "10 for 11"
  expect summary(rate(ground(), parcel("10.001", "5", "5", "5", "far"))) == "11 for 45"
}

test "a parcel on the size limit is priced, and one over it isn't" {
  expect summary(rate(ground(), parcel("1", "10", "68", "10"))) == "49 for 30"
  expect summary(rate(ground(), parcel("1", "10", "68.01", "10"))) == "too big at 109"
}

test "a parcel that's outside the rate table is refused" {
  expect summary(rate(ground(), parcel("70.1", "5", "5", "5"))) == "too heavy at 71"
  expect summary(rate(ground(), parcel("1", "5", "5", "5", "moon"))) == "unknown zone"
}

test "being too big is the reason that's given before any other" {
  hopeless = Parcel { ..parcel("999", "50", "50", "50", "moon"), marks: ["odd"] }
  expect summary(rate(ground(), hopeless)) == "too big at 250"
}

test "an unknown mark is the next reason, and then an unknown zone" {
  lost = parcel("999", "5", "5", "5", "moon")
  expect summary(rate(ground(), Parcel { ..lost, marks: ["odd"] })) == "unknown mark odd"
  expect summary(rate(ground(), lost)) == "unknown zone"
}

test "a blank zone still comes before being too big" {
  expect summary(rate(ground(), parcel("1", "50", "50", "50", ""))) == "blank zone"
}

test "a chart ignores the zone, and an unknown postcode ranks as an unknown zone" {
  var chart = Chart.new([2])
  chart.add(Entry { low: "1", high: "4", zone: "far" })
  tariff = Tariff { ..ground(), chart }
  zone = each("", "near", "moon")
  expect summary(rate(tariff, Parcel { ..parcel("1", "5", "5", "5", zone), postcode: "10" }))
    == "1 for 11"

  lost = Parcel { ..parcel("999", "5", "5", "5", zone), postcode: each("50", "") }
  expect summary(rate(tariff, Parcel { ..lost, marks: ["odd"] })) == "unknown mark odd"
  expect summary(rate(tariff, lost)) == "unknown postcode"
}
