import ./helpers { number }
import ./sides { Sides }
import ./tariff_file { read_tariff }

test "a service is named by its file, without folders or a final .tariff" {
  (path, name) = each(
    ("ground.tariff", "ground"),
    ("/old.tariff/rates/post.tariff", "post"),
    ("./bike.txt", "bike.txt"),
    ("air.tariff.tariff", "air.tariff"),
    ("air.tariff.old", "air.tariff.old"),
    ("tariff", "tariff"),
  )

  expect service_name(path) == name
}

fn service(rules: Str) -> Service {
  Service { name: "any", tariff: read_tariff("size limit 9\ndivisor 9\nzones 2\n{rules}") }
}

test "a column is required just when some service needs it" {
  plain = service("up to 1 1")
  charted = service("up to 1 1\npostcode digits 5\nzone 2 for 1")
  marked = service("up to 1 1\nsurcharge Home: 1 if marked home")
  expect needs_of([plain]) == Needs { zone: true, postcode: false, marks: false }
  expect needs_of([charted, charted]) == Needs { zone: false, postcode: true, marks: false }
  expect needs_of([charted, marked]) == Needs { zone: true, postcode: true, marks: true }
}

// Each offer is a row of rates and any rules below it, for a parcel that weighs 2.
fn winner_of(offers: [Str]) -> Size? {
  sides = Sides { first: number("1"), second: number("1"), third: number("1") }
  parcel = Parcel { sides, weight: number("2"), zone: "2" }
  choose(offers.map(offer => service("up to {offer}")), parcel).winner
}

test "the lowest total wins, after its own surcharges and roundings" {
  expect winner_of(["5 9", "5 8", "5 8.50"]) == 1
  expect winner_of(["5 8\nsurcharge Fuel: 2", "5 8.01\nround total up to 1", "5 8.99"]) == 2
}

test "totals are compared exactly, and a tie goes to the first" {
  expect winner_of(["5 8.000000000000000000001", "5 8"]) == 1
  expect winner_of(["5 9", "5 8.00", "5 8", "5 4\nsurcharge Fuel: 100% of total"]) == 1
}

test "a service that refuses is out of the running, and one that's free isn't" {
  expect winner_of(["1 1", "5 9", "1 1"]) == 1
  expect winner_of(["5 9", "5 0"]) == 1
  expect winner_of(["1 1", "1 2"]) is none
}
