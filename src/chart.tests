fn entry(low: Str, high: Str, zone: Str) -> Entry { Entry { low, high, zone } }

fn ground() -> Chart {
  var chart = Chart.new([5, 9])
  for added in [
    entry("100", "149", "2"),
    entry("606", "606", "2"),
    entry("021", "021", "5"),
    entry("150", "599", "5"),
    entry("60614", "60614", "5"),
    entry("606149000", "606149999", "8"),
  ] {
    chart.add(added)
  }

  chart
}

test "a range takes in both of its ends" {
  expect ["09999", "10000", "14999", "15000", "59999", "60000"].map(
    postcode => ground().zone_for(postcode) else "none"
  ) == ["none", "2", "2", "5", "5", "none"]
}

test "the longest entry that matches gives the zone" {
  expect ["60615", "60614", "606141234", "606149000"].map(postcode => ground().zone_for(postcode))
    == [some("2"), some("5"), some("5"), some("8")]
}

test "spaces and hyphens don't count" {
  expect ground().zone_for(each("60614-1234", "606 14", "-6-0 - 614-")) == "5"
}

test "a postcode has to be digits of an allowed length, and is never padded" {
  expect ground().zone_for("02134") == "5"
  expect ground().zone_for(each("2134", "606", "606141", "", "-", "6061A", "606\t14", "606é"))
    is none
}

test "entries can be longer than any number" {
  nines = "9".repeat(29)
  var chart = Chart.new([30])
  chart.add(entry("{nines}1", "{nines}5", "2"))
  expect [0, 1, 5, 6].map(last => chart.zone_for("{nines}{last}") is not none)
    == [false, true, true, false]
}

type Places = Int where 1 <= it <= 3
type Start = Int where 0 <= it <= 999
type Width = Int where 0 <= it <= 12

// The model lists every prefix that an entry stands for.
test "matches a list of every prefix" (drawn: List<(Places, Start, Width)>) {
  var chart = Chart.new([2, 3]), zones = Map<Text, Text>()
  for at, (places, start, width) in drawn.first_items(20) {
    low = start % 10.pow(places)
    high = min(low + width, 10.pow(places) - 1)
    var prefixes = List<Text>()
    for number in low..=high { prefixes.push(number.zero_pad(places)) }

    var is_added = true
    chart.add(entry(low.zero_pad(places), high.zero_pad(places), "{at}")) catch _ {
      is_added = false
    }

    expect is_added == not prefixes.any(prefix => zones.has(prefix))
    if is_added {
      for prefix in prefixes { zones[prefix] = "{at}" }
    }
  }

  for places in 2..=3 {
    for number in 0..10.pow(places) {
      postcode = number.zero_pad(places)
      listed = zones.get(postcode) else zones.get(postcode[..2]) else zones.get(postcode[..1])
      expect (postcode, chart.zone_for(postcode) else "") == (postcode, Text(listed else ""))
    }
  }
}
