import ./tariff_file { read_tariff }

// Each inner list has ways to write one name, or one condition.
const names: List<List<Text>> = [
  ["Fuel levy", "  FUEL \t Levy "],
  ["Fuellevy"],
  ["Fuel", "fuel "],
  ["Île", "ÎLE"],
  ["île"],
]

const conditions: List<List<Text>> = [
  ["", " # if zone a"],
  ["if zone a", "IF  Zone\tA"],
  ["if marked a", "if marked A"],
  ["if marked b"],
  ["if length over 0", "if length over .000"],
  ["if length over 0.5", "if length over .50", "if length over 00.5"],
  ["if length over 0.50000000000000000000001"],
  ["if length over 5", "if length over 5.", "if length over 5.000000000000000000000000"],
  ["if length over 50"],
  ["if length plus girth over 5"],
  ["if zone a and actual weight over 4", "if zone A AND actual weight over 4.0"],
  ["if zone a or actual weight over 4", "if zone A OR actual weight over 04"],
  ["if actual weight over 4 and zone a"],
  ["if actual weight over 4 or zone a"],
]

// Each way of writing, with the position of its list.
fn numbered(groups: [List<Text>]) -> List<(Int, Text)> {
  var ways = List<(Int, Text)>()
  for at, group in groups {
    for way in group { ways.push((at, way)) }
  }

  ways
}

// The line of the mistake, if there's one, with these surcharges on lines 5 and 9.
fn mistake_line(earlier: Str, later: Str) -> Int? {
  _ = read_tariff("""
    size limit 1
    divisor 1
    zones a
    up to 1 1
    surcharge {earlier}
    round surcharge up to 1
    surcharge Other: 1
    round total up to 1
    surcharge {later}
    """) catch e {
    return e.line else panic("the tariff lacks nothing")
  }

  none
}

test "a surcharge is a mistake just when an earlier one has its name and its condition" {
  (name_group, name) = each(numbered(names))
  (later_name_group, later_name) = each(numbered(names))
  for (group, condition) in numbered(conditions) {
    for (later_group, later_condition) in numbered(conditions) {
      is_repeat = name_group == later_name_group and group == later_group
      expect mistake_line("{name}: 4 {condition}", "{later_name}: 5% of total {later_condition}")
        == if is_repeat { some(9) } else { none }
    }
  }
}
