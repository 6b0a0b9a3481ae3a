import unicode

const measuring = "size limit 165\ndivisor 139\n"
const rates = "zones 2 3\nup to 5 9.45 10.10\n"

fn listed(steps: [Positive]) -> Text { steps.map(step => step.text()).join(" ") }

// Returns the line number and the message, or "" if the tariff is accepted.
fn mistake_in(text: Str) -> Text {
  _ = read_tariff(text) catch e {
    return if e.line is some(line) { "{line}: {e.message}" } else { e.message }
  }

  ""
}

test "each rounding goes to its own value, in the order written" {
  tariff = read_tariff("""
    round sides up to 0.5
    size limit 165
    round sides up to 2
    divisor 139
    round dimensional weight up to 0.3
    round actual weight up to 0.1
    round dimensional weight up to 0.2
    round billable weight up to 1
    {rates}
    """)

  expect listed(tariff.size.side_steps) == "0.5"
  expect listed(tariff.weight.side_steps) == "0.5 2"
  expect listed(tariff.weight.actual_steps) == "0.1"
  expect listed(tariff.weight.dimensional_steps) == "0.3 0.2"
  expect listed(tariff.weight.billable_steps) == "1"
}

test "the divisor doesn't see a rounding that's below it" {
  tariff = read_tariff("divisor 139\nround sides up to 1\nsize limit 165\n{rates}")
  expect listed(tariff.size.side_steps) == "1"
  expect listed(tariff.weight.side_steps) == ""
}

test "each zone gets its column of the table" {
  tariff = read_tariff("{measuring}{rates}up to 10 12 13.5")
  expect tariff.zones.map(zone => zone.name) == ["2", "3"]
  expect tariff.zones[1].bands.map(band => "{band.up_to.text()} {band.rate.text()}")
    == ["5 10.1", "10 13.5"]
}

test "comments, capitals, tabs, CR LF and a byte-order mark change nothing" {
  expect read_tariff("\u{feff}# Ground\r\n\r\nSize Limit\t165 # inches\r\n  DIVISOR 139\r\n{rates}")
    == read_tariff("{measuring}{rates}")
}

test "a line that's out of order is an error" {
  expect mistake_in("{measuring}round sides up to 1")
    == "3: the sides have to be rounded above the size limit or the divisor, which use them"
  expect mistake_in("round dimensional weight up to 1")
    == "1: the dimensional weight has to be rounded below the divisor"
  expect mistake_in("{measuring}round billable weight up to 1\nround actual weight up to 1")
    == "4: this line has to come above rounding the billable weight"
  expect mistake_in("{measuring}{rates}round billable weight up to 1")
    == "5: this line has to come above the rate table"
  expect mistake_in("{rates}round base rate up to 1\nup to 10 12 13")
    == "4: this line has to come above rounding the base rate"
  expect mistake_in("round total up to 1\nround base rate up to 1")
    == "2: this line has to come above the surcharges, and rounding the total"
  expect mistake_in("up to 5 9.45") == "1: the rates have to come below the line of zones"
}

test "a rule that's missing or repeated is an error" {
  expect mistake_in("divisor 139\n{rates}").starts_with("there's no size limit.")
  expect mistake_in("size limit 165\n{rates}").starts_with("there's no divisor.")
  expect mistake_in(measuring + each("", "zones 2")).starts_with("there are no rates.")
  expect mistake_in("{measuring}size limit 130") == "3: there's already a size limit"
  expect mistake_in("{measuring}divisor 166") == "3: there's already a divisor"
  expect mistake_in("{rates}zones 4") == "3: there's already a line of zones"
  expect mistake_in("zones a b A") == "1: zone A is listed twice"
}

test "a rate table has to be full, and in order of weight" {
  expect mistake_in("{rates}up to 10 12") == "3: expected 2 rates, one for each zone, but found 1"
  expect mistake_in("{rates}up to {each("5.0", "4")} 12 13")
    == "3: the weight has to be more than 5, which is on the row above"
}

test "a typo is an error" {
  expect mistake_in("divisor 5,000") == `1: expected a number such as 12 or 0.5, but found "5,000"`
  expect mistake_in(each("divisor 0.0", "round sides up to 0.0"))
    == `1: expected a number above 0, but found "0.0"`
  expect mistake_in("round sides down to 1").starts_with(`1: "round sides down to 1" isn't a rule.`)
  expect mistake_in("round weight up to 1").starts_with(`1: can't round "weight".`)
}

test "a surcharge needs a name and a fee that can only mean one thing" {
  expect mistake_in("surcharge Fuel 5") == "1: expected a colon after the surcharge's name"
  expect mistake_in("surcharge : 5") == "1: the surcharge needs a name before its colon"
  expect mistake_in("surcharge Fuel: 5 of total") == `1: expected a % after "5"`
  expect mistake_in("surcharge Fuel: {each("", "5%", "5% of weight", "5 6")}")
    .starts_with("1: expected a fee")
}

test "a surcharge's rounding has to follow it" {
  expect mistake_in(
    "{each("\n", "surcharge Fuel: 5\nround total up to 1")}\nround surcharge up to 1"
  ) == "3: a surcharge has to be rounded just below its own line"
}

test "a condition that's mistyped or unfinished is an error" {
  expect mistake_in("{rates}surcharge Far: 5 if zone 9") == "3: the rate table has no zone 9"
  expect mistake_in("{rates}surcharge Big: 5 if weight over 9")
    .starts_with(`3: "weight over 9" isn't a condition.`)
  expect mistake_in("{rates}surcharge Far: 5 if {each("", "zone 2 or", "and zone 2")}")
    .starts_with(`3: "" isn't a condition.`)
}

// Many editors show a lone CR as a line break.
test "a comment can't swallow the rule after a lone CR" {
  expect mistake_in("{measuring}{rates}surcharge Home: 4 # per parcel\rsurcharge Fuel: 5% of total")
    == "5: a CR isn't followed by an LF. Save the file with LF or CR LF line endings"
  expect mistake_in("{measuring}{rates}surcharge Home: 4 # per parcel\r") == ""
}

// A word processor's Shift+Enter is pasted as a vertical tab, or as U+2028.
test "a comment can't swallow the rule after a soft line break" {
  expect mistake_in("{measuring}{rates}# Surcharges\u{2028}surcharge Fuel: 5% of total")
    .starts_with("5: ")
}

fn ends_a_line(char: Char) -> Bool {
  char.is_space() and char != '\t' and unicode.category(char) != :space_separator
}

test "a comment ends at any line break or is refused, and may hold any other character" {
  for code in 1..=0x3000 {
    char = Char.of(u32(code)) else panic("these are all characters")
    tariff = read_tariff("{measuring}{rates}# Fees{char}surcharge Fuel: 5") catch _ {
      expect ends_a_line(char)
      continue
    }

    expect (code, tariff.adjustments.size) == (code, if ends_a_line(char) { 1 } else { 0 })
  }
}

test "a surcharge for one zone and another at once is an error" {
  expect mistake_in("{rates}surcharge Far: 5 if zone 2 and zone 3")
    == `3: no parcel is in both zone 2 and zone 3. To charge for either, join them with "or"`
  expect mistake_in("{measuring}{rates}surcharge Far: 5 if zone 2 and zone 2 or zone 3") == ""
}

// The chart's entries start on line 6.
const charted = "{measuring}{rates}postcode digits 5 9\n"

test "a chart is read, whatever its capitals and comments" {
  tariff = read_tariff("""
    {measuring}zones near for
    up to 5 9 10
    surcharge Fuel: 5
    Postcode Digits 3 05
    ZONE Near FOR 100-149 606  # 700

    zone for for 021 60614-60614
    # The end
    """)

  chart = tariff.chart else panic("the tariff has a chart")
  expect ["149", "60615", "60614", "021", "700", "1000"].map(code => chart.zone_for(code) else "")
    == ["NEAR", "NEAR", "FOR", "FOR", "", ""]
  expect read_tariff("{measuring}{rates}").chart is none
}

test "an entry that's malformed, backwards or for an unknown zone is an error" {
  expect mistake_in("{charted}zone 9 for 100") == "6: the rate table has no zone 9"
  expect mistake_in("{charted}zone 2 for 149-100") == "6: the range 149-100 is backwards"
  expect mistake_in("{charted}zone 2 for 21-149")
    == "6: the two ends of 21-149 have to be equally long"
  expect mistake_in("{charted}zone 2 for").starts_with(`6: "zone 2 for" isn't a rule.`)

  word = each("-", "100-", "-100", "1-2-3", "1--2", "sw1", "100,", "1.5", "+1", "100–149")
  expect mistake_in("{charted}zone 2 for 606 {word}")
    == "6: expected an entry such as 606 or 100-149, but found \"{word}\""
}

test "a postcode's lengths are whole numbers above 0" {
  expect mistake_in("postcode digits").starts_with(`1: "postcode digits" isn't a rule.`)

  word = each("0", "5.5", "-5", "5-9", "five")
  expect mistake_in("postcode digits 5 {word}")
    == "1: expected a number of digits such as 5, but found \"{word}\""
}

test "equally long entries that overlap are an error, on the later line" {
  entry = each("149-599", "000-100", "120", "000-999", "100-149")
  expect mistake_in("{charted}zone 2 for 100-149\nzone 3 for 1 12 1200\nzone 3 for {entry}\ntypo")
    == "8: {entry} overlaps 100-149, in zone 2"
  expect mistake_in("{charted}zone 2 for 606 606") == "6: 606 overlaps 606, in zone 2"
}

test "an entry that's longer than every allowed postcode is an error, on its own line" {
  entry = each("6061412345", "0000000000-0000000009")
  expect mistake_in("{charted}zone 2 for 606\nzone 3 for 021 {entry}\ntypo")
    == "7: {entry} is too long for a postcode of 5 or 9 digits"
}

test "an entry may be as long as the longest postcode, wherever that length is written" {
  chart = "postcode digits {each("5 9", "9 5", "3 9 5")}\nzone 2 for 606144 606141234 10000-14999"
  expect mistake_in("{measuring}{rates}{chart}") == ""
}

test "half a chart, or a second one, is an error" {
  expect mistake_in(charted).starts_with("the postcode chart has no entries.")
  expect mistake_in("{measuring}{rates}zone 2 for 1\npostcode digits 5")
    == `5: the chart's entries have to come below a line such as "postcode digits 5"`
  expect mistake_in("{charted}zone 2 for 1\npostcode digits 6")
    == "7: there's already a line of postcode digits"
}

test "no other rule can follow the chart" {
  rule = each(
    "size limit 165",
    "divisor 139",
    "up to 10 12 13",
    "surcharge Home: 4",
    "round surcharge up to 1",
    "round total up to 1",
  )
  expect mistake_in("{rates}surcharge Fuel: 5\npostcode digits 5\nzone 2 for 1\n{rule}")
    == "6: this line has to come above the postcode chart"
}

// A tariff for each place where a mark or a zone is written, with the word on its last line.
fn tariffs_naming(word: Str) -> List<Text> {
  [
    "{measuring}zones 2 {word} 3",
    "{measuring}{rates}surcharge Far: 5 if marked {word}",
    "{measuring}{rates}surcharge Far: 5 if zone 2 and marked {word} or zone 3",
    "{measuring}{rates}surcharge Far: 5 if marked far or zone {word}# by sea",
    "{charted}zone {word} for 606",
  ]
}

// The characters that README.md says can't be seen.
fn unseen_codes() -> Set<Int> {
  var ends: List<Int> = [
    0x2800, 0x2800, 0x303f, 0x303f, 0xfff9, 0xfffc, 0x13430, 0x13442, 0x16fe4, 0x16fe4, 0x1d159,
    0x1d159,
  ]
  for property in ["Cc", "White_Space", "Default_Ignorable_Code_Point"] {
    ends.append(unicode.property_ranges(property) else panic("Unicode has this property"))
  }

  var codes = Set<Int>()
  for range in ends.chunks(2) {
    for code in range[0]..=range[1] { codes.add(code) }
  }

  codes
}

test "every unseen character is a mistake in a mark or a zone, and is named by its code" {
  for code in unseen_codes() {
    char = Char(u32(code))
    if "{char}".trim().is_empty() { continue }  // These end a word, so they're never in one.
    for word in ["{char}ab", "a{char}b", "ab{char}"] {
      for tariff in tariffs_naming(word) {
        mistake = mistake_in(tariff)
        expect mistake.starts_with("{tariff.lines().size}: ")
        expect mistake.contains("U+{code.hex(4).upper_ascii()}")
      }
    }
  }
}

test "a comma is a mistake anywhere in a mark or a zone" {
  for tariff in tariffs_naming(each(",", ",a", "a,b", "a,")) {
    expect mistake_in(tariff).starts_with("{tariff.lines().size}: ")
    expect mistake_in(tariff).ends_with("can't have a comma in it")
  }
}

test "any other character may be in a mark or a zone" {
  unseen = unseen_codes()
  for code in 0..0x3200 {
    char = Char(u32(code))
    if unseen.has(code) or char is ',' | '#' { continue }
    word = "île{char}"
    expect mistake_in("""
      {measuring}zones {word}
      up to 5 9
      surcharge Far: 5 if marked {word} and zone {word}
      postcode digits 5
      zone {word} for 606
      """)
      == ""
  }
}

test "an unseen character that joins a mark or a zone to another word is named too" {
  line = each(
    "surcharge Far: 5 if marked island\u{a0}or zone 3",
    "surcharge Far: 5 if marked\u{a0}island",
    "surcharge Far: 5 if zone 3 \u{a0}",
    "zone\t2\u{a0}for 606",
  )
  expect mistake_in(line).starts_with("1: ") and mistake_in(line).contains("It has U+00A0 in it")
}

test "a name is read whole, and no part of it can stand in for a missing fee" {
  start = each("", "By ", "é", "9:00-")
  name = "{start}{each("5", "10:30", "0:9", "1:2:3")}{each("", ".5", "% of total", " am")}"
  condition = each("", " if zone 2")
  expect mistake_in("{rates}surcharge {name}{condition}").starts_with("3: expected a colon")

  tariff = read_tariff("{measuring}{rates}surcharge {name}{each(": 0", " :0", ":")}.5{condition}")
  [:surcharge(surcharge)] = tariff.adjustments else panic("there's one surcharge")
  expect surcharge.name == name
  expect surcharge.fee is :flat(amount) and amount.text() == "0.5"
}
