// Reads a tariff file, which has one rule on each line. README.md gives the layout.
import ./chart { Entry, is_digits }
import ./draft { Draft }
import ./fraction { Fraction, Positive }
import ./legible { code_of, reject_illegible, reject_unseen }
import ./repeats { adjustment_identities, has_no_repeat }
import ./rules { Mistake, Rule, Subject, are_in_order, follows, has_half_a_chart, reject }
import ./tariff { Basis, Condition, Fee, Tariff, zone_name }
import ./wording {
  is_name_end, parts_between, say_all, say_cases, say_condition, say_fee, says, says_entry,
  says_length, says_surcharge, says_zone,
}

// `line` is none if the mistake is something that the file lacks.
pub data TariffError { line: Int?, message: Text }

// Whether the rules are what the lines say, one for each line.
spec fn are_read_from(rules: [Rule], lines: [Str]) -> Bool {
  rules.size == lines.size and every at in 0..lines.size { says(lines[at], rules[at]) }
}

pub fn read_tariff(text: Str) -> Tariff {
  // Every line of the file is in its place in the tariff, and takes effect after those above it.
  claim if succeeds {
    any rules: List<Rule> {
      are_read_from(rules, text.trim_prefix("\u{feff}").lines())
        and follows(result, rules)
        and are_in_order(rules)
        and not has_half_a_chart(rules)
    }
  }

  // No two surcharges have the same name and condition.
  claim if succeeds { has_no_repeat(adjustment_identities(result.adjustments)) }

  var draft = Draft.new()
  lines = text.trim_prefix("\u{feff}").lines()
  for index, line in lines {
    invariant draft.is_faithful() and are_read_from(draft.rules, lines[..index])
    invariant are_in_order(draft.rules)

    draft.add(read_rule(line)) catch Mistake(mistake) {
      fail TariffError { line: index + 1, message: mistake.message }
    }
  }

  draft.finish() catch Mistake(mistake) {
    fail TariffError { line: none, message: mistake.message }
  }
}

fn read_rule(line: Str) -> Rule {
  claim if succeeds { says(line, result) }

  reject_stray_breaks(line.trim())
  (rule, _) = line.cut('#')
  lowered = rule.lower_ascii()
  words = lowered.words().list()
  match words {
    [] => :blank
    ["round", .., "up", "to", step] =>
      :round(read_subject(words[1..words.size - 3]), read_positive(step))
    ["size", "limit", limit] => :size_limit(read_positive(limit))
    ["divisor", divisor] => :divisor(read_positive(divisor))
    ["zones", _, ..] => :zones(words[1..].map(name => read_zone(name)))
    ["up", "to", weight, ..] =>
      :band(read_positive(weight), words[3..].map(rate => read_number(rate)))
    ["surcharge", ..] => read_surcharge(rule.trim()["surcharge".size..])
    ["postcode", "digits", _, ..] => :postcode_digits(words[2..].map(word => read_length(word)))
    ["zone", zone, "for", _, ..] => :entries(words[3..].map(word => read_entry(word, zone)))
    else => reject_unknown("rule", rule.trim(), rule_forms)
  }
}

// An unseen character can join a mark or a zone to the next word, in text that looks right.
fn reject_unknown(kind: Str, text: Str, forms: Str) -> never {
  verdict = "\"{text}\" isn't a {kind}."
  for word in text.words() { reject_unseen("{verdict} It", word) }
  reject("{verdict} The {kind}s are: {forms}")
}

fn read_zone(word: Str) -> Text {
  claim if succeeds { says_zone(word, result) }

  reject_illegible("zone", word)
  zone_name(word)
}

// What follows one of these looks like a line of its own, but would be lost in a comment.
fn reject_stray_breaks(line: Str) {
  if line.has('\r') {
    reject("a CR isn't followed by an LF. Save the file with LF or CR LF line endings")
  }

  for char in line.chars {
    if char is '\u{b}' | '\u{c}' | '\u{85}' | '\u{2028}' | '\u{2029}' {
      advice = "Use a plain line break in place of {code_of(char)}"
      reject("there's a soft line break or a page break in this line. {advice}")
    }
  }
}

const rule_forms =
  "round WHAT up to STEP; size limit N; divisor N; zones NAME...; up to WEIGHT RATE...; "
    + "surcharge NAME: FEE [if CONDITION]; postcode digits N...; zone NAME for ENTRY..."

fn read_subject(words: [Str]) -> Subject {
  match words {
    ["sides"] => :sides
    ["actual", "weight"] => :actual_weight
    ["dimensional", "weight"] => :dimensional_weight
    ["billable", "weight"] => :billable_weight
    ["base", "rate"] => :base_rate
    ["surcharge"] => :surcharge
    ["total"] => :total
    else => reject("can't round \"{words.join(" ")}\". The choices are: {rounding_choices}")
  }
}

const rounding_choices =
  "sides, actual weight, dimensional weight, billable weight, base rate, surcharge, total"

// `text` is what follows the word "surcharge", with the name's capitals intact.
fn read_surcharge(text: Str) -> Rule {
  claim if succeeds {
    result is :surcharge(name, fee, cases) and says_surcharge(text, name, fee, cases)
  }

  name_end = find_name_end(text)
  name = text[..name_end]
  if name.is_blank() { reject("the surcharge needs a name before its colon") }
  lowered = text[name_end + 1..].lower_ascii()
  words = lowered.words().list()
  fee_end = words.find_where(word => word == "if") else words.size
  fee = read_fee(words[..fee_end])
  cases: List<List<Condition>> = if fee_end < words.size {
    read_cases(words[fee_end + 1..])
  } else {
    [[]]
  }

  :surcharge(name.trim(), fee, cases)
}

// A colon between two digits, as in 10:30, is part of the name.
fn find_name_end(text: Str) -> Size {
  claim if succeeds { is_name_end(text, result) }

  for at, byte in text.bytes {
    is_in_number = 0 < at < text.size - 1 and text[at - 1].is_digit() and text[at + 1].is_digit()
    if byte == ':' and not is_in_number { return at }
  }

  hint = if text.has(':') { ". One between two digits is part of the name" } else { "" }
  reject("expected a colon after the surcharge's name{hint}")
}

// "and" binds more tightly than "or".
fn read_cases(words: [Str]) -> List<List<Condition>> {
  claim if succeeds { say_cases(words, result) }

  split_at(words, "or").map(case => read_case(case))
}

fn read_case(words: [Str]) -> List<Condition> {
  claim if succeeds { say_all(words, result) }

  split_at(words, "and").map(condition => read_condition(condition))
}

fn split_at(words: [Str], separator: Str) -> List<[Str]> {
  claim result == parts_between(words, separator)

  proof splits_between(words, separator)
  words.split_where(word => word == separator)
}

proof fn splits_between(words: [Str], separator: Str) {
  claim words.split_where(word => word == separator) == parts_between(words, separator)
  decreases words.size

  if words.find_where(word => word == separator) is some(at) {
    splits_between(words[at + 1..], separator)
  }
}

fn read_condition(words: [Str]) -> Condition {
  claim if succeeds { say_condition(words, result) }

  match words {
    ["marked", mark] => {
      reject_illegible("mark", mark)
      :marked(mark)
    }
    ["zone", name] => :in_zone(read_zone(name))
    ["length", "over", limit] => :over(:length, read_number(limit))
    ["length", "plus", "girth", "over", limit] => :over(:length_plus_girth, read_number(limit))
    ["actual", "weight", "over", limit] => :over(:actual_weight, read_number(limit))
    ["billable", "weight", "over", limit] => :over(:billable_weight, read_number(limit))
    else => reject_unknown("condition", words.join(" "), condition_forms)
  }
}

const condition_forms = "marked WORD; zone NAME; length over N; length plus girth over N; "
  + "actual weight over N; billable weight over N"

fn read_fee(words: [Str]) -> Fee {
  claim if succeeds { say_fee(words, result) }

  match words {
    [amount] if not amount.ends_with("%") => :flat(read_number(amount))
    [share, "of", "base", "rate"] => read_percent(share, :base_rate)
    [share, "of", "total"] => read_percent(share, :total)
    else => reject("expected a fee such as \"4.15\", \"5% of base rate\" or \"5% of total\"")
  }
}

fn read_percent(word: Str, basis: Basis) -> Fee {
  percent = word.strip_suffix("%") else reject("expected a % after \"{word}\"")
  :percent(read_number(percent), basis)
}

fn read_length(word: Str) -> Int {
  claim if succeeds { says_length(word, result) }

  if word.parse_digits(10) is some(length) and length > 0 { return length }
  reject("expected a number of digits such as 5, but found \"{word}\"")
}

fn read_entry(word: Str, zone: Str) -> Entry {
  claim if succeeds { says_entry(word, zone, result) }

  (low, after_hyphen) = word.cut('-')
  high = after_hyphen else low
  if low.is_empty() or high.is_empty() or not is_digits(low) or not is_digits(high) {
    reject("expected an entry such as 606 or 100-149, but found \"{word}\"")
  }

  if low.size != high.size { reject("the two ends of {word} have to be equally long") }
  if high < low { reject("the range {word} is backwards") }
  Entry { low, high, zone: read_zone(zone) }
}

fn read_number(word: Str) -> Fraction {
  claim if succeeds { result.is_written(word) }

  Fraction.read(word) else reject("expected a number such as 12 or 0.5, but found \"{word}\"")
}

fn read_positive(word: Str) -> Positive {
  Positive.of(read_number(word)) else reject("expected a number above 0, but found \"{word}\"")
}
