// Reads a message's Date. The library's parser refuses a whole value for anything that it can't
// read after the time, so this then gives it just the parts that it can.
import scan
import unicode
import zone

const digits = ascii_set("0123456789")
const signs = ascii_set("+-")

// Returns none unless the value has a readable day.
pub fn moment_of(value: Str) -> Moment? { parse(value) else salvage(without_comments(value)) }

fn parse(text: Str) -> Moment? {
  written = try zone.parse_email_date(text)
  if written.moment() is some(moment) { return moment }

  // RFC 5322 says to take an unknown zone as UTC.
  :unique(in_utc) = written.moment_in(zone.Zone.new_utc()) else return none
  in_utc
}

fn salvage(text: Str) -> Moment? {
  var input = scan.new(text)
  var day_and_time = try eat_through_time(edit input)
  var words = List<Str>()
  while eat_word(edit input) is some(word) { words.push(word) }

  // In asctime's order, the year comes after the time, and perhaps after the zone.
  if parse(day_and_time) is none {
    at = try words.find_where(word => word.size == 4 and word.parse_digits(10) is some(1000..=9999))
    day_and_time.add(" {words.remove(at)}")
  }

  for written in zones_in(words) {
    if parse("{day_and_time} {with_two_digit_hours(written)}") is some(moment) { return moment }
  }

  parse(day_and_time)
}

// A comment that's left open runs to the end.
fn without_comments(text: Str) -> Text {
  var kept = "", depth = 0, is_escaped = false
  for c in text.chars {
    if depth == 0 {
      kept.push_char(if c == '(' { ' ' } else { c })
    }

    if c == '(' and not is_escaped { depth += 1 }
    if c == ')' and not is_escaped and depth > 0 { depth -= 1 }
    is_escaped = c == '\\' and depth > 0 and not is_escaped
  }

  kept
}

// Returns the text up to the end of its time, with any AM or PM, but no fraction of a second.
fn eat_through_time(edit input: scan.Scanner) -> Text? {
  _ = input.eat_until(':')
  if not eat_number_after(edit input, ":") { return none }
  _ = eat_number_after(edit input, ":")
  through_time = input.text_since(0)
  _ = eat_number_after(edit input, ".")

  var ahead = input
  skip_gaps(edit ahead)
  half = ahead.eat_chars_while(c => unicode.is_letter(c) or c == '.').replace(".", "").lower_ascii()
  if half is not "am" | "pm" { return through_time }
  input = ahead
  "{through_time} {half}"
}

fn eat_number_after(edit input: scan.Scanner, mark: Str) -> Bool {
  var ahead = input
  if not ahead.eat(mark) or ahead.eat_while(digits).is_empty() { return false }
  input = ahead
  true
}

fn is_gap(c: Char) -> Bool { c.is_space() or c is ',' | ';' }

fn skip_gaps(edit input: scan.Scanner) { _ = input.eat_chars_while(is_gap) }

// A word also ends with its number, so +0100CET is two.
fn eat_word(edit input: scan.Scanner) -> Str? {
  skip_gaps(edit input)
  start = input.offset()
  _ = input.eat_chars_while(c => not is_gap(c) and not c.is_digit())
  _ = input.eat_chars_while(c => c.is_digit() or c is ':' | '.')
  if input.offset() == start { none } else { input.text_since(start) }
}

// Returns what may be the zone at the start of these words, longest first.
fn zones_in(words: [Str]) -> List<Text> {
  [first, second, ..] = words else return [words.join("")]

  // WEST is a zone, but the West of West Africa Standard Time isn't that one.
  is_part_of_name = first != first.upper_ascii() and first.bytes.all(c => c.is_letter())
  if is_part_of_name { ["{first} {second}"] } else { ["{first} {second}", first] }
}

// Turns GMT+1 into GMT+01, and UTC-330 into UTC-0330.
fn with_two_digit_hours(written: Str) -> Text {
  sign = written.find_in(signs) else return written
  is_from_utc = written[..sign].trim().upper_ascii() is "GMT" | "UTC"
  (start, offset) = (written[..sign + 1], written[sign + 1..])
  if is_from_utc and offset.bytes.skip(0, digits) is 1 | 3 { "{start}0{offset}" } else { written }
}
