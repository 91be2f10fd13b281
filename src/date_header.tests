import ./mail { decode }

const exported_at = Moment.from_seconds(1_709_632_800)

fn date_in(value: [u8]) -> Moment? {
  decode(concat(["Date: ", value, "\n\n"]), exported_at).summary.date
}

// Ways to write 6 March 2019 at 22:05. The zone goes between the two halves.
table Layout | start: Str                          | end: Str {
  standard   | "Wed, 6 Mar 2019 22:05:00"          | ""
  short      | "06-Mar-19 22:05"                   | ""
  english    | "March 6th, 2019 at 10:05 p.m."     | ""
  narrow     | "6 Mar 2019 10:05:00\u{202f}PM"     | ""
  commented  | "(sent (at) 9:00) 6 Mar 2019 22:05" | ""
  fraction   | "6 Mar 2019 22:05:00.000"           | ""
  asctime    | "Wed Mar  6 22:05:00 2019"          | ""
  year_last  | "Wed Mar  6 22:05:00"               | " 2019"
}

const written_at = Moment.from_seconds(1_551_909_900)

table WrittenZone | text: Str                   | minutes_ahead: Int {
  missing         | ""                          | 0
  offset          | "+0130"                     | 90
  known           | "EST"                       | -300
  summer          | "MET DST"                   | 120
  two_digits      | "GMT+01"                    | 60
  one_digit       | "GMT+1"                     | 60
  behind          | "utc-5"                     | -300
  spaced          | "UTC +2"                    | 120
  with_colon      | "GMT+5:30"                  | 330
  with_minutes    | "GMT-330"                   | -210
  ambiguous       | "IST"                       | 0
  in_words        | "Eastern Standard Time"     | 0
  begins_as_known | "West Africa Standard Time" | 0
  begins_as_am    | "America/New_York"          | 0
  quoted          | `"GMT"`                     | 0
  posix           | "EST5EDT"                   | 0
  bare_digit      | "+1"                        | 0
  unsigned        | "0100"                      | 0
  too_far         | "GMT+99"                    | 0
  foreign         | "Mitteleuropäische Zeit"    | 0
}

test "a Date is read in its zone, or else in UTC, however it's laid out" {
  (layout, written) = (each(Layout.all), each(WrittenZone.all))
  remark = each("", " (a remark)", " (left open", "; id=7")
  expect date_in("{layout.start} {written.text}{layout.end}{remark}")
    == written_at - 1m * written.minutes_ahead
}

test "a zone counts even with no space before it" {
  written = each(WrittenZone.all.filter(each_zone => each_zone is not :unsigned))
  expect date_in(each(Layout.standard, :short, :fraction, :asctime).start + written.text)
    == written_at - 1m * written.minutes_ahead
}

type Scrap = zone(WrittenZone) | space | byte(u8)

test "nothing after its day and time moves a Date by a day, or changes one that the parser reads" (
  layout: Layout,
  scraps: List<Scrap>,
) {
  var value = concat([layout.start, layout.end, " "])
  for scrap in scraps {
    match scrap {
      :zone(written) => value.extend(written.text)
      :space | :byte('\n' | '\r') => value.push(' ')
      :byte(byte) => value.push(byte)
    }
  }

  date = date_in(value) else panic("there's a separator to fall back on")
  expect written_at - 24h < date < written_at + 24h
  if value.utf8() is some(text) and zone.parse_email_date(text)?.moment() is some(parsed) {
    expect date == parsed
  }
}

test "a Date whose day or time can't be read is still the separator's" {
  start = each("30 Feb 2019 10:00", "6 Mar 2019 25:00", "6 Mar 2019 10:005", "6 Mar 2019", "10:00")
  expect date_in("{start} {each("GMT+1", "Eastern Standard Time")}") == exported_at
}
