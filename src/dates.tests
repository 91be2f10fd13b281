fn on(text: Str) -> Date { Date.parse(text) else panic("it's a day") }

fn span(first: Str, last: Str) -> Days { :span(on(first), on(last)) }

test "a value runs from the first day of its start to the last day of its end" {
  expect parse("2024") == span("2024-01-01", "2024-12-31")
  expect parse("2024-02") == span("2024-02-01", "2024-02-29")
  expect parse("1900-02") == span("1900-02-01", "1900-02-28")
  expect parse(each("2024-03-05", "2024-03-05..2024-03-05")) == span("2024-03-05", "2024-03-05")
  expect parse("2019-06..2021") == span("2019-06-01", "2021-12-31")
  expect parse("2024-12-31..2024") == span("2024-12-31", "2024-12-31")
  expect parse("2024..2024-01-01") == span("2024-01-01", "2024-01-01")
  expect parse("2022..") == span("2022-01-01", "9999-12-31")
  expect parse("..2019-06") == span("0000-01-01", "2019-06-30")
  expect parse(each("none", "None")) == :undated
}

test "a value of any other form is refused" {
  for text in [
    "", "..", "24", "20245", "202403", "2024-3", "2024-03-5", "2024-003", "2024-", "-2024", "+024",
    "2024-+3", "2024/03", "2024-03-05-01", "2024-03-05T10:00", " 2024", "2024 ..", "２０２４", "٢٠",
    "2024.", "2024...", "...2024", "2019..2020..2021", "..2024..", "none..", "2024..none", "today",
  ] {
    expect parse(text) fails BadDays.bad_form
  }
}

test "a day that isn't in the calendar is refused, and so is a range that runs backward" {
  missing = each("2023-02-29", "1900-02-29", "2024-04-31", "2024-13", "2024-00", "2024-01-00")
  expect parse(each(missing, "{missing}..", "0001..{missing}")) fails BadDays.not_in_calendar
  expect parse(each("2021..2019", "2024-03-06..2024-03-05", "2025..2024-12")) fails BadDays.backward
}

// With so few days, the ends of a range often meet the day that's tried.
type NearDay = Int where 0 <= it < 8

fn near(n: NearDay) -> Text {
  [
    "0000-01-01", "2023-12-31", "2024-01-01", "2024-02-28", "2024-02-29", "2024-03-01",
    "2024-12-31", "9999-12-31",
  ][n]
}

type End = left_out | year(NearDay) | month(NearDay) | day(NearDay)

fn End.typed(self) -> Text {
  match self {
    :left_out => ""
    :year(n) => near(n)[..4]
    :month(n) => near(n)[..7]
    :day(n) => near(n)
  }
}

test "a range has a day exactly if the day's text lies between its ends" (from: End, to: End) {
  (start, end) = (from.typed(), to.typed())
  shown = List.filled_by(8, n => near(n))
  expected = shown.filter(day => start <= day[..start.size] and day[..end.size] <= end)
  if expected.is_empty() or start + end == "" {
    expect parse("{start}..{end}") fails BadDays
  } else {
    days = parse("{start}..{end}")
    expect shown.filter(day => days.has(on(day))) == expected and not days.has(none)
  }
}

test "a day is the one in the local zone, even at the ends of the calendar" {
  for (rule, utc, day) in [
    ("PST8", "2024-03-06T07:30:00Z", "2024-03-05"),
    ("PST8", "2024-03-06T08:00:00Z", "2024-03-06"),
    ("UTC0", "1969-12-31T23:59:59Z", "1969-12-31"),
    ("JST-9", "9999-12-31T23:00:00Z", "9999-12-31"),
    ("PST8", "0000-01-01T01:00:00Z", "0000-01-01"),
    ("XXX-24:30", "9999-12-30T23:45:00Z", "9999-12-30"),
  ] {
    expect day_of(time.parse(utc), zone.parse_posix(rule) else panic("it's a rule")) == on(day)
  }
}

test "any time has a day, and no time has none" (date: Moment?) {
  local = zone.parse_posix(each("UTC0", "XXX-24:59", "XXX24:59")) else panic("it's a rule")
  expect (day_of(date, local) is none) == (date is none)
}

test "a period's name reads back as that period" (day: Date?, unit: Unit) {
  period = unit.period_of(day)
  expect period.has(day) and parse(unit.name_of(period)) == period
}
