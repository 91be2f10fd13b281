// A message's day, and the days that a query can ask for.
import time { Date }
import zone

// Returns the day that a result line shows. It's read back from that text, since the zone's other
// conversions disagree with it at the ends of the calendar.
pub fn day_of(date: Moment?, local: zone.Zone) -> Date? {
  shown = local.format("%Y-%m-%d", try date)
  Date.parse(shown) else panic("a time is shown within the years 0 to 9999")
}

// A value of `date:`. A span includes both of its ends.
pub type Days = span(first: Date, last: Date) | undated

pub fn Days.has(self, day: Date?) -> Bool {
  claim if self is :span(first, last) and day is some(known) {
    result == (time.days_between(first, known) >= 0 and time.days_between(known, last) >= 0)
  }

  // Undated mail is found by `none` alone, and `none` finds nothing else.
  claim if self is :undated or day is none { result == (self is :undated and day is none) }

  match self {
    :span(first, last) => day is some(known) and first <= known <= last
    :undated => day is none
  }
}

// `width` is how much of 2024-03-05 it takes to name one.
pub table Unit | width: Size {
  year         | 4
  month        | 7
  day          | 10
}

// Returns the first and last days of the year, month or day that `day` is in.
fn Unit.around(self, day: Date) -> (Date, Date) {
  match self {
    :year =>
      (Date { year: day.year, month: 1, day: 1 }, Date { year: day.year, month: 12, day: 31 })
    :month => (day.year_month().first_day(), day.year_month().last_day())
    :day => (day, day)
  }
}

// Whether two messages with these days belong in the same count.
spec fn Unit.joins(self, day: Date?, other: Date?) -> Bool {
  match (day, other, self) {
    (some(a), some(b), :year) => a.year == b.year
    (some(a), some(b), :month) => a.year == b.year and a.month == b.month
    else => day == other
  }
}

pub fn Unit.period_of(self, day: Date?) -> Days {
  claim every other: Date? { result.has(other) == @joins(day, other) }

  (first, last) = @around(day else return :undated)
  :span(first, last)
}

spec fn Unit.is_period(self, period: Days) -> Bool {
  period == @period_of(if period is :span(first, _) { first } else { none })
}

// Writes one of this unit's periods as `date:` takes it.
pub fn Unit.name_of(self, period: Days) -> Text {
  :span(first, _) = period else return "none"
  "{first}"[..@width]
}

spec fn Days.ends_before(self, other: Days) -> Bool {
  self is :span(_, last) and if other is :span(first, _) { last < first }
}

pub data Count { period: Days, matches: Int }

// Counts the days in each period that has any. The oldest comes first, and the undated last.
pub fn count_by(unit: Unit, days: [Date?]) -> List<Count> {
  // Each count is of just the days that a search for its period finds.
  claim every count in result {
    count.matches == days.count(day => count.period.has(day)) and count.matches > 0
  }

  // No match is left out, and none is counted twice.
  claim every day in days {
    any count in result { count.period == unit.period_of(day) }
  }

  claim every j in 0..result.size, i in 0..j { result[i].period.ends_before(result[j].period) }

  var totals = Map<Days, Int>()
  for done, day in days {
    invariant every period, total in totals {
      unit.is_period(period) and total == days[..done].count(each => period.has(each)) and total > 0
    }

    invariant every each in days[..done] { totals.has(unit.period_of(each)) }

    totals.increment(unit.period_of(day))
  }

  var counts = totals.map((period, matches) => Count { period, matches })
  prove every j in 0..counts.size, i in 0..j { counts[i].period != counts[j].period }
  counts.sort_by_int(count => rank(count.period))
  prove every j in 0..counts.size, i in 0..j { counts[i].period != counts[j].period }
  prove every count in counts { unit.is_period(count.period) }
  prove every j in 0..counts.size, i in 0..j { counts[i].period.ends_before(counts[j].period) } by {
    periods_follow(unit, counts[i].period, counts[j].period)
  }

  counts
}

proof fn periods_follow(unit: Unit, period: Days, next: Days) {
  require unit.is_period(period), unit.is_period(next), period != next, rank(period) <= rank(next)
  claim period.ends_before(next)
}

fn rank(period: Days) -> Int {
  if period is :span(first, _) { first.day_number() } else { Int.max_value() }
}

pub table BadDays | reason: Str {
  bad_form        | "isn't a date. Write 2024, 2024-03, 2024-03-05, a range such as 2019..2021, or none"
  not_in_calendar | "isn't in the calendar"
  backward        | "ends before it begins"
}

const earliest = Date { year: 0, month: 1, day: 1 }
const latest = Date { year: 9999, month: 12, day: 31 }

pub fn parse(text: Str) -> Days {
  if text.equals_no_case_ascii("none") { return :undated }
  if text == ".." { fail BadDays.bad_form }

  (start, some(end)) = text.cut_text("..") else {
    (first, last) = parse_period(text)
    return :span(first, last)
  }

  first = if start.is_empty() { earliest } else { parse_period(start).0 }
  last = if end.is_empty() { latest } else { parse_period(end).1 }
  if first > last { fail BadDays.backward }
  :span(first, last)
}

// Returns the first and last days of a year, a month or a day.
fn parse_period(text: Str) -> (Date, Date) {
  (unit, first) = match text.split('-').list() {
    [year] => (Unit.year, Date.of(parse_number(year, 4), 1, 1))
    [year, month] => (Unit.month, Date.of(parse_number(year, 4), parse_number(month, 2), 1))
    [year, month, day] =>
      (Unit.day, Date.of(parse_number(year, 4), parse_number(month, 2), parse_number(day, 2)))
    else => fail BadDays.bad_form
  }

  unit.around(first else fail BadDays.not_in_calendar)
}

fn parse_number(digits: Str, width: Size) -> Int {
  if digits.size != width { fail BadDays.bad_form }
  digits.parse_digits(10) else fail BadDays.bad_form
}
