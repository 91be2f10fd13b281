// What a query is, and which messages it finds.
import time { Date }
import ./dates { Days }
import ./postings { Phrase, Postings }

pub type Query =
  | everything
  | phrase(Phrase)  // A single word is a phrase too.
  | dated(Days)
  | both(Query, Query)
  | either(Query, Query)
  | without(Query, Query)

// `day` is the message's own.
pub spec fn Query.matches(self, index: Postings, message: Int, day: Date?) -> Bool {
  match self {
    :everything => 0 <= message < index.message_starts.size
    :phrase(terms) => index.has_phrase(terms, message)
    :dated(wanted) => 0 <= message < index.message_starts.size and wanted.has(day)
    :both(left, right) => left.matches(index, message, day) and right.matches(index, message, day)
    :either(left, right) => left.matches(index, message, day) or right.matches(index, message, day)
    :without(left, right) =>
      left.matches(index, message, day) and not right.matches(index, message, day)
  }
}

// Returns the numbers of the messages that match. `index` only needs the query's own terms. `days`
// has each message's day, and is only needed if the query has a date.
pub fn Query.find(self, index: Postings, days: [Date?]) -> Set<Int> {
  proved require not @names_date() or days.size == index.message_starts.size
  claim every message: Int, day: Date? {
    if not 0 <= message < days.size or days[message] == day {
      result.has(message) == @matches(index, message, day)
    }
  }

  // Not even `not` finds a message that isn't there.
  claim every message in result { 0 <= message < index.message_starts.size }

  match self {
    :everything => Set.of(List.filled_by(index.message_starts.size, message => message))
    :phrase(terms) => index.messages_with(terms)
    :dated(wanted) => messages_on(wanted, days)
    :both(left, right) => left.find(index, days).intersection(right.find(index, days))
    :either(left, right) => left.find(index, days).union(right.find(index, days))
    :without(left, right) => left.find(index, days).difference(right.find(index, days))
  }
}

fn messages_on(wanted: Days, days: [Date?]) -> Set<Int> {
  claim every message: Int {
    result.has(message) == (0 <= message < days.size and wanted.has(days[message]))
  }

  var messages = Set<Int>()
  for message, day in days {
    if wanted.has(day) { messages.add(message) }
  }

  messages
}

pub spec fn Query.names_date(self) -> Bool {
  match self {
    :everything | :phrase(_) => false
    :dated(_) => true
    :both(left, right) | :either(left, right) | :without(left, right) =>
      left.names_date() or right.names_date()
  }
}

pub fn Query.has_date(self) -> Bool {
  claim result == @names_date()

  match self {
    :everything | :phrase(_) => false
    :dated(_) => true
    :both(left, right) | :either(left, right) | :without(left, right) =>
      left.has_date() or right.has_date()
  }
}

// Whether it's enough to load these terms, because no other can change what matches.
pub spec fn Query.needs_only(self, terms: Set<Text>) -> Bool {
  every part: Postings, whole: Postings, message: Int, day: Date? {
    if part.agrees_on(whole, terms) {
      @matches(part, message, day) == @matches(whole, message, day)
    }
  }
}

pub fn Query.terms(self) -> Set<Text> {
  claim @needs_only(result)

  match self {
    :everything | :dated(_) => Set()
    :phrase(terms) => Set.of(terms)
    :both(left, right) | :either(left, right) | :without(left, right) =>
      left.terms().union(right.terms())
  }
}
