// What a query is, and which messages it finds.
import ./postings { Phrase, Postings }

pub type Query =
  | everything
  | phrase(Phrase)  // A single word is a phrase too.
  | both(Query, Query)
  | either(Query, Query)
  | without(Query, Query)

pub spec fn Query.matches(self, index: Postings, message: Int) -> Bool {
  match self {
    :everything => 0 <= message < index.message_starts.size
    :phrase(terms) => index.has_phrase(terms, message)
    :both(left, right) => left.matches(index, message) and right.matches(index, message)
    :either(left, right) => left.matches(index, message) or right.matches(index, message)
    :without(left, right) => left.matches(index, message) and not right.matches(index, message)
  }
}

// Returns the numbers of the messages that match. `index` only needs the query's own terms.
pub fn Query.find(self, index: Postings) -> Set<Int> {
  claim every message: Int { result.has(message) == @matches(index, message) }

  // Not even `not` finds a message that isn't there.
  claim every message in result { 0 <= message < index.message_starts.size }

  match self {
    :everything => Set.of(List.filled_by(index.message_starts.size, message => message))
    :phrase(terms) => index.messages_with(terms)
    :both(left, right) => left.find(index).intersection(right.find(index))
    :either(left, right) => left.find(index).union(right.find(index))
    :without(left, right) => left.find(index).difference(right.find(index))
  }
}

// Whether it's enough to load these terms, because no other can change what matches.
pub spec fn Query.needs_only(self, terms: Set<Text>) -> Bool {
  every part: Postings, whole: Postings, message: Int {
    if part.agrees_on(whole, terms) { @matches(part, message) == @matches(whole, message) }
  }
}

pub fn Query.terms(self) -> Set<Text> {
  claim @needs_only(result)

  match self {
    :everything => Set()
    :phrase(terms) => Set.of(terms)
    :both(left, right) | :either(left, right) | :without(left, right) =>
      left.terms().union(right.terms())
  }
}
