// The inverted index of a run of messages, in memory.
//
// Positions count words through all of the messages. One position is left empty after each passage,
// so two words have consecutive positions only if they're neighbors in one passage.
import ./mail
import ./words

// Begins a *term*, which is a word together with its field, as in "subject:lunch".
fn term_prefix(field: mail.Field) -> Text { "{field.name}:" }

pub fn term_for(field: mail.Field, word: Str) -> Text { term_prefix(field) + word }

spec fn ascends(positions: [Size]) -> Bool {
  every j in 0..positions.size, i in 0..j { positions[i] < positions[j] }
}

pub type Postings {
  pub readonly positions: Map<Text, List<Size>> = Map(),  // by term
  pub readonly message_starts: List<Size> = [],           // by message number, from 0
  pub readonly end: Size = 0,                             // the next position
}
  claim every _, list in @positions {
    ascends(list) and every position in list { position < @end }
  }

pub fn Postings.new() -> Postings { Postings {} }

// Puts saved postings together again. Returns none if any positions are out of order or range.
pub fn Postings.restore(
  take positions: Map<Text, List<Size>>,
  take message_starts: List<Size>,
  end: Size,
) -> Postings? {
  if not positions.all((_, list) => ascends_below(list, end)) { return none }
  Postings { positions, message_starts, end }
}

fn ascends_below(positions: [Size], end: Size) -> Bool {
  claim result == (ascends(positions) and every position in positions { position < end })

  for i, position in positions {
    if position >= end or (i > 0 and position <= positions[i - 1]) { return false }
  }

  true
}

pub fn Postings.add_message(edit self, passages: [mail.Passage]) {
  claim @message_starts == old @message_starts + [old @end]

  @message_starts.push(@end)
  for passage in passages {
    var term = term_prefix(passage.field)
    prefix_size = term.size
    words.each_word(passage.text, word => {
      term.truncate(prefix_size)
      term.add(word)
      @add_term(term)
    })

    @end += 1
  }
}

fn Postings.add_term(edit self, term: Str) {
  // The term takes the next position, and no other term gains or loses one.
  claim @end == old @end + 1
  claim @positions_of(term) == (old self).positions_of(term) + [old @end]
  claim every other: Text {
    other == term or @positions.get(other) == (old @positions).get(other)
  }

  @positions.get_or_insert(term, []).push(@end)
  @end += 1
}

fn Postings.positions_of(self, term: Str) -> [Size] { @positions.get(term) else [] }

fn Postings.end_of(self, message: Size) -> Size { @message_starts.get(message + 1) else @end }

spec fn occurs(positions: [Size], position: Int) -> Bool {
  any i in 0..positions.size { positions[i] == position }
}

spec fn Postings.has_phrase_at(self, terms: [Text], start: Int) -> Bool {
  every i in 0..terms.size { occurs(@positions_of(terms[i]), start + i) }
}

// Whether the terms have consecutive positions, beginning in this message.
pub spec fn Postings.has_phrase(self, terms: [Text], message: Int) -> Bool {
  0 <= message < @message_starts.size
    and any start in @message_starts[message]..@end_of(message) { @has_phrase_at(terms, start) }
}

pub type Phrase = List<Text> where it.size > 0

// Returns the numbers of the messages that have these terms one after another.
pub fn Postings.messages_with(self, terms: Phrase) -> Set<Int> {
  claim every message: Int { result.has(message) == @has_phrase(terms, message) }

  starts = @phrase_starts(terms)
  var messages = Set<Int>()
  for message, from in @message_starts {
    invariant every done: Int {
      messages.has(done) == (done < message and @has_phrase(terms, done))
    }

    if has_between(starts, from, @end_of(message)) { messages.add(message) }
  }

  messages
}

fn Postings.phrase_starts(self, terms: Phrase) -> List<Size> {
  claim ascends(result)
  claim every start: Int { occurs(result, start) == @has_phrase_at(terms, start) }

  var starts = copy @positions_of(terms[0])
  for i in 1..terms.size { starts = followed_by(starts, @positions_of(terms[i]), i) }

  starts
}

// Keeps the starts that have one of `positions` exactly `distance` after them.
fn followed_by(starts: [Size], positions: [Size], distance: Size) -> List<Size> {
  proved require ascends(starts) and ascends(positions)
  claim ascends(result)
  claim every start: Int {
    occurs(result, start) == (occurs(starts, start) and occurs(positions, start + distance))
  }

  var kept = List<Size>(), at = 0
  for i, start in starts {
    // The positions that were passed over are too early for every start that remains.
    invariant every k in 0..at, later in i..starts.size { positions[k] < starts[later] + distance }

    while at < positions.size and positions[at] < start + distance { at += 1 }

    if at < positions.size and positions[at] == start + distance { kept.push(start) }
  }

  kept
}

// Whether any of these positions is in `from..to`.
fn has_between(positions: [Size], from: Size, to: Size) -> Bool {
  proved require ascends(positions)
  claim result == any position in from..to { occurs(positions, position) }

  positions.get(positions.partition_point(position => position < from)) is some(first)
    and first < to
}
