// The inverted index of a run of messages, in memory.
//
// Positions count words through all of the messages. One position is left empty after each passage,
// so two words have consecutive positions only if they're neighbors in one passage.
part proofs/postings

import ./mail
import ./words

// Begins a *term*, which is a word together with its field, as in "subject:lunch".
fn term_prefix(field: mail.Field) -> Text {
  claim result.bytes == field.name.bytes + [':']

  "{field.name}:"
}

spec fn is_term(term: Str, field: mail.Field, word: Str) -> Bool {
  term.bytes == field.name.bytes + [':'] + word.bytes
}

pub fn term_for(field: mail.Field, word: Str) -> Text {
  claim is_term(result, field, word)

  term_prefix(field) + word
}

// No word in one field can pass for another word, or for a word in another field.
pub proof fn terms_differ(
  term: Str,
  field: mail.Field,
  word: Str,
  other: mail.Field,
  other_word: Str,
) {
  require is_term(term, field, word), is_term(term, other, other_word)
  claim field == other and word == other_word
}

// Makes the terms for a passage's words, without allocating for each.
type TermMaker {
  field: mail.Field,
  prefix_size: Size,
  term: Text,
  words: ProofOnly<List<Text>> = proof_only([]),  // all that it has been given
}
  claim @prefix_size <= @term.size and @term.bytes[..@prefix_size] == @field.name.bytes + [':']

fn TermMaker.new(field: mail.Field) -> TermMaker {
  prefix = term_prefix(field)
  TermMaker { field, prefix_size: prefix.size, term: prefix }
}

fn TermMaker.make_term(edit self, word: Str) {
  claim is_term(@term, @field, word) and @field == old @field and @words == old @words + [word]

  @term.truncate(@prefix_size)
  @term.add(word)
  @words = proof_only(@words + [word])
}

spec fn ascends(positions: [Size]) -> Bool {
  every j in 0..positions.size, i in 0..j { positions[i] < positions[j] }
}

// Two messages can have the same start, if the first has no passages.
spec fn never_descends(starts: [Size]) -> Bool {
  every j in 0..starts.size, i in 0..j { starts[i] <= starts[j] }
}

pub type Postings {
  pub readonly positions: Map<Text, List<Size>> = Map(),  // by term
  pub readonly message_starts: List<Size> = [],           // by message number, from 0
  pub readonly end: Size = 0,                             // the next position
}
  // The last position is always empty, so no phrase can run on into what's added next.
  claim every _, list in @positions {
    ascends(list) and every position in list { position < @end - 1 }
  }

  claim never_descends(@message_starts) and every start in @message_starts { start <= @end }

pub fn Postings.new() -> Postings { Postings {} }

// Puts saved postings together again. Returns none if any positions are out of order or range.
pub fn Postings.restore(
  take positions: Map<Text, List<Size>>,
  take message_starts: List<Size>,
  end: Size,
) -> Postings? {
  claim if result is some(restored) {
    identical(restored.positions, positions)
      and restored.message_starts == message_starts
      and restored.end == end
  }

  if not positions.all((_, list) => ascends_below(list, end - 1)) { return none }
  if not message_starts.is_sorted() or (message_starts.last() else 0) > end { return none }
  Postings { positions, message_starts, end }
}

fn ascends_below(positions: [Size], end: Int) -> Bool {
  claim result == (ascends(positions) and every position in positions { position < end })

  for i, position in positions {
    if position >= end or (i > 0 and position <= positions[i - 1]) { return false }
  }

  true
}

// Whether a passage of `field` with these words has the terms one after another, from its word
// `at`.
spec fn has_run_at(field: mail.Field, found: [Text], terms: [Text], at: Int) -> Bool {
  0 <= at <= found.size - terms.size
    and every i in 0..terms.size { is_term(terms[i], field, found[at + i]) }
}

spec fn has_run(field: mail.Field, found: [Text], terms: [Text]) -> Bool {
  any at in 0..found.size { has_run_at(field, found, terms, at) }
}

// For proofs, this returns the words that were found in each passage.
pub fn Postings.add_message(edit self, passages: [mail.Passage]) -> ProofOnly<List<List<Text>>> {
  claim @message_starts == old @message_starts + [old @end] and result.size == passages.size

  // The new message has a phrase exactly if one of its passages has those words in a row.
  claim every terms: Phrase {
    @has_phrase(terms, old @message_starts.size)
      == any i in 0..passages.size { has_run(passages[i].field, result[i], terms) }
  }

  // No earlier message gains or loses a phrase.
  claim every terms: Phrase, message: Int {
    message == old @message_starts.size
      or @has_phrase(terms, message) == (old self).has_phrase(terms, message)
  }

  @message_starts.push(@end)
  var found: ProofOnly<List<List<Text>>> = proof_only([])
  for done, passage in passages {
    invariant @message_starts == old @message_starts + [old @end] and found.size == done

    in_passage = @add_passage(passage)
    found = proof_only(found + [in_passage])
  }

  found
}

spec fn Postings.is_last(self, message: Int) -> Bool {
  message >= 0 and message == @message_starts.size - 1
}

// Adds a passage to the last message. For proofs, this returns the words that were found in it.
fn Postings.add_passage(edit self, passage: mail.Passage) -> ProofOnly<List<Text>> {
  claim @message_starts == old @message_starts
  claim every terms: Phrase, message: Int {
    @has_phrase(terms, message)
      == ((old self).has_phrase(terms, message)
        or (@is_last(message) and has_run(passage.field, result, terms)))
  }

  @end += 1  // This is the empty position, which each term moves along.
  var maker = TermMaker.new(passage.field)
  words.each_word(passage.text, word => {
    invariant maker.field == passage.field and @follows(old self, passage.field, maker.words)

    maker.make_term(word)
    @add_term(maker.term)
  })

  prove every terms: Phrase, message: Int {
    @has_phrase(terms, message)
      == ((old self).has_phrase(terms, message)
        or (@is_last(message) and has_run(passage.field, maker.words, terms)))
  } by {
    phrases_stay_in_passages(old self, self, passage.field, maker.words, terms, message)
  }

  maker.words
}

fn Postings.add_term(edit self, term: Str) {
  proved require @end > 0

  // The term takes the empty position, and no other term gains or loses one.
  claim @end == old @end + 1
  claim @positions_of(term) == (old self).positions_of(term) + [old @end - 1]
  claim every other: Text {
    other == term or @positions.get(other) == (old @positions).get(other)
  }

  @positions.get_or_insert(term, []).push(@end - 1)
  @end += 1
}

fn Postings.positions_of(self, term: Str) -> [Size] { @positions.get(term) else [] }

fn Postings.end_of(self, message: Size) -> Size { @message_starts.get(message + 1) else @end }

spec fn occurs(positions: [Size], position: Int) -> Bool {
  any i in 0..positions.size { positions[i] == position }
}

spec fn Postings.has_phrase_at(self, terms: [Text], start: Int) -> Bool {
  every i in 0..terms.size { occurs(@positions_of(terms[i]), start + i) }
}

// Whether the terms have consecutive positions, beginning in this message.
pub spec fn Postings.has_phrase(self, terms: [Text], message: Int) -> Bool {
  0 <= message < @message_starts.size
    and any start in @message_starts[message]..@end_of(message) { @has_phrase_at(terms, start) }
}

// Whether this has the same messages as `whole`, and the same positions for these terms.
pub spec fn Postings.agrees_on(self, whole: Postings, terms: Set<Text>) -> Bool {
  @message_starts == whole.message_starts
    and @end == whole.end
    and every term in terms { @positions_of(term) == whole.positions_of(term) }
}

pub type Phrase = List<Text> where it.size > 0

// Returns the numbers of the messages that have these terms one after another.
pub fn Postings.messages_with(self, terms: Phrase) -> Set<Int> {
  claim every message: Int { result.has(message) == @has_phrase(terms, message) }

  starts = @phrase_starts(terms)
  var messages = Set<Int>()
  for message, from in @message_starts {
    invariant every done: Int {
      messages.has(done) == (done < message and @has_phrase(terms, done))
    }

    if has_between(starts, from, @end_of(message)) { messages.add(message) }
  }

  messages
}

fn Postings.phrase_starts(self, terms: Phrase) -> List<Size> {
  claim ascends(result)
  claim every start: Int { occurs(result, start) == @has_phrase_at(terms, start) }

  var starts = copy @positions_of(terms[0])
  for i in 1..terms.size { starts = followed_by(starts, @positions_of(terms[i]), i) }

  starts
}

// Keeps the starts that have one of `positions` exactly `distance` after them.
fn followed_by(starts: [Size], positions: [Size], distance: Size) -> List<Size> {
  proved require ascends(starts) and ascends(positions)
  claim ascends(result)
  claim every start: Int {
    occurs(result, start) == (occurs(starts, start) and occurs(positions, start + distance))
  }

  var kept = List<Size>(), at = 0
  for i, start in starts {
    // The positions that were passed over are too early for every start that remains.
    invariant every k in 0..at, later in i..starts.size { positions[k] < starts[later] + distance }

    while at < positions.size and positions[at] < start + distance { at += 1 }

    if at < positions.size and positions[at] == start + distance { kept.push(start) }
  }

  kept
}

// Whether any of these positions is in `from..to`.
fn has_between(positions: [Size], from: Size, to: Size) -> Bool {
  proved require ascends(positions)
  claim result == any position in from..to { occurs(positions, position) }

  positions.get(positions.partition_point(position => position < from)) is some(first)
    and first < to
}
