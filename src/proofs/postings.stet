// Why adding a passage adds just the phrases that are inside it.
part of postings

// Whether this is `before` with one more passage: its words in order, and then an empty position.
spec fn Postings.follows(self, before: Postings, field: mail.Field, found: [Text]) -> Bool {
  @message_starts == before.message_starts
    and @end == before.end + found.size + 1
    and every term: Text, position: Int {
      occurs(@positions_of(term), position)
        == if before.end <= position < @end - 1 {
          is_term(term, field, found[position - before.end])
        } else {
          occurs(before.positions_of(term), position)
        }
    }
}

proof fn runs_stay_in_passages(
  before: Postings,
  now: Postings,
  field: mail.Field,
  found: [Text],
  terms: Phrase,
  start: Int,
) {
  require now.follows(before, field, found), 0 <= start <= now.end
  claim now.has_phrase_at(terms, start)
    == if start < before.end {
      before.has_phrase_at(terms, start)
    } else {
      has_run_at(field, found, terms, start - before.end)
    }

  // A run that's too long for its passage would need a term in the empty position after it.
  gap = if start < before.end { before.end - 1 } else { max(now.end - 1, start) }
  if gap - start < terms.size {
    prove not occurs(before.positions_of(terms[gap - start]), gap)

    // That position is still empty, so there's no such run.
    prove not now.has_phrase_at(terms, start)
  }
}

proof fn phrases_stay_in_passages(
  before: Postings,
  now: Postings,
  field: mail.Field,
  found: [Text],
  terms: Phrase,
  message: Int,
) {
  require now.follows(before, field, found)
  claim now.has_phrase(terms, message)
    == (before.has_phrase(terms, message)
      or (now.is_last(message) and has_run(field, found, terms)))

  prove every start in 0..before.end {
    now.has_phrase_at(terms, start) == before.has_phrase_at(terms, start)
  } by {
    runs_stay_in_passages(before, now, field, found, terms, start)
  }

  prove every start in before.end..now.end {
    now.has_phrase_at(terms, start) == has_run_at(field, found, terms, start - before.end)
  }
}
