// Looks messages up in a saved index, by a query or by number.
import io
import time { Date }
import zone { Zone }
import ./dates { day_of }
import ./mailbox
import ./manifest { count_in, Manifest, SavedSegment }
import ./query { Query }
import ./segment { Entry, Layout, Segment }
import ./store { Store }

// A mailbox's messages are numbered from 1.
pub data Hit { number: Int, entry: Entry }

// The number of the first message in the segment at `place`.
spec fn first_number_of(segments: [SavedSegment], place: Int) -> Int {
  1 + count_in(segments[..place.clamp(0, segments.size)])
}

// Whether the hits are in order, with no repeats, and all have numbers in `from..to`.
spec fn ascend_within(hits: [Hit], from: Int, to: Int) -> Bool {
  (every hit in hits { from <= hit.number < to })
    and every j in 0..hits.size, i in 0..j { hits[i].number < hits[j].number }
}

// Whether the hits are right about `whole`, whose messages are numbered from `first`. Each of those
// is listed exactly if it matches, and has its own entry.
spec fn are_right_about(
  hits: [Hit],
  wanted: Query,
  local: Zone,
  whole: Segment,
  first: Int,
) -> Bool {
  every message, entry in whole.entries {
    wanted.matches(whole.postings, message, day_of(entry.summary.date, local))
        == (any hit in hits { hit.number == first + message })
      and every hit in hits { hit.number != first + message or hit.entry == entry }
  }
}

// Returns the messages that match, in the mailbox's order. Whether one does depends on no other
// message, so each segment is searched by itself.
pub fn find(wanted: Query, local: Zone, index: Manifest, folder: Store) -> List<Hit> {
  claim if succeeds { ascend_within(result, 1, 1 + count_in(index.segments)) }
  claim every place: Size, whole: Segment {
    if succeeds and place < index.segments.size and index.segments[place].layout.reads_as(whole) {
      are_right_about(result, wanted, local, whole, first_number_of(index.segments, place))
    }
  }

  terms = wanted.terms()
  var hits = List<Hit>(), first_number = 1
  for done, saved in index.segments {
    invariant first_number == first_number_of(index.segments, done)
    invariant ascend_within(hits, 1, first_number)
    invariant every place in 0..done {
      first_number_of(index.segments, place) + index.segments[place].layout.message_count
        <= first_number
    }

    // A later segment's hits have higher numbers, so they leave the earlier segments' hits right.
    invariant every place: Size, whole: Segment {
      if place < done and index.segments[place].layout.reads_as(whole) {
        are_right_about(hits, wanted, local, whole, first_number_of(index.segments, place))
      }
    }

    file = folder.open_segment(saved)
    hits.append(find_in(saved.layout, file, wanted, local, terms, first_number))
    first_number += saved.layout.message_count
  }

  hits
}

fn find_in(
  layout: Layout,
  file: io.File,
  wanted: Query,
  local: Zone,
  terms: Set<Text>,
  first_number: Int,
) -> List<Hit> {
  proved require wanted.needs_only(terms)
  claim if succeeds {
    ascend_within(result, first_number, first_number + layout.message_count)
  }

  claim every whole: Segment {
    if succeeds and layout.reads_as(whole) {
      are_right_about(result, wanted, local, whole, first_number)
    }
  }

  days: List<Date?> = if wanted.has_date() { read_days(layout, file, local) } else { [] }
  matching = wanted.find(layout.read_postings(file, terms), days)
  prove every whole: Segment {
    if layout.reads_as(whole) {
      every message, entry in whole.entries {
        matching.has(message)
          == wanted.matches(whole.postings, message, day_of(entry.summary.date, local))
      }
    }
  }

  messages = matching.keys().sorted()
  prove every message: Int { matching.has(message) == messages.has(message) }
  entries = layout.read_entries(file, messages)
  spec saved = entries
  var hits = List<Hit>()
  for i, entry in take entries {
    invariant hits.size == i and every j in 0..i {
      hits[j].number == first_number + messages[j] and hits[j].entry == saved[j]
    }

    hits.push(Hit { number: first_number + messages[i], entry })
  }

  prove every message: Int {
    matching.has(message) == any hit in hits { hit.number == first_number + message }
  }

  hits
}

// The index holds instants and not days, so that it serves in any zone.
fn read_days(layout: Layout, file: io.File, local: Zone) -> List<Date?> {
  claim if succeeds { result.size == layout.message_count }
  claim every whole: Segment {
    if succeeds and layout.reads_as(whole) {
      every message, entry in whole.entries { result[message] == day_of(entry.summary.date, local) }
    }
  }

  entries = layout.read_entries(file, List.filled_by(layout.message_count, message => message))
  entries.map(entry => day_of(entry.summary.date, local))
}

// Returns a message as it's stored in the mailbox `file`, or none if no message has this number.
pub fn read_message(number: Int, index: Manifest, folder: Store, file: io.File) -> List<u8>? {
  claim if succeeds {
    (result is not none) == (1 <= number <= count_in(index.segments))
  }

  // It's read from the entry that a search gives this number.
  claim every place: Size, whole: Segment, message: Size {
    if succeeds
        and place < index.segments.size
        and index.segments[place].layout.reads_as(whole)
        and message < whole.entries.size
        and number == first_number_of(index.segments, place) + message {
      last mailbox.read_stored(_, offset, end) returned stored
        and result == stored
        and offset == whole.entries[message].offset
        and end == whole.entries[message].end
    }
  }

  var first_number = 1
  for done, saved in index.segments {
    invariant first_number == first_number_of(index.segments, done)
    invariant number < 1 or number >= first_number

    if first_number <= number < first_number + saved.layout.message_count {
      entry = saved.layout.read_entries(folder.open_segment(saved), [number - first_number])[0]
      return mailbox.read_stored(file, entry.offset, entry.end)
    }

    first_number += saved.layout.message_count
  }

  none
}
