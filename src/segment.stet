// A segment indexes a run of messages, and is saved as one file that never changes.
//
// The file is a series of pages, so a search only reads those that have its terms and its results.
// A `Layout`, which is saved elsewhere, says where each page is and what its checksum should be.
import bytes { Bytes }
import io
import leb128
import xxh
import ./mail
import ./mailbox { can_follow }
import ./postings { Postings }

const entries_per_page = 256
const terms_per_page = 1024  // on average

// The index's files aren't as they were saved.
pub data Damaged {}

pub Damaged is Shown {
  fn text(self) -> LogLine { "the index is damaged" }
}

// A message is at `offset..end` in the mailbox, starting with its separator line.
pub data Entry { offset: Size, end: Size, summary: mail.Summary }
Entry is Bytes

// `gaps` has the distance from each of the term's positions to the next, as varints.
data SavedTerm { term: Str, gaps: [u8] }
SavedTerm is Bytes

data Bounds { message_starts: List<Size>, end: Size }
Bounds is Bytes

pub data Page { offset: Size, size: Size, checksum: u64 }

pub data Layout { message_count: Size, bounds: Page, entries: List<Page>, terms: List<Page> }
  where terms.size > 0 and entries.size == message_count.ceil_div(entries_per_page)

// The index of the mail at `start..end` in the mailbox.
pub type Segment {
  pub readonly postings: Postings,
  pub readonly entries: List<Entry> = [],
  pub readonly start: Size,
  pub readonly end: Size,
}
  // A message has the same number in the postings and in the entries.
  claim @entries.size == @postings.message_starts.size
  claim @start <= @end and fill(@entries, @start, @end)

// Whether the messages take up all of `start..end`, each one ending where the next begins.
spec fn fill(entries: [Entry], start: Int, end: Int) -> Bool {
  end == end_of_first(entries.size, entries, start) and every i, entry in entries {
    can_follow(end_of_first(i, entries, start), entry.offset, entry.end)
  }
}

spec fn end_of_first(count: Int, entries: [Entry], start: Int) -> Int {
  if 0 < count <= entries.size { entries[count - 1].end } else { start }
}

pub fn Segment.at(offset: Size) -> Segment {
  Segment { postings: Postings.new(), start: offset, end: offset }
}

pub fn Segment.add(edit self, message: mailbox.Message) {
  proved require can_follow(@end, message.offset, message.end)
  claim @start == old @start and @end == message.end
  claim @entries.size == old @entries.size + 1 and (old @entries).is_prefix_of(@entries)
  claim @entries[old @entries.size].offset == message.offset

  decoded = mail.decode(message.bytes, message.received_at)
  _ = @postings.add_message(decoded.passages)
  @entries.push(Entry { offset: message.offset, end: message.end, summary: decoded.summary })
  @end = message.end
}

fn page_of_term(term: Str, page_count: Size) -> Size { Int(xxh.xxh32(term)) % page_count }

// ## Writing

pub data Encoded { contents: List<u8>, layout: Layout, start: Size, end: Size }

pub fn Segment.encode(self) -> Encoded {
  claim result.start == @start and result.end == @end
  claim result.layout.message_count == @entries.size

  var contents = List<u8>()
  bounds = Bounds { message_starts: @postings.message_starts, end: @postings.end }
  layout = Layout {
    message_count: @entries.size,
    bounds: add_page(edit contents, bytes.encode(bounds)),
    entries: @entries.chunks(entries_per_page)
      .map(run => add_page(edit contents, bytes.encode(run))),
    terms: add_term_pages(edit contents, @postings.positions),
  }

  Encoded { contents, layout, start: @start, end: @end }
}

fn add_page(edit contents: List<u8>, page: [u8]) -> Page {
  offset = contents.size
  contents.extend(page)
  Page { offset, size: page.size, checksum: xxh.xxh64(page) }
}

fn add_term_pages(edit contents: List<u8>, positions: Map<Text, List<Size>>) -> List<Page> {
  var pages = List.filled(positions.size / terms_per_page + 1, List<u8>()), gaps = List<u8>()
  for term, list in positions {
    var previous = 0
    gaps.clear()
    for position in list {
      leb128.put(edit gaps, u64(position - previous))
      previous = position
    }

    page = page_of_term(term, pages.size)
    bytes.encode_to(SavedTerm { term, gaps }, edit pages[page])
  }

  pages.map(page => add_page(edit contents, page))
}

// ## Reading

// Whether every read with this layout has returned what `whole` has for the terms or the messages
// that were asked for. Proofs suppose this of the segment that was saved, and tests check it.
pub spec fn Layout.reads_as(self, whole: Segment) -> Bool {
  whole.entries.size == @message_count
    and (every Layout.read_postings(layout, _, terms) returned part {
      layout != self or part.agrees_on(whole.postings, terms)
    })
    and (every Layout.read_entries(layout, _, messages) returned entries {
      layout != self
        or every i, message in messages { entries.get(i) == whole.entries.get(message) }
    })
}

fn Page.read(self, file: io.File) -> List<u8> {
  page = file.read_exact(@offset, @size) else fail Damaged {}
  if xxh.xxh64(page) != @checksum { fail Damaged {} }
  page
}

// Reads the whole segment for the mail at `start..end`, so that more messages can be added to it.
pub fn Layout.read_segment(self, file: io.File, start: Size, end: Size) -> Segment {
  claim if succeeds {
    result.start == start and result.end == end and result.entries.size == @message_count
  }

  postings = @read_terms(file, @terms, _ => true)
  entries = @read_entries(file, List.filled_by(@message_count, message => message))
  var reached = start
  for i, entry in entries {
    invariant start <= reached and fill(entries[..i], start, reached)

    if (entry.offset != reached and reached > 0) or entry.end <= entry.offset { fail Damaged {} }
    reached = entry.end
  }

  if reached != end { fail Damaged {} }
  Segment { postings, entries, start, end }
}

// Returns postings that have the positions of just these terms.
pub fn Layout.read_postings(self, file: io.File, terms: Set<Text>) -> Postings {
  pages = Set.of(terms.map(term => page_of_term(term, @terms.size))).map(page => @terms[page])
  @read_terms(file, pages, term => terms.has(term))
}

fn Layout.read_terms(self, file: io.File, pages: [Page], is_wanted: fn(Str) -> Bool) -> Postings {
  var positions = Map<Text, List<Size>>()
  for page in pages {
    contents = page.read(file)
    var at = 0
    while at < contents.size {
      saved = bytes.try_decode_at<SavedTerm>(contents, edit at) else fail Damaged {}
      if is_wanted(saved.term) {
        positions[saved.term] = positions_in(saved.gaps) else fail Damaged {}
      }
    }
  }

  bounds = bytes.try_decode<Bounds>(@bounds.read(file)) else fail Damaged {}
  if bounds.message_starts.size != @message_count { fail Damaged {} }
  Postings.restore(positions, bounds.message_starts, bounds.end) else fail Damaged {}
}

fn positions_in(gaps: [u8]) -> List<Size>? {
  var positions = List<Size>(), position: Size = 0, at = 0
  while at < gaps.size {
    gap = try Size.of(try leb128.read(gaps, edit at))
    position = try Size.of(position + gap)
    positions.push(position)
  }

  positions
}

// Returns the entries of these messages, which count from 0. It's quickest if they're in order.
pub fn Layout.read_entries(self, file: io.File, messages: [Int]) -> List<Entry> {
  require messages.all(message => 0 <= message < @message_count)
  claim if succeeds { result.size == messages.size }

  var entries = List<Entry>(), page = List<Entry>(), page_number: Int? = none
  for message in messages {
    if page_number != message / entries_per_page {
      page_number = message / entries_per_page
      contents = @entries[message / entries_per_page].read(file)
      page = bytes.try_decode<List<Entry>>(contents) else fail Damaged {}
    }

    entries.push(page.get(message % entries_per_page) else fail Damaged {})
  }

  entries
}
