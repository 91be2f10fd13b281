import system { FakeDisk }

with Fs, Disk, FileInfo, FileControl = FakeDisk.new()

fn file_of(contents: [u8]) -> io.File {
  Fs.files["segment"] = copy contents
  io.open("segment")
}

// Each message has three words of its own, and one that they all share.
fn segment_of(count: Size) -> Segment {
  var segment = Segment.at(0)
  for n in 0..count {
    text = "Subject: s{n}\n\nshared a{n} b{n} shared"
    segment.add(mailbox.Message {
      offset: n,
      end: n + 1,
      bytes: copy text.bytes,
      received_at: none,
    })
  }

  segment
}

test "a segment reads back, however many pages it has" {
  count = each(0, 1, entries_per_page, entries_per_page + 1, 1000)
  segment = segment_of(count)
  Encoded { contents, layout, .. } = segment.encode()
  file = file_of(contents)
  all_terms = Set.of(segment.postings.positions.keys())
  expect layout.read_postings(file, all_terms) == segment.postings
  expect layout.read_entries(file, List.filled_by(count, n => n)) == segment.entries
  expect layout.read_segment(file, 0, count) == segment
}

test "only the terms and entries that are asked for are returned" {
  Encoded { contents, layout, .. } = segment_of(1000).encode()
  file = file_of(contents)
  found = layout.read_postings(file, Set.of(["body:a700", "body:missing"]))
  expect found.positions.keys() == ["body:a700"]
  expect found.messages_with(["body:a700"]) == Set.of([700])
  expect layout.read_entries(file, [3, 700]).map(entry => entry.summary.subject) == ["s3", "s700"]
}

const large = segment_of(700)  // It has three pages of terms, and three of entries.
const large_encoded = large.encode()

type Number = Int where 0 <= it < 700

// The proofs in search.stet suppose this, as `Layout.reads_as`.
test "any terms and entries read back as they were saved" (
  words: List<Number>,
  messages: List<Number>,
) {
  file = file_of(large_encoded.contents)
  terms = Set.of(words.map(n => if n == 0 { "body:shared" } else { "body:a{n}" }))
  part = large_encoded.layout.read_postings(file, terms)
  expect part.message_starts == large.postings.message_starts and part.end == large.postings.end
  for term in terms {
    expect part.positions.get(term) == large.postings.positions.get(term)
  }

  expect large_encoded.layout.read_entries(file, messages) == messages.map(n => large.entries[n])
}

fn read_everything(layout: Layout, contents: [u8]) {
  file = file_of(contents)
  _ = layout.read_postings(file, Set.of(["body:shared"]))
  _ = layout.read_entries(file, [0])
}

test "a change to any byte is noticed, and so is a file that's cut short" {
  Encoded { contents, layout, .. } = segment_of(2).encode()
  read_everything(layout, contents)
  for at in 0..contents.size {
    var changed = copy contents
    changed[at] ^= 1
    expect read_everything(layout, changed) fails Damaged {}
    expect read_everything(layout, contents[..at]) fails Damaged {}
  }
}

test "a segment isn't added to unless its messages fill the range that the manifest gives it" {
  var segment = Segment.at(10)
  segment.add(mailbox.Message { offset: 10, end: 20, bytes: [], received_at: none })
  Encoded { contents, layout, .. } = segment.encode()
  expect layout.read_segment(file_of(contents), 10, 20) == segment

  (start, end) = each((9, 20), (11, 20), (10, 19), (10, 21))
  expect layout.read_segment(file_of(contents), start, end) fails Damaged {}
}
