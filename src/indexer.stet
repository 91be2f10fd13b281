// Reads a mailbox's messages into new segments.
import cores
import io
import parallel
import ./batches { Batch, Batcher, count_of, end_of_batches, line_up }
import ./mailbox { Prefix }
import ./manifest { count_in, end_of, Manifest, SavedSegment }
import ./segment { Segment }
import ./store { Store }

// How much mail goes in one segment. Each core has that much in memory at a time.
pub const usual_segment_bytes = 32 << 20

// Indexes the whole mailbox, and saves that in place of any index that it had.
pub fn build(folder: Store, file: io.File, segment_bytes: Size) -> Manifest {
  claim every contents: List<u8> {
    if succeeds and io.holds(file.name, contents) { result.fingerprint.covers(contents) }
  }

  index_rest(folder, file, [], mailbox.Reader.new(file.size()), segment_bytes)
}

// Adds appended mail to the index `saved`. `prefix` is the mail of its settled segments.
pub fn extend(
  folder: Store,
  file: io.File,
  saved: Manifest,
  take prefix: Prefix,
  segment_bytes: Size,
) -> Manifest {
  proved require prefix.size == end_of(saved.settled())
  proved require prefix.size < saved.fingerprint.size or saved.fingerprint.begins(prefix.bytes)
  claim every contents: List<u8> {
    if succeeds and io.holds(file.name, contents) and prefix.bytes.is_prefix_of(contents) {
      result.fingerprint.covers(contents)
    }
  }

  claim before index_rest(reader: rest) { rest.source.known == saved.fingerprint }

  reader = mailbox.Reader.resume(prefix, saved.fingerprint, file.size())
  index_rest(folder, file, saved.settled(), reader, segment_bytes)
}

// Indexes what `reader` reads, and saves that after `kept`, which are the segments before it.
fn index_rest(
  folder: Store,
  file: io.File,
  kept: [SavedSegment],
  take reader: mailbox.Reader,
  segment_bytes: Size,
) -> Manifest {
  proved require reader.offset == end_of(kept)
  claim every contents: List<u8> {
    if succeeds
        and io.holds(file.name, contents)
        and reader.source.end == contents.size
        and reader.source.prefix.bytes.is_prefix_of(contents) {
      result.fingerprint.covers(contents)
    }
  }

  // Every message that's read is saved, and none twice. The last call of `next` finds none.
  claim if succeeds {
    count_in(result.segments) == count_in(kept) + mailbox.Reader.next.calls.size - 1
  }

  // Even if the file changes meanwhile, what's indexed begins as the reader was told that it would.
  claim before Store.save_manifest(_, index) {
    last Prefix.fingerprint(indexed) returned taken
      and taken == index.fingerprint
      and (old reader).source.known.begins(indexed.bytes)
  }

  var segments = copy kept
  var batcher = Batcher.after(reopen_last(folder, edit segments, reader.offset, segment_bytes))
  while reader.next(file) is some(message) {
    invariant reader.source.continues(old reader.source, file)
    invariant batcher.start == end_of(segments) and batcher.end == reader.offset
    invariant count_in(segments) + batcher.count()
      == count_in(kept) + mailbox.Reader.next.calls.size

    batcher.add(message, segment_bytes)
    if batcher.full.size >= cores.count() { save_all(folder, batcher.take_full(), edit segments) }
  }

  save_all(folder, batcher.finish(), edit segments)
  index = Manifest { fingerprint: reader.source.prefix.fingerprint(), segments }
  folder.save_manifest(index)
  index
}

// Returns the segment that the mail after `end` should be added to. Mail comes a little at a time,
// so if the last one is small, it's taken off the list for that, or there would be thousands of
// them.
fn reopen_last(
  folder: Store,
  edit segments: List<SavedSegment>,
  end: Size,
  segment_bytes: Size,
) -> Segment {
  proved require end == end_of(segments)
  claim if succeeds {
    result.start == end_of(segments)
      and result.end == end
      and count_in(segments) + result.entries.size == count_in(old segments)
  }

  last = segments.last() else return Segment.at(end)
  if last.mail_bytes >= segment_bytes / 8 { return Segment.at(end) }

  reopened = last.layout.read_segment(folder.open_segment(last), end - last.mail_bytes, end)
  _ = segments.pop()
  reopened
}

fn save_all(folder: Store, full: [Batch], edit segments: List<SavedSegment>) {
  proved require line_up(full, end_of(segments), end_of_batches(full.size, full, end_of(segments)))
  claim if succeeds {
    end_of(segments) == end_of_batches(full.size, full, end_of(old segments))
      and count_in(segments) == count_in(old segments) + count_of(full)
  }

  for i, encoded in parallel.map(full, batch => batch.encode()) {
    invariant end_of(segments) == end_of_batches(i, full, end_of(old segments))

    folder.save_segment(encoded, edit segments)
  }
}
