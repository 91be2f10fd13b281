// Reads a mailbox's messages into new segments.
import cores
import io
import parallel
import ./mailbox { Message, Prefix }
import ./manifest { Manifest, SavedSegment }
import ./segment { Segment }
import ./store { Store }

// How much mail goes in one segment. Each core has that much in memory at a time.
pub const usual_segment_bytes = 32 << 20

// The last segment has just this many messages, and is read again when the mailbox grows. The last
// message may have been half delivered. If it was cut off in its separator line, that line may even
// turn out to be text of the message before it, as when "From " becomes "From now on".
const tail_messages = 2

// The mail for one segment, which is at `start..end` in the mailbox. `earlier` has any of it that
// was indexed before.
data Batch { earlier: Segment, messages: List<Message> = [], start: Size, end: Size }

fn Batch.at(offset: Size) -> Batch { Batch { earlier: Segment.new(), start: offset, end: offset } }

fn Batch.is_empty(self) -> Bool { @start == @end }

fn Batch.add(edit self, take message: Message) {
  @end = message.end
  @messages.push(message)
}

fn Batch.encode(self) -> segment.Encoded {
  var built = copy @earlier
  for message in @messages { built.add(message) }
  built.encode()
}

// Returns this batch, and leaves an empty one that follows it.
fn Batch.finish(edit self) -> Batch {
  end = @end
  replace(edit self, Batch.at(end))
}

// Indexes the whole mailbox, and saves that in place of any index that it had.
pub fn build(folder: Store, file: io.File, segment_bytes: Size) -> Manifest {
  claim every contents: List<u8> {
    if succeeds and io.holds(file.name, contents) { result.fingerprint.covers(contents) }
  }

  index_rest(folder, file, [], mailbox.Reader.new(file.size()), segment_bytes)
}

// Adds appended mail to the index `saved`. `prefix` is the mail of its settled segments.
pub fn extend(
  folder: Store,
  file: io.File,
  saved: Manifest,
  take prefix: Prefix,
  segment_bytes: Size,
) -> Manifest {
  proved require prefix.size < saved.fingerprint.size or saved.fingerprint.begins(prefix.bytes)
  claim every contents: List<u8> {
    if succeeds and io.holds(file.name, contents) and prefix.bytes.is_prefix_of(contents) {
      result.fingerprint.covers(contents)
    }
  }

  // Even if the file changes meanwhile, what's indexed begins with the mail that `saved` covered.
  claim before Store.save_manifest(_, index) {
    last Prefix.fingerprint(indexed) returned taken
      and taken == index.fingerprint
      and saved.fingerprint.begins(indexed.bytes)
  }

  reader = mailbox.Reader.resume(prefix, saved.fingerprint, file.size())
  index_rest(folder, file, saved.settled(), reader, segment_bytes)
}

// Indexes what `reader` reads, and saves that after `kept`, which are the segments before it.
fn index_rest(
  folder: Store,
  file: io.File,
  kept: [SavedSegment],
  take reader: mailbox.Reader,
  segment_bytes: Size,
) -> Manifest {
  claim every contents: List<u8> {
    if succeeds
        and io.holds(file.name, contents)
        and reader.source.end == contents.size
        and reader.source.prefix.bytes.is_prefix_of(contents) {
      result.fingerprint.covers(contents)
    }
  }

  var segments = copy kept, batch = Batch.at(reader.start)

  // Mail comes a little at a time, so add to a small segment, or there would be thousands of them.
  if kept.last() is some(last) and last.mail_bytes < segment_bytes / 8 {
    batch.earlier = last.layout.read_segment(folder.open_segment(last))
    batch.start -= last.mail_bytes
    _ = segments.pop()
  }

  var tail = List<Message>(), full = List<Batch>()
  while reader.next(file) is some(message) {
    invariant reader.source.continues(old reader.source, file)

    tail.push(message)
    if tail.size > tail_messages { batch.add(tail.remove(0)) }
    if batch.end - batch.start >= segment_bytes { full.push(batch.finish()) }
    if full.size >= cores.count() { segments.append(save_all(folder, replace(edit full, []))) }
  }

  if not batch.is_empty() { full.push(batch.finish()) }
  for message in take tail { batch.add(message) }
  if not batch.is_empty() { full.push(batch) }
  segments.append(save_all(folder, full))

  index = Manifest { fingerprint: reader.source.prefix.fingerprint(), segments }
  folder.save_manifest(index)
  index
}

fn save_all(folder: Store, batches: [Batch]) -> List<SavedSegment> {
  var saved = List<SavedSegment>()
  for i, encoded in parallel.map(batches, batch => batch.encode()) {
    saved.push(folder.save_segment(encoded, batches[i].end - batches[i].start))
  }

  saved
}
