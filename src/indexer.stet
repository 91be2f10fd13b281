// Reads a mailbox's messages into new segments.
import cores
import io
import parallel
import ./mailbox { Message, Prefix }
import ./manifest { Manifest, SavedSegment }
import ./segment { Segment }
import ./store { Store }

// How much mail goes in one segment. Each core has that much in memory at a time.
pub const usual_segment_bytes = 32 << 20

// The mail for one segment, which ends at the offset `end`.
data Batch { messages: List<Message> = [], start: Size, end: Size }

fn Batch.add(edit self, take message: Message) {
  @end = message.end
  @messages.push(message)
}

fn Batch.encode(self) -> segment.Encoded {
  var built = Segment.new()
  for message in @messages { built.add(message) }
  built.encode()
}

// Indexes the whole mailbox, and saves that in place of any index that it had.
pub fn build(folder: Store, file: io.File, segment_bytes: Size) -> Manifest {
  var reader = mailbox.Reader.new(Prefix.new(), file.size()), segments = List<SavedSegment>()
  var batch = Batch { start: 0, end: 0 }, full = List<Batch>()
  while reader.next(file) is some(message) {
    batch.add(message)
    if batch.end - batch.start >= segment_bytes { full.push(batch.finish()) }
    if full.size >= cores.count() { segments.append(save_all(folder, replace(edit full, []))) }
  }

  if not batch.messages.is_empty() { full.push(batch) }
  segments.append(save_all(folder, full))

  index = Manifest { fingerprint: reader.prefix.fingerprint(), segments }
  folder.save_manifest(index)
  index
}

// Returns this batch, and leaves an empty one that follows it.
fn Batch.finish(edit self) -> Batch {
  end = @end
  replace(edit self, Batch { start: end, end })
}

fn save_all(folder: Store, batches: [Batch]) -> List<SavedSegment> {
  var saved = List<SavedSegment>()
  for i, encoded in parallel.map(batches, batch => batch.encode()) {
    saved.push(folder.save_segment(encoded, batches[i].end - batches[i].start))
  }

  saved
}
