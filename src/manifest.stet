// The manifest says which bytes of a mailbox an index covers, and which segments hold them.
import bytes { Bytes }
import unicode
import xxh
import ./mailbox { Fingerprint }
import ./segment

// Raise the number to have indexes rebuilt: whenever the saved bytes or the rules for words change,
// and after fixing a bug that could have saved a wrong index.
const format_line = "mailindex 10, Unicode {unicode.version}\n"

// A segment for the `mail_bytes` of the mailbox that follow those of the segments before it.
// `checksum` is of its whole file.
pub data SavedSegment { checksum: u64, mail_bytes: Size, layout: segment.Layout }

pub data Manifest { fingerprint: Fingerprint, segments: List<SavedSegment> }
Manifest is Bytes

// Where the mail of these segments ends, if they're a mailbox's first.
pub spec fn end_of(segments: [SavedSegment]) -> Int { segments.sum(saved => saved.mail_bytes) }

pub spec fn count_in(segments: [SavedSegment]) -> Int {
  segments.sum(saved => saved.layout.message_count)
}

// Extending finds where to go on from by this sum. It's 0 for a mailbox of blank lines.
pub spec fn Manifest.adds_up(self) -> Bool {
  end_of(@segments) == @fingerprint.size or end_of(@segments) == 0
}

pub fn Manifest.message_count(self) -> Int { @segments.sum(saved => saved.layout.message_count) }

// Returns the segments that appended mail can't affect, which is all but the last.
pub fn Manifest.settled(self) -> [SavedSegment] { @segments[..max(@segments.size - 1, 0)] }

pub fn Manifest.encode(self) -> List<u8> {
  body = bytes.encode(self)
  concat([heading_for(body), body])
}

// Returns none if the bytes are damaged, or come from another version of this program.
pub fn decode(saved: [u8]) -> Manifest? {
  claim if result is some(index) { index.adds_up() }

  heading = try saved.slice(0, heading_for([]).size)
  body = saved[heading.size..]
  if heading != heading_for(body) { return none }

  index = try bytes.try_decode<Manifest>(body)
  mail_bytes = index.segments.sum(each => each.mail_bytes)
  if mail_bytes != index.fingerprint.size and mail_bytes != 0 { return none }
  index
}

fn heading_for(body: [u8]) -> List<u8> { concat([format_line, xxh.xxh64(body).le_bytes()]) }
