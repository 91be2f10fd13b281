// The manifest says which bytes of a mailbox an index covers, and which segments hold them.
import bytes { Bytes }
import unicode
import xxh
import ./mailbox { Fingerprint }
import ./segment

// Raise the number whenever the saved bytes or the rules for words change, to have indexes rebuilt.
const format_line = "mailindex 1, Unicode {unicode.version}\n"

// A segment for the `mail_bytes` of the mailbox that follow those of the segments before it.
// `checksum` is of its whole file.
pub data SavedSegment { checksum: u64, mail_bytes: Size, layout: segment.Layout }

pub data Manifest { fingerprint: Fingerprint, segments: List<SavedSegment> }
Manifest is Bytes

pub fn Manifest.message_count(self) -> Int { @segments.sum(saved => saved.layout.message_count) }

// Returns the segments that appended mail can't affect, which is all but the last.
pub fn Manifest.settled(self) -> [SavedSegment] { @segments[..max(@segments.size - 1, 0)] }

pub fn Manifest.encode(self) -> List<u8> {
  body = bytes.encode(self)
  concat([heading_for(body), body])
}

// Returns none if the bytes are damaged, or come from another version of this program.
pub fn decode(saved: [u8]) -> Manifest? {
  heading = try saved.slice(0, heading_for([]).size)
  body = saved[heading.size..]
  if heading != heading_for(body) { return none }
  bytes.try_decode<Manifest>(body)
}

fn heading_for(body: [u8]) -> List<u8> { concat([format_line, xxh.xxh64(body).le_bytes()]) }

test "a manifest reads back, unless a byte is changed or missing" {
  layout = segment.Segment.new().encode().layout
  manifest = Manifest {
    fingerprint: Fingerprint { size: 90, hash: 7 },
    segments: [SavedSegment { checksum: 1, mail_bytes: 90, layout }],
  }

  saved = manifest.encode()
  expect decode(saved) == manifest
  for at in 0..saved.size {
    var changed = copy saved
    changed[at] ^= 1
    expect decode(changed) is none
    expect decode(saved[..at]) is none
  }
}
