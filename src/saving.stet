// Copies the messages that a search listed into an mbox of their own.
import cli
import io
import ./index
import ./listing { Origin, Row }
import ./mailbox { Rewritten }
import ./store { Draft }

const usual_piece_bytes = 256 << 10

// The mailbox of this name was rewritten after it was searched.
pub data Outdated { mailbox: Text }

// A message is at `offset..end` in the mailbox that was searched at `place`.
data Span { place: Size, offset: Size, end: Size }

// Where to find the messages that have been listed so far, which are to be saved in `target`.
pub type Selection {
  pub readonly target: cli.File,
  messages: List<Span>,
  origins: Map<Size, Origin>,
}

pub fn Selection.new(target: cli.File) -> Selection {
  Selection { target, messages: [], origins: Map() }
}

pub fn Selection.add(edit self, rows: [Row]) {
  for row in rows {
    place = row.origin.place
    if not @origins.has(place) { @origins[place] = row.origin }
    @messages.push(Span { place, offset: row.hit.entry.offset, end: row.hit.entry.end })
  }
}

// Saves all the messages, or else fails and leaves the file as it was.
pub fn Selection.save(self) {
  store.save_mail(@target.path(), (edit out) => {
    // Only one mailbox is open at a time, as there may be thousands.
    for run in @messages.chunks_by(message => message.place) {
      copy_messages(@origins[run[0].place], run, edit out)
    }

    // The offsets were only right if each mailbox is still as it was searched.
    for _, origin in @origins { check(origin) }
  })
}

fn check(origin: Origin) {
  index.check_unchanged(origin.file.path(), origin.indexed, origin.stamp) catch Rewritten {} {
    fail Outdated { mailbox: origin.name }
  }
}

fn copy_messages(origin: Origin, messages: [Span], edit out: Draft) {
  {
    file = mailbox.reopen(origin.file.path())
    for message in messages { copy_message(file, message.offset, message.end, edit out) }
  } catch Rewritten {} {
    fail Outdated { mailbox: origin.name }
  }
}

// Returns the line feeds that a message with this ending needs, to end in an empty line.
fn padding(ending: [u8]) -> Str {
  if ending.ends_with("\n\n") or ending.ends_with("\n\r\n") { return "" }
  if ending.ends_with("\n") or ending.ends_with("\n\r") { "\n" } else { "\n\n" }
}

// Copies the message at `offset..end` in pieces, since one message can be very large.
fn copy_message(
  file: io.File,
  offset: Size,
  end: Size,
  edit out: Draft,
  piece_bytes: Size = usual_piece_bytes,
) {
  // The last piece is never a short one, so it has all the bytes that the padding depends on.
  require piece_bytes >= 3

  var at = offset
  while end - at >= 2 * piece_bytes {
    out.add(file.read_exact(at, piece_bytes) else fail Rewritten {})
    at += piece_bytes
  }

  last = file.read_exact(at, end - at) else fail Rewritten {}
  out.add(last)
  out.add(padding(last))
}
