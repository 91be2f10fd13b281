// Copies the messages that a search listed into an mbox of their own.
import cli
import io
import ./draft { Draft }
import ./index
import ./listing { Origin, Row }
import ./mailbox { Rewritten }

const usual_piece_bytes = 256 << 10

// The mailbox of this name was rewritten after it was searched.
pub data Outdated { mailbox: Text }

// A message is at `offset..end` in the mailbox that was searched at `place`.
data Span { place: Size, offset: Size, end: Size }

spec fn Span.is_for(self, row: Row) -> Bool {
  @place == row.origin.place and @offset == row.hit.entry.offset and @end == row.hit.entry.end
}

// Where to find the messages that have been listed so far, which are to be saved in `target`.
pub type Selection {
  pub readonly target: cli.File,
  messages: List<Span>,
  origins: Map<Size, Origin>,
}
  claim every message in @messages { @origins.has(message.place) }
  claim every place, origin in @origins { origin.place == place }

pub fn Selection.new(target: cli.File) -> Selection {
  Selection { target, messages: [], origins: Map() }
}

pub fn Selection.add(edit self, rows: [Row]) {
  claim @messages.size == old @messages.size + rows.size and (old @messages).is_prefix_of(@messages)
  claim every i, row in rows { @messages[old @messages.size + i].is_for(row) }

  for row in rows {
    place = row.origin.place
    if not @origins.has(place) { @origins[place] = row.origin }
    @messages.push(Span { place, offset: row.hit.entry.offset, end: row.hit.entry.end })
  }
}

// Saves all the messages, or else fails and leaves the file as it was.
pub fn Selection.save(self, may_replace: Bool) -> draft.Saved {
  draft.save(@target.path(), may_replace, (edit out) => {
    // The file is only put in place if every mailbox passed its check, after all the copying.
    claim before check(_) { Selection.copy_all returned _ }
    claim if succeeds {
      Selection.copy_all returned _ and every place, _ in @origins {
        any check(origin) returned _ { origin.place == place }
      }
    }

    @copy_all(edit out)

    // The offsets were only right if each mailbox is still as it was searched.
    for _, origin in @origins { check(origin) }
  })
}

// What's saved of these messages, if the mailbox at each place holds `mail[place]`.
spec fn mbox_of(messages: [Span], mail: [List<u8>]) -> [u8] {
  messages.flat_map(
    message => saved_form(mail.get(message.place) else [], message.offset, message.end)
  )
}

spec fn holds(origin: Origin, mail: [List<u8>]) -> Bool {
  origin.place < mail.size and io.holds(origin.file.path().display(), mail[origin.place])
}

fn Selection.copy_all(self, edit out: Draft) {
  claim never uses files except [files.read, Draft.add]
  claim every mail: List<List<u8>> {
    if succeeds and (every _, origin in @origins { holds(origin, mail) }) {
      out.bytes == old out.bytes + mbox_of(@messages, mail)
    }
  }

  // Only one mailbox is open at a time, as there may be thousands.
  runs = @messages.chunks_by(message => message.place)
  prove runs.flat_map(run => run) == @messages
  for done, run in runs {
    invariant every mail: List<List<u8>> {
      if every _, origin in @origins { holds(origin, mail) } {
        out.bytes == old out.bytes + mbox_of(runs[..done].flat_map(each => each), mail)
      }
    }

    copy_messages(@origins[run[0].place], run, edit out)
  }
}

fn check(origin: Origin) {
  index.check_unchanged(origin.file.path(), origin.indexed, origin.stamp) catch Rewritten {} {
    fail Outdated { mailbox: origin.name }
  }
}

fn copy_messages(origin: Origin, messages: [Span], edit out: Draft) {
  proved require every message in messages { message.place == origin.place }
  claim every mail: List<List<u8>> {
    if succeeds and holds(origin, mail) { out.bytes == old out.bytes + mbox_of(messages, mail) }
  }

  {
    file = mailbox.reopen(origin.file.path())
    for message in messages { copy_message(file, message.offset, message.end, edit out) }
  } catch Rewritten {} {
    fail Outdated { mailbox: origin.name }
  }
}

// Whether the last line is complete, and has nothing on it but perhaps a carriage return.
spec fn ends_in_empty_line(text: [u8]) -> Bool {
  text.ends_with("\n\n") or text.ends_with("\n\r\n")
}

// The bytes at `offset..end`, and the fewest line feeds that end them with an empty line.
spec fn saved_form(contents: [u8], offset: Int, end: Int) -> [u8] {
  claim ends_in_empty_line(result)

  message = contents.slice(offset, end) else []
  if ends_in_empty_line(message) { return message }
  if ends_in_empty_line(message + ['\n']) { message + ['\n'] } else { message + ['\n', '\n'] }
}

// Returns the line feeds that a message with this ending needs, to end in an empty line.
fn padding(ending: [u8]) -> Str {
  if ending.ends_with("\n\n") or ending.ends_with("\n\r\n") { return "" }
  if ending.ends_with("\n") or ending.ends_with("\n\r") { "\n" } else { "\n\n" }
}

// Copies the message at `offset..end` in pieces, since one message can be very large.
fn copy_message(
  file: io.File,
  offset: Size,
  end: Size,
  edit out: Draft,
  piece_bytes: Size = usual_piece_bytes,
) {
  // The last piece is never a short one, so it has all the bytes that the padding depends on.
  require piece_bytes >= 3
  claim every contents: List<u8> {
    if succeeds and io.holds(file.name, contents) {
      (offset == end or offset < end <= contents.size)
        and out.bytes == old out.bytes + saved_form(contents, offset, end)
    }
  }

  var at = offset
  while end - at >= 2 * piece_bytes {
    invariant at == offset or (offset <= at and at + piece_bytes <= end)
    invariant every contents: List<u8> {
      if io.holds(file.name, contents) {
        out.bytes == old out.bytes + (contents.slice(offset, at) else [])
          and (at == offset or at <= contents.size)
      }
    }

    out.add(file.read_exact(at, piece_bytes) else fail Rewritten {})
    at += piece_bytes
  }

  last = file.read_exact(at, end - at) else fail Rewritten {}
  out.add(last)
  out.add(padding(last))
}
