// Copies the messages that a search listed into an mbox of their own.
import file_changes { Writer }
import io
import ./mailbox { Rewritten }

const usual_piece_bytes = 256 << 10

// Returns the line feeds that a message with this ending needs, to end in an empty line.
fn padding(ending: [u8]) -> Str {
  if ending.ends_with("\n\n") or ending.ends_with("\n\r\n") { return "" }
  if ending.ends_with("\n") or ending.ends_with("\n\r") { "\n" } else { "\n\n" }
}

// Copies the message at `offset..end` in pieces, since one message can be very large.
fn copy_message(
  file: io.File,
  offset: Size,
  end: Size,
  edit out: Writer,
  piece_bytes: Size = usual_piece_bytes,
) {
  // The last piece is never a short one, so it has all the bytes that the padding depends on.
  require piece_bytes >= 3

  var at = offset
  while end - at >= 2 * piece_bytes {
    out.add(file.read_exact(at, piece_bytes) else fail Rewritten {})
    at += piece_bytes
  }

  last = file.read_exact(at, end - at) else fail Rewritten {}
  out.add(last)
  out.add(padding(last))
}
