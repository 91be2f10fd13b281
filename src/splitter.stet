// Splits a mailbox's bytes into messages. extra/mbox ends a message at any line that has a
// separator's form, as some sentences do, so this joins the pieces that it cuts at those.
import system
import extra/mbox

const header_name_bytes = ascii_set_where(c => c.is_letter() or c.is_digit() or c == '-')

// Whether a line that has a separator's form is one. A mailbox's first always is.
fn is_separator(line: [u8], after: [u8]) -> Bool {
  has_time_with_seconds(line) or begins_like_header(after)
}

pub fn has_time_with_seconds(line: [u8]) -> Bool {
  for at in 0..line.size {
    // An hour of two digits ends with one.
    if line[at..] is ['0'..='9', ':', '0'..='9', '0'..='9', ':', '0'..='9', '0'..='9', ..] {
      return true
    }
  }

  false
}

fn begins_like_header(text: [u8]) -> Bool {
  name_size = text.skip(0, header_name_bytes)
  name_size > 0 and text.get(name_size) == ':'
}

// This includes the line's ending, if it has one.
fn first_line(text: [u8]) -> [u8] { text.first_items(text.find_or_end('\n') + 1) }

// Returns the empty line at the end of these whole lines, or nothing if the last isn't empty.
fn last_line_if_empty(lines: [u8]) -> Str {
  if lines.ends_with("\n\n") { "\n" } else if lines.ends_with("\n\r\n") { "\r\n" } else { "" }
}

fn new_mbox_reader() -> mbox.Reader {
  var pieces = mbox.Reader.new()
  pieces.max_message_bytes = system.no_limit

  // With Content-Length, mail that's appended could move the end of a message far before it, and a
  // sender could make the next message part of theirs.
  pieces.trusts_content_length = false
  pieces
}

// Fails unless the input, which `source` supplies in chunks, begins as a mailbox does.
pub fn check_start<E>(source: fn() -> List<u8>? fails E | mbox.FormatError) {
  var pieces = new_mbox_reader()
  _ = pieces.next(source)
}

pub type Splitter {
  pub readonly offset: Size = 0,  // where the latest message ended
  pieces: mbox.Reader,
  ahead: mbox.Message? = none,  // the piece at `offset`, which was read to see that a message ended
  input: List<u8> = [],         // what has been read, from the offset `input_start` on
  input_start: Size = 0,
}

pub fn Splitter.new() -> Splitter { Splitter { pieces: new_mbox_reader() } }

// Returns the next message, or none at the end of the input.
pub fn Splitter.next<E>(
  edit self,
  source: fn() -> List<u8>? fails E | mbox.FormatError,
) -> mbox.Message? {
  var message = try (@ahead.take() else @next_piece(source))
  loop {
    @offset = @pieces.offset()
    piece = @next_piece(source) else break
    at = @offset - @input_start
    stored = @input[at..@pieces.offset() - @input_start]
    line = first_line(stored)
    if is_separator(line, stored[line.size..]) {
      @ahead = piece
      break
    }

    // The mbox reader left out this line, and an empty one before it.
    message.bytes.extend(last_line_if_empty(@input[..at]))
    message.bytes.extend(line)
    message.bytes.extend(piece.bytes)
  }

  @forget_old_input()
  message
}

fn Splitter.next_piece<E>(edit self, source: fn() -> List<u8>? fails E) -> mbox.Message? {
  @pieces.next(() => {
    chunk = try source()
    @input.extend(chunk)
    chunk
  })
}

// This waits until half can go, so that short messages don't each move a whole chunk.
fn Splitter.forget_old_input(edit self) {
  old_bytes = @offset - @input_start
  if old_bytes < @input.size / 2 { return }
  @input = copy @input[old_bytes..]
  @input_start = @offset
}
