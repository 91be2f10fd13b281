import system { FakeDisk }

with Fs, Disk, FileInfo, FileControl = FakeDisk.new()

fn file_of(contents: Str) -> io.File {
  Fs.files["box"] = copy contents.bytes
  io.open("box")
}

fn fingerprint_of_all(file: io.File) -> Fingerprint {
  Fingerprint { size: file.size(), hash: xxh.xxh64(file.read_all()) }
}

fn messages_from(file: io.File, start: Size) -> List<Message> {
  var prefix = Prefix.new(), messages = List<Message>()
  prefix.read_to(file, start)
  var reader = Reader.resume(prefix, fingerprint_of_all(file), file.size())
  while reader.next(file) is some(message) { messages.push(message) }
  expect reader.source.prefix.fingerprint() == fingerprint_of_all(file)
  messages
}

// A `doubtful` line has a separator's form, but no time with seconds.
type Kind = timed | doubtful | header | other

table Line    | text: Str                                    | kind: Kind {
  separator   | "From ann@a.org Tue Mar  5 10:00:00 2024\n"  | :timed
  windows     | "From ann@a.org Tue Mar  5 10:00:00 2024\r\n" | :timed
  thunderbird | "From - Tue Mar 05 10:00:00 2024\n"          | :timed
  early       | "From - 9:00:00\n"                           | :timed
  hours       | "From 9:00 to 17:00 in 2024\n"               | :doubtful
  almost      | "From - :00:00 9:0:00 9:00:0 9:00.00\n"      | :doubtful
  team        | "From - the team\r\n"                        | :doubtful
  address     | "From bob@b.org\n"                           | :doubtful
  bare        | "From \n"                                    | :doubtful
  header      | "From: Zoë <zoe@a.org>\n"                    | :header
  length      | "Content-Length: 41\n"                       | :header
  clock       | "9:00:00\n"                                  | :header
  quoted      | ">From ann@a.org Tue Mar  5 10:00:00 2024\n" | :other
  prose       | "From here on, it's downhill.\n"             | :other
  timed_prose | "From 9:00:00 on\n"                          | :other
  root        | "From root\n"                                | :other
  two_words   | "came this: a fox\n"                         | :other
  underscore  | "X_Y: z\n"                                   | :other
  accent      | "Zoë: hi\n"                                  | :other
  no_name     | ": hi\n"                                     | :other
  blank       | "\n"                                         | :other
  blank_crlf  | "\r\n"                                       | :other
}

// Returns the messages in these lines, which begin at the offset `start`.
fn messages_in(lines: [Line], start: Size) -> List<(Size, Size, Text)> {
  var messages = List<(Size, List<Line>)>(), offset = start
  for i, line in lines {
    is_before_header = lines.get(i + 1)?.kind == :header
    if i == 0 or line.kind is :timed or (line.kind is :doubtful and is_before_header) {
      messages.push((offset, []))
    }

    messages[messages.size - 1].1.push(line)
    offset += line.text.size
  }

  messages.map(((at, stored)) => {
    // The empty line at a message's end belongs to the mailbox's format, as the quoting does.
    end = if stored.last() is some(:blank | :blank_crlf) { stored.size - 1 } else { stored.size }
    text = stored[1..end].map(line => line.text.trim_prefix(">")).join("")
    (at, at + stored.sum(line => line.text.size), text)
  })
}

fn expect_messages_of(lines: [Line], blank_lines: Size) {
  file = file_of("\n".repeat(blank_lines) + lines.map(line => line.text).join(""))
  messages = messages_from(file, 0)
  expect messages.map(message => (message.offset, message.end, "{message.bytes.utf8_lossy()}"))
    == messages_in(lines, blank_lines)
  for number, message in messages {
    expect messages_from(file, message.offset) == messages[number..]
    expect unpack(read_stored(file, message.offset, message.end)) == message.bytes
  }
}

test "each offset is where a separator line begins, and every other line is in its message" (
  blank_lines: u8,
  lines: List<Line>,
) {
  expect_messages_of([each(Line.separator, :address)] + lines, blank_lines)
}

test "whether a line is a separator depends on it and the next, and not on the one before" {
  before = each(Line.blank, :blank_crlf, :header, :team)
  for line in Line.all {
    for next in Line.all { expect_messages_of([:address, before, line, next], 0) }
  }
}

test "offsets are exact where a separator straddles two chunks" {
  separator = Line.separator.text
  second = chunk_bytes - each(0, 1, 2, 5, 39, 40)
  padding = "\n".repeat(second - separator.size)
  expect messages_from(file_of(separator + padding + separator), 0).map(message => message.offset)
    == [0, second]
  expect messages_from(file_of("\n".repeat(second) + separator), 0).map(message => message.offset)
    == [second]
}

test "a line is settled by the next one, wherever in them a chunk ends" {
  lines: List<Line> = [:blank_crlf, :address, each(Line.length, :two_words)]
  in_first_chunk = each(0..=lines.sum(line => line.text.size))
  expect_messages_of(
    [Line.separator] + lines,
    chunk_bytes - Line.separator.text.size - in_first_chunk,
  )
}

test "a fingerprint is the hash of just the bytes before its end, however many chunks they fill" {
  contents = "0123456".repeat(chunk_bytes / 3)
  end = each(0, 1, chunk_bytes - 1, chunk_bytes, chunk_bytes + 1, contents.size)
  file = file_of(contents)
  var prefix = Prefix.new()
  prefix.read_to(file, end / 3)
  prefix.read_to(file, end)
  expect prefix.fingerprint() == Fingerprint { size: end, hash: xxh.xxh64(contents[..end]) }
}

test "an empty file has no messages, and other text is refused" {
  expect messages_from(file_of(each("", "\n\n")), 0).is_empty()
  expect messages_from(file_of("Dear Fred,\n" + Line.separator.text), 0) fails mbox.FormatError {}
}

test "an indented first line isn't a separator, since its offset wouldn't begin a line" {
  before = "\n".repeat(each(0, 1, chunk_bytes - 1)) + each(" ", "\t", "\r")
  expect messages_from(file_of(before + Line.separator.text), 0) fails mbox.FormatError {}
  expect messages_from(file_of(before + "\n" + Line.separator.text), 0).map(found => found.offset)
    == [before.size + 1]
}

test "a file that shrinks or shifts under the reader is noticed" {
  file = file_of(Line.separator.text)
  var reader = Reader.new(100)
  expect reader.next(file) fails Rewritten {}
  expect messages_from(file, 3) fails Rewritten {}
}

test "what's read again has to be what was checked" {
  checked = Line.separator.text + "\n".repeat(each(1, chunk_bytes))
  known = fingerprint_of_all(file_of(checked))
  shorter = checked[..checked.size - 1]
  file = file_of(each(shorter + "", shorter + "#", shorter + "#" + Line.separator.text))
  var reader = Reader.resume(Prefix.new(), known, file.size())
  expect reader.next(file) fails Rewritten {}
}

test "a stored message is read back as it was indexed, whatever its Content-Length" {
  stored = Line.separator.text + "Content-Length: {each(0..12)}\n\n>From abc\n"
  file = file_of(stored.repeat(2))
  [_, second] = messages_from(file, 0) else panic("there are two messages")
  expect read_stored(file, second.offset, second.end) == stored.bytes
  expect unpack(stored.bytes) == second.bytes
}

test "bytes that are no longer one whole message are refused" {
  stored = Line.separator.text + "\nhello\n"
  expect read_stored(file_of("\n" + stored), 0, stored.size) fails Rewritten {}
  expect read_stored(file_of(stored), 0, stored.size + 1) fails Rewritten {}
  expect unpack(stored.repeat(each(0, 2)).bytes) fails Rewritten {}
}
