import system { FakeDisk }

with Fs, Disk, FileInfo, FileControl = FakeDisk.new()

fn file_of(contents: Str) -> io.File {
  Fs.files["box"] = copy contents.bytes
  io.open("box")
}

fn fingerprint_of_all(file: io.File) -> Fingerprint {
  Fingerprint { size: file.size(), hash: xxh.xxh64(file.read_all()) }
}

fn messages_from(file: io.File, start: Size) -> List<Message> {
  var prefix = Prefix.new(), messages = List<Message>()
  prefix.read_to(file, start)
  var reader = Reader.resume(prefix, fingerprint_of_all(file), file.size())
  while reader.next(file) is some(message) { messages.push(message) }
  expect reader.source.prefix.fingerprint() == fingerprint_of_all(file)
  messages
}

table Line    | text: Str                                    | is_separator: Bool {
  separator   | "From ann@a.org Tue Mar  5 10:00:00 2024\n"  | true
  windows     | "From ann@a.org Tue Mar  5 10:00:00 2024\r\n" | true
  thunderbird | "From - Tue Mar 05 10:00:00 2024\n"          | true
  quoted      | ">From ann@a.org Tue Mar  5 10:00:00 2024\n" | false
  prose       | "From here on, it's downhill.\n"             | false
  header      | "From: Zoë <zoe@a.org>\n"                    | false
  length      | "Content-Length: 41\n"                       | false
  blank       | "\n"                                         | false
  blank_crlf  | "\r\n"                                       | false
}

test "each offset is where a separator line begins" (blank_lines: u8, lines: List<Line>) {
  var contents = "\n".repeat(blank_lines), offsets = List<Size>()
  for line in [Line.separator] + lines {
    if line.is_separator { offsets.push(contents.size) }
    contents.add(line.text)
  }

  file = file_of(contents)
  messages = messages_from(file, 0)
  expect messages.map(message => message.offset) == offsets
  expect messages.map(message => message.end) == offsets[1..] + [contents.size]
  for number, offset in offsets { expect messages_from(file, offset) == messages[number..] }
}

test "offsets are exact where a separator straddles two chunks" {
  separator = Line.separator.text
  second = chunk_bytes - each(0, 1, 2, 5, 39, 40)
  padding = "\n".repeat(second - separator.size)
  expect messages_from(file_of(separator + padding + separator), 0).map(message => message.offset)
    == [0, second]
  expect messages_from(file_of("\n".repeat(second) + separator), 0).map(message => message.offset)
    == [second]
}

test "a fingerprint is the hash of just the bytes before its end, however many chunks they fill" {
  contents = "0123456".repeat(chunk_bytes / 3)
  end = each(0, 1, chunk_bytes - 1, chunk_bytes, chunk_bytes + 1, contents.size)
  file = file_of(contents)
  var prefix = Prefix.new()
  prefix.read_to(file, end / 3)
  prefix.read_to(file, end)
  expect prefix.fingerprint() == Fingerprint { size: end, hash: xxh.xxh64(contents[..end]) }
}

test "an empty file has no messages, and other text is refused" {
  expect messages_from(file_of(each("", "\n\n")), 0).is_empty()
  expect messages_from(file_of("Dear Fred,\n" + Line.separator.text), 0) fails mbox.FormatError {}
}

test "an indented first line isn't a separator, since its offset wouldn't begin a line" {
  before = "\n".repeat(each(0, 1, chunk_bytes - 1)) + each(" ", "\t", "\r")
  expect messages_from(file_of(before + Line.separator.text), 0) fails mbox.FormatError {}
  expect messages_from(file_of(before + "\n" + Line.separator.text), 0).map(found => found.offset)
    == [before.size + 1]
}

test "a file that shrinks or shifts under the reader is noticed" {
  file = file_of(Line.separator.text)
  var reader = Reader.new(100)
  expect reader.next(file) fails Rewritten {}
  expect messages_from(file, 3) fails Rewritten {}
}

test "what's read again has to be what was checked" {
  checked = Line.separator.text + "\n".repeat(each(1, chunk_bytes))
  known = fingerprint_of_all(file_of(checked))
  shorter = checked[..checked.size - 1]
  file = file_of(each(shorter + "", shorter + "#", shorter + "#" + Line.separator.text))
  var reader = Reader.resume(Prefix.new(), known, file.size())
  expect reader.next(file) fails Rewritten {}
}

test "a stored message is read back as it was indexed, whatever its Content-Length" {
  stored = Line.separator.text + "Content-Length: {each(0..12)}\n\n>From abc\n"
  file = file_of(stored.repeat(2))
  [_, second] = messages_from(file, 0) else panic("there are two messages")
  expect read_stored(file, second.offset, second.end) == stored.bytes
  expect unpack(stored.bytes) == second.bytes
}

test "bytes that are no longer one whole message are refused" {
  stored = Line.separator.text + "\nhello\n"
  expect read_stored(file_of("\n" + stored), 0, stored.size) fails Rewritten {}
  expect read_stored(file_of(stored), 0, stored.size + 1) fails Rewritten {}
  expect unpack(stored.repeat(each(0, 2)).bytes) fails Rewritten {}
}
