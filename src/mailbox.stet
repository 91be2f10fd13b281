// Reads a mailbox file: its messages with their offsets, and the fingerprint of its bytes.
import file_details
import io
import system
import xxh
import extra/mbox
import ./splitter { Splitter }

const chunk_bytes = 256 << 10

// Another program rewrote the file while this one was reading it.
pub data Rewritten {}

pub Rewritten is Shown {
  fn text(self) -> LogLine {
    "the mailbox was rewritten while it was being read, so try again"
  }
}

// Opens a mailbox, and fails unless it's a regular file that begins like one.
pub fn open(path: Path) -> io.File {
  file = io.open(path)
  kind = file.stat().kind
  if kind is not :file {
    fail file.error(if kind is :folder { :is_folder } else { :not_file })
  }

  var source = Reader.new(file.size()).source
  splitter.check_start(() => source.next_chunk(file))
  file
}

// Opens whichever file has the mailbox's name by now, since a rewrite may put a new one in its
// place.
pub fn reopen(path: Path) -> io.File {
  io.open(path) catch io.Error { reason: :missing, .. } { fail Rewritten {} }
}

// Differs once a file has been written to. A program can put `modified` back, but not `changed`.
pub data Stamp { size: Int, modified: system.FileTime, changed: system.FileTime }

// A disk may keep its times in steps of up to two seconds.
const longer_than_a_tick = 3s

// Returns none if the file was written to so lately that another write could leave the same stamp.
pub fn stamp_of(file: io.File) -> Stamp? {
  now = Clock.now()
  details = file_details.metadata_of(file)
  if details.changed.moment() > now - longer_than_a_tick { return none }
  Stamp { size: details.size, modified: details.modified, changed: details.changed }
}

// Stands for the first `size` bytes of a file.
pub data Fingerprint { size: Size, hash: u64 }

// Whether the first `size` bytes of `contents`, every one of them, have this hash.
pub spec fn Fingerprint.begins(self, contents: [u8]) -> Bool {
  @size <= contents.size and @hash == xxh.xxh64_spec(contents[..@size], 0)
}

pub spec fn Fingerprint.covers(self, contents: [u8]) -> Bool {
  @size == contents.size and @begins(contents)
}

// The start of a file, as far as it has been read.
pub type Prefix {
  pub readonly size: Size = 0,
  hash: xxh.Xxh64,
  pub readonly bytes: ProofOnly<List<u8>> = proof_only([]),
  new_hash: ProofOnly<xxh.Xxh64>,
}
  claim @size == @bytes.size
  claim @new_hash.is_new(0) and @hash.is_after_add(@new_hash, @bytes)

pub fn Prefix.new() -> Prefix {
  claim result.size == 0

  hash = xxh.Xxh64.new()
  Prefix { hash, new_hash: proof_only(hash) }
}

pub fn Prefix.fingerprint(self) -> Fingerprint {
  claim result.size == @size and result.hash == xxh.xxh64_spec(@bytes, 0)

  // Hashing in chunks gives the hash of all the bytes at once.
  proof xxh.adds_concatenate64(@new_hash, @hash, @bytes, [])
  proof xxh.new_matches_spec64(@new_hash, 0, @bytes)
  Fingerprint { size: @size, hash: @hash.digest() }
}

// Reads on to the offset `end`. If the file is shorter than that, it stops before the file's end.
pub fn Prefix.read_to(edit self, file: io.File, end: Size) {
  claim never uses files except [files.read]
  claim (old @bytes).is_prefix_of(@bytes) and @size <= max(old @size, end)
  claim every contents: List<u8> {
    if succeeds and io.holds(file.name, contents) and (old @bytes).is_prefix_of(contents) {
      @bytes.is_prefix_of(contents) and (@size >= end or end > contents.size)
    }
  }

  while @size < end {
    if @next_chunk(file, end) is none { return }
  }
}

// Returns none if the file ends too soon.
fn Prefix.next_chunk(edit self, file: io.File, end: Size) -> List<u8>? {
  proved require @size < end

  chunk = try file.read_exact(@size, min(chunk_bytes, end - @size))
  @add(chunk)
  chunk
}

fn Prefix.add(edit self, chunk: [u8]) {
  claim @bytes == old @bytes + chunk

  @hash.add(chunk)
  proof xxh.adds_join64(@new_hash, old @hash, @hash, @bytes, chunk)
  @size += chunk.size
  @bytes = proof_only(@bytes + chunk)
}

// `offset` is where the separator line begins, and `end` is where the next one does. `bytes` are
// the header and the body.
pub data Message { offset: Size, end: Size, bytes: List<u8>, received_at: Moment? }

// Whether a message at `offset..end` leaves no gap and no overlap after mail that ends at
// `previous_end`. Only a mailbox's first message may have something before it, which is blank
// lines.
pub spec fn can_follow(previous_end: Int, offset: Int, end: Int) -> Bool {
  (offset == previous_end or previous_end == 0) and offset < end
}

// Supplies a file's bytes up to `end`, and refuses them unless they begin as `known` says.
pub type Source {
  pub readonly prefix: Prefix,
  pub readonly known: Fingerprint,
  pub readonly end: Size,
  first_separator: Size? = none,
  is_indented: Bool = false,  // whether what comes before that ends in the middle of a line
}
  claim @prefix.size < @known.size or @known.begins(@prefix.bytes)

pub fn Source.is_used_up(self) -> Bool { @prefix.size >= max(@known.size, @end) }

// Whether this is `earlier` after more reading, which took in the file's next bytes and no others.
pub spec fn Source.continues(self, earlier: Source, file: io.File) -> Bool {
  @known == earlier.known and @end == earlier.end and every contents: List<u8> {
    if io.holds(file.name, contents) and earlier.prefix.bytes.is_prefix_of(contents) {
      @prefix.bytes.is_prefix_of(contents)
    }
  }
}

fn Source.next_chunk(edit self, file: io.File) -> List<u8>? {
  claim if succeeds { @continues(old self, file) }

  if @is_used_up() { return none }

  chunk_start = @prefix.size
  var longer = @prefix
  chunk = longer.next_chunk(file, if chunk_start < @known.size { @known.size } else { @end })
    else fail Rewritten {}
  if longer.size == @known.size and longer.fingerprint() != @known { fail Rewritten {} }
  @prefix = longer

  // The mbox reader skips white space before the first "From ", and doesn't say how much.
  if @first_separator is none {
    skipped = chunk[..chunk.find_or_end('F')]
    if skipped.last() is some(byte) { @is_indented = byte != '\n' }
    if skipped.size < chunk.size {
      if @is_indented { fail mbox.FormatError {} }
      @first_separator = chunk_start + skipped.size
    }
  }

  chunk
}

// Reads the messages in a range of a file. Each byte is read once, for both the messages and the
// fingerprint, so the two agree even if the file changes meanwhile.
pub type Reader {
  pub readonly source: Source,
  start: Size,
  pub readonly offset: Size,  // where the latest message ended, or `start` until there is one
  messages: Splitter,
}

pub fn Reader.new(end: Size) -> Reader {
  Reader.resume(Prefix.new(), Prefix.new().fingerprint(), end)
}

// Starts where `prefix` ends, which is the start of the file or of a separator line. The file was
// just found to have the fingerprint `known`, and what's read again of that has to be the same.
pub fn Reader.resume(take prefix: Prefix, known: Fingerprint, end: Size) -> Reader {
  proved require prefix.size < known.size or known.begins(prefix.bytes)

  start = prefix.size
  Reader { source: Source { prefix, known, end }, start, offset: start, messages: Splitter.new() }
}

pub fn Reader.next(edit self, file: io.File) -> Message? {
  claim never uses files except [files.read]
  claim if succeeds { @source.continues(old @source, file) }

  // Each message begins where the one before it ended.
  claim if succeeds and result is some(message) {
    can_follow(old @offset, message.offset, message.end) and @offset == message.end
  }

  // The last one ends where the file does. A file of blank lines has no last one.
  claim if succeeds and result is none {
    @source.is_used_up()
      and @offset == old @offset
      and (@offset == @source.prefix.size or @offset == 0)
  }

  found = @messages.next(() => @source.next_chunk(file)) catch mbox.FormatError(e) {
    // Reading only starts further in where there was a separator a moment ago.
    if @start > 0 { fail Rewritten {} }
    fail e
  }

  // The splitter claims nothing about its offsets, so these panics check what the claims rely on.
  var message = found else {
    if not @source.is_used_up() or (@offset > 0 and @offset != @source.prefix.size) {
      panic("the last message ends where the input does")
    }

    return none
  }

  first_separator = @source.first_separator else panic("a message has a separator line")
  offset = if @offset == 0 { first_separator } else { @offset }
  end = @start + @messages.offset
  if end <= offset { panic("a message ends after it begins") }
  @offset = end
  Message { offset, end, bytes: take message.bytes, received_at: message.received_at }
}

// Returns a message as it's stored, with its separator line, by reading straight from its offset.
pub fn read_stored(file: io.File, offset: Size, end: Size) -> List<u8> {
  claim never uses files except [files.read]
  claim if succeeds { result.starts_with("From ") }
  claim every contents: List<u8> {
    if succeeds and io.holds(file.name, contents) {
      offset <= end <= contents.size and result == contents[offset..end]
    }
  }

  stored = file.read_exact(offset, end - offset) else fail Rewritten {}
  if not stored.starts_with("From ") { fail Rewritten {} }
  stored
}

// Returns the header and body of what `read_stored` returned.
pub fn unpack(take stored: List<u8>) -> List<u8> {
  size = stored.size
  var messages = Splitter.new(), unread: List<u8>? = stored
  message = messages.next(() => unread.take()) else fail Rewritten {}
  if messages.offset != size { fail Rewritten {} }
  message.bytes
}
