// Decodes headers and text parts. Where the library has to guess a charset, one bad byte makes it
// take UTF-8 for Windows-1252, so this makes that guess by counting.
import extra/mime

const ascii = ascii_set_where(c => c < 0x80)

// Whether these bytes aren't valid UTF-8, but have at least as many whole characters beyond ASCII
// as bytes that belong to no character.
fn is_damaged_utf8(bytes: [u8]) -> Bool {
  if bytes.utf8() is not none { return false }

  var whole = 0, bad = 0, at = bytes.skip(0, ascii)
  while at < bytes.size {
    if bytes.decode_char(at) is some((_, size)) {
      whole += 1
      at = bytes.skip(at + size, ascii)
    } else {
      bad += 1
      at = bytes.skip(at + 1, ascii)
    }
  }

  whole >= bad
}

pub fn body_text(part: mime.Part) -> Text {
  text = part.text_lossy()
  if text.bytes.is_ascii() { return text }
  bytes = part.decoded_body_lossy()
  if not is_damaged_utf8(bytes) { return text }

  // A charset can be named in several places, such as a page's <meta>. So to find out whether this
  // part names another, see how the library would read it if it were valid.
  valid = bytes.utf8_lossy()
  headers =
    mime.Headers.parse(concat(["Content-Type: ", part.headers.get("Content-Type") else [], "\n"]))
  if mime.Part { ..part, headers, body: valid.bytes }.text_lossy() != valid { return text }
  mime.decode_web_page_lossy(bytes, "text/plain; charset=utf-8")
}

// What a charset's label says. `unnamed` is for a missing label, and for those that say no more
// about bytes beyond ASCII than that does.
pub type Label = unnamed | utf8 | other

fn Label.of(name: [u8]) -> Label {
  match name.lower_ascii().filter(c => c.is_letter() or c.is_digit()).utf8_lossy() {
    "" | "unknown" | "unknown8bit" | "xunknown" => :unnamed
    "usascii" | "ascii" | "us" | "csascii" | "iso646us" | "646" | "ansix341968" => :unnamed
    "utf8" | "unicode11utf8" | "cp65001" => :utf8
    else => :other
  }
}

// The library reads a message's unencoded headers by this label.
pub fn label_of(message: mime.Part) -> Label { Label.of(first_charset(message) else "") }

// Returns the first `charset` parameter in a message or a part, whatever it says, leaving out
// attached messages.
fn first_charset(part: mime.Part) -> Text? {
  if part.headers.param_lossy("Content-Type", "charset") is some(name) { return name }
  if not part.is_multipart { return none }

  for inner in part.parts {
    if first_charset(inner) is some(name) { return name }
  }

  none
}

// `label` is that of the header's message.
pub fn header_text(value: [u8], label: Label) -> Text {
  sections = sections_if_damaged(value, label) else return mime.decode_header_text(value)
  mime.decode_header_text(mended(sections))
}

// `message_label` only counts if the part has no `charset` parameter of its own.
pub fn file_name(part: mime.Part, message_label: Label) -> Text? {
  label = first_charset(part).map(name => Label.of(name)) else message_label
  var header = List<u8>(), is_mended = false
  for name in ["Content-Disposition", "Content-Type"] {
    value = part.headers.get(name) else continue

    // A name in RFC 2231's sections can have one character in two of them.
    if value.lower_ascii().contains("name*") { return part.headers.file_name() }
    better = sections_if_damaged(value, label).map(sections => mended(sections))
    if better is not none { is_mended = true }
    header.extend(concat([name, ": ", better else value, "\n"]))
  }

  if is_mended { mime.Headers.parse(header).file_name() } else { part.headers.file_name() }
}

// Decides whether a header's value has to be mended. It returns none unless the value is damaged
// UTF-8, which the library would take for Windows-1252.
fn sections_if_damaged(value: [u8], label: Label) -> List<Section>? {
  if label is :other or (value.is_ascii() and not value.contains("=?")) { return none }
  sections = sections_of(value)
  if is_damaged_utf8(guessed_bytes(sections)) { sections } else { none }
}

// Returns the bytes of a header's value whose charset has to be guessed. The encoded words among
// them are put together, since a character can be split between two.
fn guessed_bytes(sections: [Section]) -> List<u8> {
  var unencoded = List<u8>(), decoded = List<u8>()
  for section in sections {
    match section {
      :unencoded(bytes) => {
        unencoded.extend(bytes)
        unencoded.push('?')
      }
      :encoded(word) => if word.is_guessed { word.decode(edit decoded) }
    }
  }

  unencoded + decoded
}

// Returns a header's value in a form that makes the library read those bytes as UTF-8.
fn mended(sections: [Section]) -> List<u8> {
  var rewritten = List<u8>()
  for i, section in sections {
    if i > 0 { rewritten.push('?') }
    match section {
      :unencoded(bytes) => rewritten.extend(bytes.utf8_lossy())
      :encoded(word) => {
        charset = if word.is_guessed { "utf-8".bytes } else { word.charset }
        rewritten.extend(concat([charset, "?", word.letter, "?", word.text]))
      }
    }
  }

  rewritten
}

// A header's value is a list of these, with a question mark between each and the next.
type Section = unencoded([u8]) | encoded(EncodedWord)

fn sections_of(value: [u8]) -> List<Section> {
  var sections = List<Section>(), rest = value
  while rest.cut('?') is (before, some(after)) {
    sections.push(:unencoded(before))
    rest = after
    if before.ends_with("=") and cut_encoded_word(after) is some((word, following)) {
      sections.push(:encoded(word))
      rest = following
    }
  }

  sections.push(:unencoded(rest))
  sections
}

// The inside of an encoded word, which is `us-ascii?Q?text` in =?us-ascii?Q?text?=.
data EncodedWord {
  charset: [u8],
  is_guessed: Bool,
  letter: [u8],
  encoding: mime.Encoding,
  text: [u8],
}

// Reads the inside of an encoded word, and returns it with what comes after its last question mark.
fn cut_encoded_word(bytes: [u8]) -> (EncodedWord, [u8])? {
  (charset, some(after_charset)) = bytes.cut('?') else return none
  (letter, some(after_letter)) = after_charset.cut('?') else return none
  (text, some(rest)) = after_letter.cut('?') else return none
  if not rest.starts_with("=") { return none }
  encoding = try encoding_for(letter)
  (EncodedWord { charset, is_guessed: Label.of(charset) is :unnamed, letter, encoding, text }, rest)
}

fn encoding_for(letter: [u8]) -> mime.Encoding? {
  match letter {
    ['B' | 'b'] => :base64
    ['Q' | 'q'] => :quoted_printable
    else => none
  }
}

fn EncodedWord.decode(self, edit bytes: List<u8>) {
  var decoder = mime.Decoder.new(@encoding)
  decoder.push(@text, edit bytes)
  decoder.end_lossy(edit bytes)
}
