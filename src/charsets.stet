// Decodes headers and text parts. Where the library has to guess a charset, one bad byte makes it
// take UTF-8 for Windows-1252, so this makes that guess by counting.
import extra/mime

const ascii = ascii_set_where(c => c < 0x80)

// Whether these bytes aren't valid UTF-8, but have at least as many whole characters beyond ASCII
// as bytes that belong to no character.
fn is_damaged_utf8(bytes: [u8]) -> Bool {
  if bytes.utf8() is not none { return false }

  var whole = 0, bad = 0, at = bytes.skip(0, ascii)
  while at < bytes.size {
    if bytes.decode_char(at) is some((_, size)) {
      whole += 1
      at = bytes.skip(at + size, ascii)
    } else {
      bad += 1
      at = bytes.skip(at + 1, ascii)
    }
  }

  whole >= bad
}

pub fn body_text(part: mime.Part) -> Text {
  text = part.text_lossy()
  if text.bytes.is_ascii() { return text }
  bytes = part.decoded_body_lossy()
  if not is_damaged_utf8(bytes) { return text }

  // A charset can be named in several places, such as a page's <meta>. So to find out whether this
  // part names another, see how the library would read it if it were valid.
  valid = bytes.utf8_lossy()
  headers =
    mime.Headers.parse(concat(["Content-Type: ", part.headers.get("Content-Type") else [], "\n"]))
  if mime.Part { ..part, headers, body: valid.bytes }.text_lossy() != valid { return text }
  mime.decode_web_page_lossy(bytes, "text/plain; charset=utf-8")
}

// What a charset's label says. US-ASCII says no more about other bytes than no label does.
pub type Label = unnamed | utf8 | other

fn Label.of(name: [u8]) -> Label {
  match name.lower_ascii().filter(c => c.is_letter() or c.is_digit()).utf8_lossy() {
    "" | "unknown" | "unknown8bit" | "xunknown" => :unnamed
    "usascii" | "ascii" | "us" | "csascii" | "iso646us" | "646" | "ansix341968" => :unnamed
    "utf8" | "unicode11utf8" | "cp65001" => :utf8
    else => :other
  }
}

// Returns the first label in a message or a part, leaving out attached messages. The library reads
// unencoded headers by that one.
pub fn first_label(part: mime.Part) -> Label? {
  if part.headers.param_lossy("Content-Type", "charset") is some(name) { return Label.of(name) }
  if not part.is_multipart { return none }

  for inner in part.parts {
    if first_label(inner) is some(label) { return label }
  }

  none
}

// `label` is that of the header's message.
pub fn header_text(value: [u8], label: Label?) -> Text {
  mime.decode_header_text(mended(value, label) else return mime.decode_header_text(value))
}

// `label` is that of the part's message.
pub fn file_name(part: mime.Part, label: Label?) -> Text? {
  var header = List<u8>(), is_mended = false
  for name in ["Content-Disposition", "Content-Type"] {
    value = part.headers.get(name) else continue

    // A name in RFC 2231's sections can have one character in two of them.
    if value.lower_ascii().contains("name*") { return part.headers.file_name() }
    better = mended(value, first_label(part) else label)
    if better is not none { is_mended = true }
    header.extend(concat([name, ": ", better else value, "\n"]))
  }

  if is_mended { mime.Headers.parse(header).file_name() } else { part.headers.file_name() }
}

// Returns a header's value in a form that the library reads as UTF-8, or none if it needs no help.
fn mended(value: [u8], label: Label?) -> List<u8>? {
  if label is some(:other) or (value.is_ascii() and not value.contains("=?")) { return none }

  // An encoded word, as in =?us-ascii?Q?text?=, only counts if its charset has to be guessed too.
  fields = value.split('?').list()
  var unencoded = List<u8>(), encoded = List<u8>(), rewritten = List<List<u8>>(), at = 0
  while at < fields.size {
    unencoded.extend(concat([fields[at], "?"]))
    rewritten.push(fields[at].utf8_lossy().into_bytes())
    if fields[at..] is [before, charset, letter, text, after, ..]
        and before.ends_with("=")
        and after.starts_with("=")
        and encoding_for(letter) is some(encoding) {
      is_guessed = Label.of(charset) is :unnamed
      if is_guessed { add_decoded(edit encoded, text, encoding) }
      rewritten.push(concat([
        if is_guessed { "utf-8".bytes } else { charset },
        "?",
        letter,
        "?",
        text,
      ]))
      at += 3
    }

    at += 1
  }

  if is_damaged_utf8(unencoded + encoded) { rewritten.join("?") } else { none }
}

fn encoding_for(letter: [u8]) -> mime.Encoding? {
  match letter {
    ['B' | 'b'] => :base64
    ['Q' | 'q'] => :quoted_printable
    else => none
  }
}

fn add_decoded(edit bytes: List<u8>, text: [u8], encoding: mime.Encoding) {
  var decoder = mime.Decoder.new(encoding)
  decoder.push(text, edit bytes)
  decoder.end_lossy(edit bytes)
}
