// Chooses the text to show of a message. The library's own choice can be a blank version, and has
// no letter that isn't plain or HTML.
import unicode
import extra/mime
import ./part_text { Format, format_of }

// Of two versions that have text, the one that ranks higher is shown.
table rank(format: Format) -> Int {
  :plain                      => 3
  :html                       => 2
  :special_html or :marked_up => 1
  :other                      => 0
}

// The text of the part that begins at the offset `start`.
pub data Piece { start: Size, format: Format, text: Text, is_blank: Bool }

pub fn is_blank(text: Str) -> Bool {
  text.chars.all(c => c.is_space() or unicode.is_default_ignorable(c))
}

// Returns one version of the message's own text, in order.
pub fn pieces_of(message: mime.Part) -> List<Piece> {
  // The library lists text that has a file name as attached, even if it's the message's own too.
  usual = message.body_parts("text/plain") + message.body_parts("text/html")
  own = Set.of(usual.map(part => part.start))
  attached = message.attachments()
    .filter(part => not part.body_parts("text/plain").any(text => own.has(text.start)))
  pieces_in(message, Set.of(attached.map(part => part.start)), false)
}

fn pieces_in(part: mime.Part, attached: Set<Size>, is_version: Bool) -> List<Piece> {
  content_type = part.headers.content_type()
  if part.is_multipart and not part.parts.is_empty() {
    if content_type != "multipart/alternative" {
      return part.parts.flat_map(inner => pieces_in(inner, attached, false))
    }

    var versions = part.parts.map(inner => pieces_in(inner, attached, true))

    // Other text, such as an invitation, only stands in for a letter that's blank.
    if versions.all(version => version.all(piece => piece.format is :other)) { return [] }
    versions.sort_by(version => merit(version))
    return versions.pop() else panic("the alternative has parts")
  }

  format = format_of(content_type)
  own_parts: List<mime.Part> = match format {
    // This leaves out any uuencoded files.
    :plain | :html if not attached.has(part.start) => part.body_parts("text/plain")
    :special_html | :marked_up if is_inline(part) => [part]
    :other if is_version and content_type.starts_with("text/") and is_inline(part) => [part]
    else => []
  }

  own_parts.map(each => {
    text = part_text.of(each)
    Piece { start: each.start, format, is_blank: is_blank(text), text }
  })
}

// A version that has text beats any blank one. Of two that tie, the later is shown.
fn merit(version: [Piece]) -> (Bool, Int) {
  (version.any(piece => not piece.is_blank), version.map(piece => rank(piece.format)).max() else -1)
}

fn is_inline(part: mime.Part) -> Bool {
  disposition = part.headers.get_text("Content-Disposition") else ""
  part.headers.file_name() is none and not disposition.lower_ascii().starts_with("attachment")
}
