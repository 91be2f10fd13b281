// Chooses the text to show of a message. The library's own choice can be a blank version, and has
// no letter that isn't plain or HTML.
import unicode
import extra/mime

// The kinds of text, from the least preferred.
type Kind = other | letter | html | plain

table kind_of(content_type: Str) -> Kind {
  "text/plain"                           => :plain
  "text/html"                            => :html
  "text/enriched" or "text/richtext" or "text/markdown" => :letter
  "text/x-amp-html" or "text/watch-html" => :letter
  else                                   => :other
}

// The text of the part that begins at the offset `start`.
pub data Piece { start: Size, kind: Kind, text: Text, is_blank: Bool }

pub fn is_blank(text: Str) -> Bool {
  text.chars.all(c => c.is_space() or unicode.is_default_ignorable(c))
}

// Returns one version of the message's own text, in order.
pub fn pieces_of(message: mime.Part, text_of: fn(mime.Part) -> Text) -> List<Piece> {
  // The library lists text that has a file name as attached, even if it's the message's own too.
  usual = message.body_parts("text/plain") + message.body_parts("text/html")
  own = Set.of(usual.map(part => part.start))
  attached = message.attachments()
    .filter(part => not part.body_parts("text/plain").any(text => own.has(text.start)))
  pieces_in(message, Set.of(attached.map(part => part.start)), false, text_of)
}

fn pieces_in(
  part: mime.Part,
  attached: Set<Size>,
  is_version: Bool,
  text_of: fn(mime.Part) -> Text,
) -> List<Piece> {
  content_type = part.headers.content_type()
  if part.is_multipart and not part.parts.is_empty() {
    if content_type != "multipart/alternative" {
      return part.parts.flat_map(inner => pieces_in(inner, attached, false, text_of))
    }

    var versions = part.parts.map(inner => pieces_in(inner, attached, true, text_of))

    // Other text, such as an invitation, only stands in for a letter that's blank.
    if versions.all(version => version.all(piece => piece.kind is :other)) { return [] }
    versions.sort_by(version => merit(version))
    return versions.pop() else panic("the alternative has parts")
  }

  kind = kind_of(content_type)
  own_parts: List<mime.Part> = match kind {
    // This leaves out any uuencoded files.
    :plain | :html if not attached.has(part.start) => part.body_parts("text/plain")
    :letter if is_inline(part) => [part]
    :other if is_version and content_type.starts_with("text/") and is_inline(part) => [part]
    else => []
  }

  own_parts.map(each => {
    text = text_of(each)
    Piece { start: each.start, kind, is_blank: is_blank(text), text }
  })
}

// A version that has text beats any blank one. Of two that tie, the later is shown.
fn merit(version: [Piece]) -> (Bool, Int) {
  (version.any(piece => not piece.is_blank), version.map(piece => Int(piece.kind)).max() else -1)
}

fn is_inline(part: mime.Part) -> Bool {
  disposition = part.headers.get_text("Content-Disposition") else ""
  part.headers.file_name() is none and not disposition.lower_ascii().starts_with("attachment")
}
