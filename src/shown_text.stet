// Chooses which of a message's parts `show` prints, and which it only names. The library's own
// choice can be a blank version, and leaves out all text that isn't plain or HTML.
import unicode
import extra/mime
import ./charsets { Label }
import ./part_text { Format, format_of }

// The texts to print, in order, and a name for each attachment.
pub data Choice { texts: List<Text> = [], attachments: List<Text> = [] }

// `label` is the message's own.
pub fn choose(message: mime.Part, label: Label) -> Choice {
  // "text/plain" is only a preference, so this has the HTML parts where there are no plain ones.
  has_plain_or_html = not message.body_parts("text/plain").is_empty()
  if has_plain_or_html { best_version(message, label) } else { every_version(message, label) }
}

// Prints one version of the message's own text, and then any part that was too broken to take
// apart.
fn best_version(message: mime.Part, label: Label) -> Choice {
  others = message.attachments()
  pieces = pieces_in(message, attached_starts(message, others), is_version: false)
  printed = Set.of(pieces.map(piece => piece.start))
  var choice = Choice { texts: pieces.map(piece => piece.text) }
  for part in others {
    match role_of(part, label) {
      :file(name) => choice.attachments.push(name)
      :broken => choice.texts.push(part_text.of(part))
      :text | :other => if not printed.has(part.start) {
        choice.attachments.push(part.headers.content_type())
      }
    }
  }

  choice
}

// Prints all the text that has no file name, less what's blank unless all of it is.
fn every_version(message: mime.Part, label: Label) -> Choice {
  var choice = Choice {}
  for part in message.attachments() {
    match role_of(part, label) {
      :file(name) => choice.attachments.push(name)
      :broken | :text => choice.texts.push(part_text.of(part))
      :other => choice.attachments.push(part.headers.content_type())
    }
  }

  if not choice.texts.all(text => is_blank(text)) {
    choice.texts.retain(text => not is_blank(text))
  }

  choice
}

// What a part is, among those that the library lists as attachments. Only a `file` has a name.
type Role = file(Text) | text | broken | other

fn role_of(part: mime.Part, label: Label) -> Role {
  if charsets.file_name(part, label) is some(name) { return :file(name) }

  // The library only lists a multipart if it couldn't take it apart.
  content_type = part.headers.content_type()
  if content_type.starts_with("multipart/") { return :broken }
  if content_type.starts_with("text/") { :text } else { :other }
}

fn is_blank(text: Str) -> Bool {
  text.chars.all(c => c.is_space() or unicode.is_default_ignorable(c))
}

// Returns where each of the `others` begins, if it's really attached. The library lists all text
// that has a file name among them, even if it's the message's own too.
fn attached_starts(message: mime.Part, others: [mime.Part]) -> Set<Size> {
  plain_and_html = message.body_parts("text/plain") + message.body_parts("text/html")
  own = Set.of(plain_and_html.map(part => part.start))
  attached =
    others.filter(part => not part.body_parts("text/plain").any(text => own.has(text.start)))
  Set.of(attached.map(part => part.start))
}

// The text of the part that begins at the offset `start`.
data Piece { start: Size, format: Format, text: Text, is_blank: Bool }

// Returns a part's text, with the best version of each alternative in it. `is_version` says whether
// the part is itself one of an alternative's.
fn pieces_in(part: mime.Part, attached: Set<Size>, is_version: Bool) -> List<Piece> {
  content_type = part.headers.content_type()
  if part.is_multipart and not part.parts.is_empty() {
    if content_type != "multipart/alternative" {
      return part.parts.flat_map(inner => pieces_in(inner, attached, is_version: false))
    }

    var versions = part.parts.map(inner => pieces_in(inner, attached, is_version: true))

    // Other text, such as an invitation, only stands in for a version that's blank.
    if versions.all(version => version.all(piece => piece.format is :other)) { return [] }
    versions.sort_by(version => merit(version))
    return versions.pop() else panic("the alternative has parts")
  }

  format = format_of(content_type)
  own_parts: List<mime.Part> = match format {
    // This leaves out any uuencoded files.
    :plain | :html if not attached.has(part.start) => part.body_parts("text/plain")
    :special_html | :marked_up if is_inline(part) => [part]
    :other if is_version and content_type.starts_with("text/") and is_inline(part) => [part]
    else => []
  }

  own_parts.map(each => {
    text = part_text.of(each)
    Piece { start: each.start, format, is_blank: is_blank(text), text }
  })
}

// A version that has text beats any blank one, and then the higher rank wins. Of two that tie, the
// later is shown.
fn merit(version: [Piece]) -> (Bool, Int) {
  (version.any(piece => not piece.is_blank), version.map(piece => rank(piece.format)).max() else -1)
}

table rank(format: Format) -> Int {
  :plain                      => 3
  :html                       => 2
  :special_html or :marked_up => 1
  :other                      => 0
}

fn is_inline(part: mime.Part) -> Bool {
  disposition = part.headers.get_text("Content-Disposition") else ""
  part.headers.file_name() is none and not disposition.lower_ascii().starts_with("attachment")
}
