// Decodes one message into the text that can be searched.
import system
import extra/mime
import ./charsets { Label }
import ./date_header
import ./part_text
import ./shown_text
import ./splitter

// The places that a query can name.
pub table Field | header: Str? {
  subject       | "Subject"
  from          | "From"
  sender        | "Sender"
  reply_to      | "Reply-To"
  to            | "To"
  cc            | "Cc"
  bcc           | "Bcc"
  body          | none
}

// One header's value or one part's text. A phrase never runs from one passage into another.
pub data Passage { field: Field, text: Text }

// What a search prints about a message.
pub data Summary { date: Moment?, sender: Text, subject: Text }

pub data Decoded { summary: Summary, passages: List<Passage> }

pub data Readable { headers: List<(Text, Text)>, texts: List<Text> }

// The default limits on a header's size and on the number of parts would leave words out.
const limits = mime.Limits { max_header_bytes: system.no_limit, max_parts: system.no_limit }

// `received_at` is the date on the separator line, for a message that has none of its own.
pub fn decode(bytes: [u8], received_at: Moment?) -> Decoded {
  message = parse(bytes)
  label = charsets.label_of(message)
  var passages = header_passages(message.headers, label)
  add_text_parts(edit passages, message, 0)
  summary = Summary {
    date: date_header.moment_of(first_text(message.headers, "Date", label)) else received_at,
    sender: first_text(message.headers, "From", label),
    subject: first_text(message.headers, "Subject", label),
  }

  Decoded { summary, passages }
}

// A malformed message is still worth finding, so this takes whatever could be read.
fn parse(bytes: [u8]) -> mime.Part {
  (message, _) = mime.parse(without_separators(bytes), limits)
  if lacks_first_sentence(message, bytes) { mime.Part { ..message, body: bytes } } else { message }
}

// The parser drops a first line that begins with "From ", even if it's the start of the text.
fn lacks_first_sentence(parsed: mime.Part, bytes: [u8]) -> Bool {
  bytes.starts_with("From ")
    and not splitter.has_time_with_seconds(bytes.cut('\n').0)
    and parsed.headers.fields().is_empty()
}

// Mail that has been in another mailbox may still begin with the separator lines that it had there.
// The parser allows for plain ones, but takes a quoted one to mean that there's no header.
fn without_separators(bytes: [u8]) -> [u8] {
  var kept = bytes, rest = bytes
  while rest[rest.skip(0, ">")..].starts_with("From ") and rest.cut('\n').1 is some(after) {
    if rest.starts_with(">") { kept = after }
    rest = after
  }

  kept
}

// Returns the text of the first header of this name, or nothing if there's none.
fn first_text(headers: mime.Headers, name: Str, label: Label) -> Text {
  charsets.header_text(headers.get(name) else [], label)
}

fn header_passages(headers: mime.Headers, label: Label) -> List<Passage> {
  var passages = List<Passage>()
  for field in Field.all {
    name = field.header else continue
    for value in headers.get_all(name) {
      passages.push(Passage { field, text: charsets.header_text(value, label) })
    }
  }

  passages
}

// Adds every version of the text, and that of attached text files and messages. `depth` counts the
// parts around this one.
fn add_text_parts(edit passages: List<Passage>, part: mime.Part, depth: Int) {
  kind = part.headers.content_type()
  is_message = kind is "message/rfc822" | "message/global"
  if is_message
      and part.parts is [attached]
      and without_separators(part.body).size == part.body.size
      and not lacks_first_sentence(attached, part.body) {
    add_attached_message(edit passages, attached, depth + 1)
  } else if not is_message and not part.parts.is_empty() {
    for inner in part.parts { add_text_parts(edit passages, inner, depth + 1) }
  } else if is_message and depth < limits.max_depth {
    // The parser doesn't look inside a message that has a transfer encoding, and misreads one
    // that begins with a quoted separator, or with a sentence like a plain one.
    bytes = part.decoded_body_lossy()
    add_attached_message(edit passages, parse(bytes), depth + 1)
  } else if ["text/", "message/", "multipart/"].any(prefix => kind.starts_with(prefix)) {
    // The last two are delivery reports, and parts that were too broken or too deep to take apart.
    passages.push(Passage { field: :body, text: part_text.of(part) })
  }
}

// A forwarded message's sender and subject belong to the body of the message that carries it.
fn add_attached_message(edit passages: List<Passage>, attached: mime.Part, depth: Int) {
  for passage in header_passages(attached.headers, charsets.label_of(attached)) {
    passages.push(Passage { ..passage, field: :body })
  }

  add_text_parts(edit passages, attached, depth)
}

// Returns a message as a person would read it: its main headers, its own text, and the names of its
// attachments.
pub fn readable(bytes: [u8]) -> Readable {
  message = parse(bytes)
  label = charsets.label_of(message)
  var headers = List<(Text, Text)>()
  for name in ["Date"] + Field.all.filter_map(field => field.header) {
    for value in message.headers.get_all(name) {
      headers.push((name, charsets.header_text(value, label)))
    }
  }

  choice = shown_text.choose(message, label)
  for name in choice.attachments { headers.push(("Attachment", name)) }
  Readable { headers, texts: choice.texts }
}
