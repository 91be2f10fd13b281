// Helpers that the tests of several modules use to write mail and read it back.
import ./mail
import ./words

// Returns each passage's field and words, as in "subject: hello there".
pub fn passages_of(message: [u8]) -> List<Text> {
  mail.decode(message, none).passages
    .map(each => "{each.field.name}: {words.split(each.text).join(" ")}")
}

pub fn multipart(kind: Str, parts: [Text], prefix: Str = "") -> Text {
  boundary = prefix + kind
  var text = "Content-Type: multipart/{kind}; boundary={boundary}\n\n"
  for part in parts { text.add("--{boundary}\n{part}\n") }
  text + "--{boundary}--\n"
}

// Returns a message as a mailbox stores it. `received` goes on its separator line, and `date` in
// its header. The `content` is its text, or else a part with a Content-Type of its own.
pub fn stored_message(
  sender: Str,
  subject: Str,
  content: Str,
  received: Str = "Tue Mar  5 10:00:00 2024",
  date: Str? = none,
  ending: Str = "\n\n",
) -> Text {
  var header = "From a@b {received}".trim_end() + "\n"
  if date is some(value) { header.add("Date: {value}\n") }
  header.add("From: {sender}\nSubject: {subject}\n")
  if not content.starts_with("Content-Type:") { header.add("\n") }
  "{header}{content}{ending}"
}
