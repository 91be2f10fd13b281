// Helpers that the tests of several modules use to write mail and read it back.
import ./mail
import ./words

// Returns each passage's field and words, as in "subject: hello there".
pub fn passages_of(message: [u8]) -> List<Text> {
  mail.decode(message, none).passages
    .map(each => "{each.field.name}: {words.split(each.text).join(" ")}")
}

pub fn multipart(kind: Str, parts: [Text], prefix: Str = "") -> Text {
  boundary = prefix + kind
  var text = "Content-Type: multipart/{kind}; boundary={boundary}\n\n"
  for part in parts { text.add("--{boundary}\n{part}\n") }
  text + "--{boundary}--\n"
}
