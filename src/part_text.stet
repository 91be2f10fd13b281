// Turns one part of a message into the text that's searched and shown.
import extra/mime
import ./charsets
import ./html_text

// How a part's text is written. `special_html` is for one kind of reader, such as a watch.
// `marked_up` has marks that a person can read past, so they're left in.
pub type Format = plain | html | special_html | marked_up | other

pub table format_of(content_type: Str) -> Format {
  "text/plain"                           => :plain
  "text/html"                            => :html
  "text/x-amp-html" or "text/watch-html" => :special_html
  "text/enriched" or "text/richtext" or "text/markdown" => :marked_up
  else                                   => :other
}

pub fn of(part: mime.Part) -> Text {
  text = charsets.body_text(part)
  match format_of(part.headers.content_type()) {
    :html | :special_html => html_text.text_of(text)
    :plain if has_parameter(part, "format", "flowed") and has_parameter(part, "delsp", "yes") =>
      unwrapped(text)
    :plain | :marked_up | :other => text
  }
}

fn has_parameter(part: mime.Part, name: Str, value: Str) -> Bool {
  part.headers.param_lossy("Content-Type", name) is some(found)
    and found.equals_no_case_ascii(value)
}

// Joins the lines that the sender wrapped by adding a space and a line break, perhaps in the middle
// of a word (RFC 3676).
fn unwrapped(flowed: Str) -> Text {
  var text = "", wrapped_depth: Size? = none
  for i, line in flowed.lines() {
    depth = line.bytes.skip(0, ">")
    content = line[depth..].trim_prefix(" ")
    is_signature_line = content == "-- "
    if wrapped_depth != depth or is_signature_line {
      if i > 0 { text.push('\n') }
      if depth > 0 { text.add("{line[..depth]} ") }
    }

    is_wrapped = content.ends_with(" ") and not is_signature_line
    text.add(if is_wrapped { content.trim_suffix(" ") } else { content })
    wrapped_depth = if is_wrapped { depth } else { none }
  }

  text
}
