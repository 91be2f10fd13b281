import codec
import ./mail { decode, Decoded, readable }
import ./sample_mail { multipart }

// Runs of bytes that keep their meaning side by side, since each bad one begins with a space.
table Run    | hex: Str   | whole: Int | bad: Int | as_utf8: Str        | as_1252: Str {
  ascii      | "78"       | 0          | 0        | "x"                 | "x"
  accented   | "c3a9"     | 1          | 0        | "é"                 | "Ã©"
  russian    | "d0b4d0b0" | 2          | 0        | "да"                | "Ð´Ð°"
  emoji      | "f09fa68a" | 1          | 0        | "🦊"                | "ðŸ¦Š"
  lost_mark  | "efbfbd"   | 1          | 0        | "\u{fffd}"          | "ï¿½"
  latin      | "20a9"     | 0          | 1        | " \u{fffd}"         | " ©"
  cut        | "20c3"     | 0          | 1        | " \u{fffd}"         | " Ã"
  cut_longer | "20e282"   | 0          | 2        | " \u{fffd}"         | " â‚"
  overlong   | "20c0af"   | 0          | 2        | " \u{fffd}\u{fffd}" | " À¯"
}

fn bytes_of(runs: [Run]) -> List<u8> {
  codec.from_hex("78" + runs.map(run => run.hex).join("")) else panic("the table is in hex")
}

fn as_1252(runs: [Run]) -> Text { "x" + runs.map(run => run.as_1252).join("") }

fn as_utf8(runs: [Run]) -> Text { "x" + runs.map(run => run.as_utf8).join("") }

fn as_guessed(runs: [Run]) -> Text {
  if runs.sum(run => run.whole) >= runs.sum(run => run.bad) { as_utf8(runs) } else { as_1252(runs) }
}

// Returns the text of a message's only part, which has to be searched as it's shown.
fn only_text(kind: Str, body: [u8]) -> Text {
  message = "Content-Type: {kind}\nContent-Transfer-Encoding: base64\n\n{codec.base64(body)}"
  expect decode(message, none).passages.map(passage => passage.text) == readable(message).texts
  readable(message).texts[0]
}

test "a part's charset is guessed by counting, unless it names one that's known" (runs: List<Run>) {
  body = bytes_of(runs)
  for kind in ["text/plain", "text/html", "text/enriched"] {
    for charset in ["", "; charset=US-ASCII", "; charset=unknown-8bit", "; charset=made-up"] {
      expect only_text(kind + charset, body) == as_guessed(runs)
    }

    expect only_text("{kind}; charset=utf-8", body) == as_utf8(runs)
    expect only_text("{kind}; charset=iso-8859-1", body) == as_1252(runs)
  }

  expect only_text("text/html", concat(["<meta charset=us-ascii>", body])) == as_guessed(runs)
  expect only_text("text/html", concat(["<meta charset=iso-8859-1>", body])) == as_1252(runs)
}

test "a byte order mark still names a part's charset" {
  expect only_text("text/plain", [0xff, 0xfe, 0xc3, 0xa9, 0xc3, 0xa9]) == "\u{a9c3}\u{a9c3}"
  expect only_text("text/plain", [0xef, 0xbb, 0xbf, 0xc3, 0xa9, 0xff]) == "é\u{fffd}"
}

// Returns what's searched, listed and shown of a message that has `value` in several headers, and
// in those of a message that it carries. Each names `charset` in its first part.
fn header_texts(value: [u8], charset: Str) -> Set<Text> {
  header = concat(["Subject: ", value, "\nFrom: ", value, "\nTo: ", value, "\n"])
  text_part = "Content-Type: text/plain{charset}\n\n"
  message = concat([
    header,
    "Content-Type: multipart/mixed; boundary=b\n\n--b\n{text_part}\n--b\n",
    concat(["Content-Type: message/rfc822; name=\"", value, "\"\n\n"]),
    header,
    "{text_part}\n--b--\n",
  ])

  Decoded { summary, passages } = decode(message, none)
  var texts = Set.of([summary.subject, summary.sender])
  texts.extend(passages.map(passage => passage.text).filter(text => not text.is_empty()))
  texts.extend(readable(message).headers.map(((_, text)) => text))
  texts
}

test "a header's charset is guessed by counting, unless its message names another" (
  runs: List<Run>,
) {
  value = bytes_of(runs)
  for charset in ["", "; charset=us-ascii", "; charset=\"UTF-8\"", "; charset=unknown-8bit"] {
    expect header_texts(value, charset) == Set.of([as_guessed(runs)])
  }

  is_valid = runs.all(run => run.bad == 0)
  for charset in ["; charset=iso-8859-1", "; charset=iso-2022-jp", "; charset=made-up"] {
    expect header_texts(value, charset)
      == Set.of([if is_valid { as_utf8(runs) } else { as_1252(runs) }])
  }
}

test "a message's first charset parameter counts for its headers, even if it names none" {
  (first, subject) = each(("", "cafц╘ ц"), ("; charset=unknown-8bit", "café \u{fffd}"))
  parts = multipart("mixed", [
    "Content-Type: text/plain{first}\n",
    "Content-Type: text/plain; charset=koi8-r\n",
  ])
  expect decode(concat(["Subject: café ", [u8(0xc3)], "\n", parts]), none).summary.subject
    == subject
}

fn subject_of(value: [u8]) -> Text { decode(concat(["Subject: ", value]), none).summary.subject }

test "an encoded word is guessed in the same way, if it names no real charset" (runs: List<Run>) {
  bytes = bytes_of(runs)
  quoted = bytes.map(byte => "={Int(byte).hex(2).upper_ascii()}").join("")
  for encoded in ["B?{codec.base64(bytes)}", "q?{quoted}"] {
    expect subject_of("=?us-ascii?{encoded}?=") == as_guessed(runs)
    expect subject_of("Re? =?unknown-8bit?{encoded}?=") == "Re? " + as_guessed(runs)
  }
}

test "an encoded word that names a charset keeps it, and has no say in the guess" (
  runs: List<Run>,
) {
  named = concat(["=?utf-8?Q?=C3=A9=C3=A9?= =?iso-8859-1?Q?", [u8(0xe9)], "?= "])
  expect subject_of(named + bytes_of(runs)) == "ééé " + as_guessed(runs)
}

test "a character that's split between two encoded words or two sections of a name is whole" {
  expect subject_of("=?unknown-8bit?Q?=C3?= =?unknown-8bit?Q?=A9=C3?=") == "é\u{fffd}"
  name = concat(["name*0=\"éé", [u8(0xc3)], "\"; name*1=\"", [u8(0xa9)], "\""])
  expect readable(concat(["Content-Type: image/png; ", name])).headers == [("Attachment", "ééé")]
}
