import codec
import time
import zone
import ./words

// Returns each passage's field and words, as in "subject: hello there".
fn passages_of(message: [u8]) -> List<Text> {
  decode(message, none).passages
    .map(each => "{each.field.name}: {words.split(each.text).join(" ")}")
}

fn multipart(kind: Str, parts: [Text], prefix: Str = "") -> Text {
  boundary = prefix + kind
  var text = "Content-Type: multipart/{kind}; boundary={boundary}\n\n"
  for part in parts { text.add("--{boundary}\n{part}\n") }
  text + "--{boundary}--\n"
}

test "the subject and the addresses are decoded, and other headers are left out" {
  message = """
    Received: by relay
    From: =?utf-8?Q?Ren=C3=A9?= <rene@a.org>
    To: ann@b.org
    To: bob@c.org (Bob
      Stone)
    Subject: =?iso-8859-1?B?Y2Fm6Q==?= at noon

    See you.
    """
  expect passages_of(message) == [
    "subject: café at noon",
    "from: rené rene a org",
    "to: ann b org",
    "to: bob c org bob stone",
    "body: see you",
  ]
}

test "each text part is decoded, and other parts are left out" {
  message = multipart("mixed", [
    multipart("alternative", [
      "Content-Type: text/plain; charset=latin1\nContent-Transfer-Encoding: quoted-printable\n\nna=EF=\nve",
      "Content-Type: text/html\n\n<style>p\{color:red}</style><p>one</p><p>t<b>w</b>o&amp;<br>three",
    ]),
    "Content-Type: image/png\n\nnot words",
    "Content-Type: text/csv; name=a.csv\nContent-Transfer-Encoding: base64\n\n{codec.base64("x,y")}",
  ])
  expect passages_of(message) == ["body: naïve", "body: one two three", "body: x y"]
}

// Runs of bytes that keep their meaning side by side, since each bad one begins with a space.
table Run    | hex: Str   | whole: Int | bad: Int | as_utf8: Str        | as_1252: Str {
  ascii      | "78"       | 0          | 0        | "x"                 | "x"
  accented   | "c3a9"     | 1          | 0        | "é"                 | "Ã©"
  russian    | "d0b4d0b0" | 2          | 0        | "да"                | "Ð´Ð°"
  emoji      | "f09fa68a" | 1          | 0        | "🦊"                | "ðŸ¦Š"
  lost_mark  | "efbfbd"   | 1          | 0        | "\u{fffd}"          | "ï¿½"
  latin      | "20a9"     | 0          | 1        | " \u{fffd}"         | " ©"
  cut        | "20c3"     | 0          | 1        | " \u{fffd}"         | " Ã"
  cut_longer | "20e282"   | 0          | 2        | " \u{fffd}"         | " â‚"
  overlong   | "20c0af"   | 0          | 2        | " \u{fffd}\u{fffd}" | " À¯"
}

fn bytes_of(runs: [Run]) -> List<u8> {
  codec.from_hex("78" + runs.map(run => run.hex).join("")) else panic("the table is in hex")
}

fn as_1252(runs: [Run]) -> Text { "x" + runs.map(run => run.as_1252).join("") }

fn as_utf8(runs: [Run]) -> Text { "x" + runs.map(run => run.as_utf8).join("") }

fn as_guessed(runs: [Run]) -> Text {
  if runs.sum(run => run.whole) >= runs.sum(run => run.bad) { as_utf8(runs) } else { as_1252(runs) }
}

// Returns the text of a message's only part, which has to be searched as it's shown.
fn body_text(kind: Str, body: [u8]) -> Text {
  message = "Content-Type: {kind}\nContent-Transfer-Encoding: base64\n\n{codec.base64(body)}"
  expect decode(message, none).passages.map(passage => passage.text) == readable(message).texts
  readable(message).texts[0]
}

test "a part's charset is guessed by counting, unless it names one that's known" (runs: List<Run>) {
  body = bytes_of(runs)
  for kind in ["text/plain", "text/html", "text/enriched"] {
    for charset in ["", "; charset=US-ASCII", "; charset=unknown-8bit", "; charset=made-up"] {
      expect body_text(kind + charset, body) == as_guessed(runs)
    }

    expect body_text("{kind}; charset=utf-8", body) == as_utf8(runs)
    expect body_text("{kind}; charset=iso-8859-1", body) == as_1252(runs)
  }

  expect body_text("text/html", concat(["<meta charset=us-ascii>", body])) == as_guessed(runs)
  expect body_text("text/html", concat(["<meta charset=iso-8859-1>", body])) == as_1252(runs)
}

test "a byte order mark still names a part's charset" {
  expect body_text("text/plain", [0xff, 0xfe, 0xc3, 0xa9, 0xc3, 0xa9]) == "\u{a9c3}\u{a9c3}"
  expect body_text("text/plain", [0xef, 0xbb, 0xbf, 0xc3, 0xa9, 0xff]) == "é\u{fffd}"
}

// Returns what's searched, listed and shown of a message that has `value` in several headers, and
// in those of a message that it carries. Each names `charset` in its first part.
fn header_texts(value: [u8], charset: Str) -> Set<Text> {
  header = concat(["Subject: ", value, "\nFrom: ", value, "\nTo: ", value, "\n"])
  text_part = "Content-Type: text/plain{charset}\n\n"
  message = concat([
    header,
    "Content-Type: multipart/mixed; boundary=b\n\n--b\n{text_part}\n--b\n",
    concat(["Content-Type: message/rfc822; name=\"", value, "\"\n\n"]),
    header,
    "{text_part}\n--b--\n",
  ])

  Decoded { summary, passages } = decode(message, none)
  var texts = Set.of([summary.subject, summary.sender])
  texts.extend(passages.map(passage => passage.text).filter(text => not text.is_empty()))
  texts.extend(readable(message).headers.map(((_, text)) => text))
  texts
}

test "a header's charset is guessed by counting, unless its message names another" (
  runs: List<Run>,
) {
  value = bytes_of(runs)
  for charset in ["", "; charset=us-ascii", "; charset=\"UTF-8\"", "; charset=unknown-8bit"] {
    expect header_texts(value, charset) == Set.of([as_guessed(runs)])
  }

  is_valid = runs.all(run => run.bad == 0)
  for charset in ["; charset=iso-8859-1", "; charset=iso-2022-jp", "; charset=made-up"] {
    expect header_texts(value, charset)
      == Set.of([if is_valid { as_utf8(runs) } else { as_1252(runs) }])
  }
}

fn subject_of(value: [u8]) -> Text { decode(concat(["Subject: ", value]), none).summary.subject }

test "an encoded word is guessed in the same way, if it names no real charset" (runs: List<Run>) {
  bytes = bytes_of(runs)
  quoted = bytes.map(byte => "={Int(byte).hex(2).upper_ascii()}").join("")
  for encoded in ["B?{codec.base64(bytes)}", "q?{quoted}"] {
    expect subject_of("=?us-ascii?{encoded}?=") == as_guessed(runs)
    expect subject_of("Re? =?unknown-8bit?{encoded}?=") == "Re? " + as_guessed(runs)
  }
}

test "an encoded word that names a charset keeps it, and has no say in the guess" (
  runs: List<Run>,
) {
  named = concat(["=?utf-8?Q?=C3=A9=C3=A9?= =?iso-8859-1?Q?", [u8(0xe9)], "?= "])
  expect subject_of(named + bytes_of(runs)) == "ééé " + as_guessed(runs)
}

test "a character that's split between two encoded words or two sections of a name is whole" {
  expect subject_of("=?unknown-8bit?Q?=C3?= =?unknown-8bit?Q?=A9=C3?=") == "é\u{fffd}"
  name = concat(["name*0=\"éé", [u8(0xc3)], "\"; name*1=\"", [u8(0xa9)], "\""])
  expect readable(concat(["Content-Type: image/png; ", name])).headers == [("Attachment", "ééé")]
}

fn words_of_page(page: Str, kind: Str = "text/html") -> List<Text> {
  passages_of("Content-Type: {kind}\n\n{page}")
}

test "words that a page shows apart aren't run together" {
  page = each(
    `red<img src="dot.png">fox`,
    `<span style="display:block">red</span>fox`,
    `<span style="display:none">red</span>fox`,
    `<a style="display:inline-block">red</a><a style="display:inline-block">fox</a>`,
    `<div style="display:flex"><span>red</span><span>fox</span></div>`,
  )
  expect words_of_page(page) == ["body: red fox"]
}

// How a browser lays an element out: apart from the text around it, and its children from each
// other.
table Kind    | name: Str | style: Str             | is_apart: Bool | parts_children: Bool {
  bold        | "b"       | ""                     | false          | false
  colored     | "span"    | "color:red"            | false          | false
  link        | "a"       | "color:red"            | false          | false
  big_initial | "span"    | "float:left"           | false          | false
  division    | "div"     | ""                     | true           | false
  block       | "span"    | "display:block"        | true           | false
  cell        | "span"    | "display:table-cell"   | true           | false
  hidden      | "span"    | "display:none"         | true           | false
  button      | "a"       | "display:inline-block" | true           | false
  flex        | "div"     | "display:flex"         | true           | true
  grid        | "span"    | "display:grid"         | true           | true
}

type Node = letter | picture | line_break | element(Kind, List<Node>)

fn Node.source(self) -> Text {
  match self {
    :letter => "x"
    :picture => "<img src=a>"
    :line_break => "<br>"
    :element(kind, children) => {
      inside = children.map(child => child.source()).join("")
      "<{kind.name} style='{kind.style}'>{inside}</{kind.name}>"
    }
  }
}

fn Node.shown(self, is_set_apart: Bool = false) -> Text {
  match self {
    :letter => "x"
    :picture | :line_break => " "
    :element(kind, children) => {
      inside = children.map(child => child.shown(kind.parts_children)).join("")
      if is_set_apart or kind.is_apart { " {inside} " } else { inside }
    }
  }
}

test "a page has the words that its layout shows, however its elements nest" (nodes: List<Node>) {
  page = Node.element(:division, nodes)
  expect words_of_page(page.source()) == passages_of("\n{page.shown()}")
}

test "tags that are left open, or were never opened, neither join words nor break them" {
  expect words_of_page(`<span style="display:block"><b>red</span>f</b>o</span>x</p>tea`)
    == ["body: red fox tea"]
}

test "HTML for AMP or for a watch is read as HTML" {
  kind = each("text/x-amp-html", "text/watch-html")
  expect words_of_page("<style>p\{color:red}</style><p>caf&eacute;</p>", kind) == ["body: café"]
}

test "a word that the sender's program wrapped is put together again" {
  expect passages_of("Content-Type: text/plain; format=flowed; DelSp=Yes\n\nDampf \nschiff  \nahoi")
    == ["body: dampfschiff ahoi"]
  expect passages_of("Content-Type: text/plain; format=flowed\n\nDampf \nschiff")
    == ["body: dampf schiff"]
}

test "a wrapped line doesn't run into a signature, or into another level of quoting" {
  expect unwrapped("> red \nfox \n-- \nAnn") == "> red\nfox\n-- \nAnn"
}

table Piece | text: Str {
  letter    | "x"
  accented  | "é"
  space     | " "
  quote     | ">"
}

type QuoteDepth = Int where 0 <= it <= 2

// Each piece says whether the line is wrapped after it.
data Paragraph { depth: QuoteDepth, pieces: List<(Piece, Bool)> }

test "text reads as it was written, wherever its lines were wrapped" (paragraphs: List<Paragraph>) {
  line_end = each("\n", "\r\n")
  var sent = "", written = ""
  for paragraph in paragraphs {
    quotes = ">".repeat(paragraph.depth)
    sent.add("{quotes} ")
    if paragraph.depth > 0 { written.add("{quotes} ") }
    for (piece, is_wrapped) in paragraph.pieces {
      sent.add(piece.text)
      written.add(piece.text)
      if is_wrapped { sent.add(" {line_end}{quotes} ") }
    }

    sent.add(".{line_end}")
    written.add(".\n")
  }

  message = "Content-Type: text/plain; charset=utf-8; format=flowed; delsp=yes\n\n{sent}"
  expect decode(message, none).passages.map(passage => passage.text.lines().join("\n"))
    == [written.lines().join("\n")]
}

test "an attached message is part of the body" {
  inner = "From: eve@d.org\nSubject: old news\n\nhello"
  attached = each(
    "Content-Type: message/rfc822\n\n{inner}",
    "Content-Type: message/rfc822\nContent-Transfer-Encoding: base64\n\n{codec.base64(inner)}",
  )
  expect passages_of(multipart("mixed", [attached]))
    == ["body: old news", "body: eve d org", "body: hello"]
}

type QuoteDepths = List<QuoteDepth> where it.size <= 3

test "old separator lines before a header change nothing, even in an attached message" (
  depths: QuoteDepths,
) {
  before = depths.map(depth => ">".repeat(depth) + "From a@b Tue Mar  5 10:00:00 2024\n").join("")
  inner = "From: eve@d.org\nContent-Transfer-Encoding: base64\n\n{codec.base64("hello")}"
  expect readable(before + inner) == readable(inner)

  attached = "Content-Type: message/rfc822\n"
  encoded = "{attached}Content-Transfer-Encoding: base64\n\n"
  expect passages_of(before + inner) == ["from: eve d org", "body: hello"]
  for message in ["{attached}\n{before}{inner}", encoded + codec.base64(before + inner)] {
    expect passages_of(message) == ["body: eve d org", "body: hello"]
  }
}

test "a sentence is searched and shown the same, wherever it stands, if it begins with From" {
  before = each(
    "",
    "\n",
    "Subject: s\n",
    "Subject: s\n\n",
    "Content-Type: message/rfc822\n\n",
    "Content-Type: multipart/mixed; boundary=x\n\n--x\n",
  )

  rest = each(" - the team", " 9:00 to 17:00 in 2024", " bob@b.org", " now on")
    + each("", "\n", "\nfox\n", "\r\n\r\nfox\r\n", "\n fox\n", "\nFrom - fox\n", "\n>From fox\n")
  (sentence, other) = ("{before}From{rest}", "{before}Till{rest}")
  expect passages_of(sentence) == passages_of(other).map(text => text.replace("till", "from"))
  expect readable(sentence).texts == readable(other).texts.map(text => text.replace("Till", "From"))
}

test "a From header with a space before its colon isn't taken for a separator" {
  expect passages_of(each("", ">From a@b\n") + "From : ann\n\nhi") == ["from: ann", "body: hi"]
}

test "broken, deep and long messages keep their words" {
  expect passages_of("Content-Type: multipart/mixed; boundary=x\n\nlost") == ["body: lost"]

  deep = "Content-Type: message/rfc822\n\n".repeat(500) + "\nbottom"
  expect passages_of(deep).any(passage => passage.ends_with("bottom"))

  many = multipart("mixed", List.filled(10_001, "\nfiller") + ["\nlast"])
  expect passages_of(many).last() == "body: last"
}

type Container = mixed | alternative | related
type Leaf = plain | html | enriched | calendar | broken | picture
type Body = leaf(Leaf) | parts(Container, List<Body>)

fn Body.source(self, boundary: Str) -> Text {
  match self {
    :leaf(:broken) => "Content-Type: multipart/mixed; boundary=lost\n\nfox"
    :leaf(:picture) => "Content-Type: image/png\n\n"
    :leaf(kind) => "Content-Type: text/{kind.name}\n\nfox"
    :parts(kind, inner) => {
      var text = "Content-Type: multipart/{kind.name}; boundary={boundary}_\n\n"
      for part in inner { text.add("--{boundary}_\n{part.source("{boundary}x")}\n") }
      text + "--{boundary}_--\n"
    }
  }
}

test "a message that has text to find in its own parts has text to show" (body: Body) {
  message = body.source("x")
  expect readable(message).texts.any(text => text.contains("fox"))
    == decode(message, none).passages.any(passage => passage.text.contains("fox"))
}

// A version of a letter, and what it should show. If two have text, the higher rank is preferred.
table Version    | kind: Str  | body: Str                                 | shown: Str | rank: Int {
  plain          | "plain"    | "plain"                                   | "plain"    | 2
  html           | "html"     | "<p>page</p>"                             | "page"     | 1
  enriched       | "enriched" | "enriched"                                | "enriched" | 0
  empty          | "plain"    | ""                                        | ""         | 2
  spaces         | "plain"    | " \r\n\t\u{a0}\n"                         | ""         | 2
  invisible      | "plain"    | "\u{200c}\u{34f} \u{ad}"                  | ""         | 2
  empty_page     | "html"     | "<style>p\{}</style><p>&nbsp;<img src=a>" | ""         | 1
  empty_enriched | "enriched" | "\n"                                      | ""         | 0
}

type Wrapper = with_picture | with_blank_part | beside_blank_version

fn Wrapper.around(self, part: Str, boundary: Str) -> Text {
  (kind, other) = match self {
    :with_picture => ("related", "image/png")
    :with_blank_part => ("mixed", "text/html")
    :beside_blank_version => ("alternative", "text/plain")
  }

  multipart(kind, [part, "Content-Type: {other}\n\n"], boundary)
}

fn wrapped(part: Str, wrappers: [Wrapper], prefix: Str) -> Text {
  var text: Text = part
  for depth, wrapper in wrappers { text = wrapper.around(text, "{prefix}{depth}_") }
  text
}

fn Version.source(self) -> Text { "Content-Type: text/{@kind}\n\n{@body}" }

fn words_shown(message: Str) -> List<Text> {
  readable(message).texts.flat_map(text => words.split(text))
}

type Wrappers = List<Wrapper> where it.size <= 3

// A multipart with no parts is a broken one, which is shown as it stands.
type Versions = List<Version> where it.size > 0
type WrappedVersions = List<(Version, Wrappers)> where it.size > 0

test "the best version that has text is shown, with any footer after it" (
  versions: Versions,
  wrappers: Wrappers,
) {
  with_text = versions.filter(version => not version.shown.is_empty())
  best = words.split(with_text.max_by(version => version.rank)?.shown else "")
  alternative = multipart("alternative", versions.map(version => version.source()))
  own = wrapped(alternative, wrappers, "outer")
  expect Set.of(words_shown(own)) == Set.of(best)

  footer = "Content-Type: text/plain\n\nfooter"
  expect words_shown(multipart("mixed", [own, footer])) == best + ["footer"]
}

test "some text is shown if any version has it, however deep it is" (versions: WrappedVersions) {
  parts = versions.map(((version, wrappers)) => wrapped(version.source(), wrappers, "inner"))
  expect words_shown(multipart("alternative", parts)).is_empty()
    == versions.all(((version, _)) => version.shown.is_empty())
}

test "a letter is shown beside other text as an HTML one is, unless it's attached" {
  kind = each("enriched", "richtext", "markdown", "x-amp-html")
  own = "Content-Type: text/html\n{each("", "Content-Disposition: Attachment\n")}\nletter"
  (text, picture) = ("Content-Type: text/plain\n\nother", "Content-Type: image/png\n\n")
  message = multipart("mixed", each([own, text], [text, picture, own], [text, own, text]))
  (as_html, as_kind) = (readable(message), readable(message.replace("html", kind)))
  expect as_kind.texts == as_html.texts
  expect as_kind.headers.size == as_html.headers.size
}

test "a blank version is passed over for text of any kind" {
  blank = each(Version.empty, :empty_page, :empty_enriched).source()
  other = "Content-Type: text/{each("richtext", "calendar")}\n\nfox"
  own = multipart("alternative", each([blank, other], [other, blank]))
  expect readable(own).texts == ["fox"]
  expect readable(multipart("mixed", [own, "\nfooter"])).texts == ["fox", "footer"]
}

test "a uuencoded file is named, and isn't taken for a version's text" {
  (file, page) = ("begin 644 a.bin\n#86)C\n`\nend", "Content-Type: text/html\n\nfox")
  expect readable(multipart("alternative", ["Content-Type: text/plain\n\n{file}", page]))
    == Readable { headers: [("Attachment", "a.bin")], texts: ["fox"] }
  expect words_shown(multipart("mixed", ["Content-Type: text/plain; name=a\n\nred\n{file}\nfox"]))
    == ["red", "fox"]
}

test "what's attached is still named, even in a version that's passed over" {
  blank = multipart("mixed", [Version.empty.source(), "Content-Type: image/png; name=a.png\n\n"])
  invitation = "Content-Type: text/calendar\n\nBEGIN"
  expect readable(multipart("alternative", [blank, "Content-Type: text/html\n\nfox", invitation]))
    == Readable {
      headers: [("Attachment", "a.png"), ("Attachment", "text/calendar")],
      texts: ["fox"],
    }

  expect readable(multipart("mixed", ["\nfox", multipart("alternative", [invitation])]))
    == Readable { headers: [("Attachment", "text/calendar")], texts: ["fox"] }
}

test "the date is the message's own, or else the separator's" {
  received = time.parse("2020-01-01T00:00:00Z")
  expect decode("Date: Tue, 5 Mar 2024 10:00 +0200\n\n", received).summary.date
    == time.parse("2024-03-05T08:00:00Z")
  expect decode("Date: 5 Mar 2024 10:00\n\n", received).summary.date
    == time.parse("2024-03-05T10:00:00Z")
  expect decode("Date: soon\n\n", received).summary.date == received
  expect decode("", none).summary == Summary { date: none, sender: "", subject: "" }
}

const exported_at = Moment.from_seconds(1_709_632_800)

fn date_in(value: [u8]) -> Moment? {
  decode(concat(["Date: ", value, "\n\n"]), exported_at).summary.date
}

// Ways to write 6 March 2019 at 22:05. The zone goes between the two halves.
table Layout | start: Str                          | end: Str {
  standard   | "Wed, 6 Mar 2019 22:05:00"          | ""
  short      | "06-Mar-19 22:05"                   | ""
  english    | "March 6th, 2019 at 10:05 p.m."     | ""
  narrow     | "6 Mar 2019 10:05:00\u{202f}PM"     | ""
  commented  | "(sent (at) 9:00) 6 Mar 2019 22:05" | ""
  fraction   | "6 Mar 2019 22:05:00.000"           | ""
  asctime    | "Wed Mar  6 22:05:00 2019"          | ""
  year_last  | "Wed Mar  6 22:05:00"               | " 2019"
}

const written_at = Moment.from_seconds(1_551_909_900)

table WrittenZone | text: Str                   | minutes_ahead: Int {
  missing         | ""                          | 0
  offset          | "+0130"                     | 90
  known           | "EST"                       | -300
  summer          | "MET DST"                   | 120
  two_digits      | "GMT+01"                    | 60
  one_digit       | "GMT+1"                     | 60
  behind          | "utc-5"                     | -300
  spaced          | "UTC +2"                    | 120
  with_colon      | "GMT+5:30"                  | 330
  with_minutes    | "GMT-330"                   | -210
  ambiguous       | "IST"                       | 0
  in_words        | "Eastern Standard Time"     | 0
  begins_as_known | "West Africa Standard Time" | 0
  begins_as_am    | "America/New_York"          | 0
  quoted          | `"GMT"`                     | 0
  posix           | "EST5EDT"                   | 0
  bare_digit      | "+1"                        | 0
  unsigned        | "0100"                      | 0
  too_far         | "GMT+99"                    | 0
  foreign         | "Mitteleuropäische Zeit"    | 0
}

test "a Date is read in its zone, or else in UTC, however it's laid out" {
  (layout, written) = (each(Layout.all), each(WrittenZone.all))
  remark = each("", " (a remark)", " (left open", "; id=7")
  expect date_in("{layout.start} {written.text}{layout.end}{remark}")
    == written_at - 1m * written.minutes_ahead
}

test "a zone counts even with no space before it" {
  written = each(WrittenZone.all.filter(each_zone => each_zone is not :unsigned))
  expect date_in(each(Layout.standard, :short, :fraction, :asctime).start + written.text)
    == written_at - 1m * written.minutes_ahead
}

type Scrap = zone(WrittenZone) | space | byte(u8)

test "nothing after its day and time moves a Date by a day, or changes one that the parser reads" (
  layout: Layout,
  scraps: List<Scrap>,
) {
  var value = concat([layout.start, layout.end, " "])
  for scrap in scraps {
    match scrap {
      :zone(written) => value.extend(written.text)
      :space | :byte('\n' | '\r') => value.push(' ')
      :byte(byte) => value.push(byte)
    }
  }

  date = date_in(value) else panic("there's a separator to fall back on")
  expect written_at - 24h < date < written_at + 24h
  if value.utf8() is some(text) and zone.parse_email_date(text)?.moment() is some(parsed) {
    expect date == parsed
  }
}

test "a Date whose day or time can't be read is still the separator's" {
  start = each("30 Feb 2019 10:00", "6 Mar 2019 25:00", "6 Mar 2019 10:005", "6 Mar 2019", "10:00")
  expect date_in("{start} {each("GMT+1", "Eastern Standard Time")}") == exported_at
}

test "any bytes can be decoded" (bytes: List<u8>) {
  for passage in decode(bytes, none).passages { _ = words.split(passage.text) }
}
