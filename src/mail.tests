import codec
import time
import ./sample_mail { multipart, passages_of }
import ./words

test "the subject and the addresses are decoded, and other headers are left out" {
  message = """
    Received: by relay
    From: =?utf-8?Q?Ren=C3=A9?= <rene@a.org>
    To: ann@b.org
    To: bob@c.org (Bob
      Stone)
    Subject: =?iso-8859-1?B?Y2Fm6Q==?= at noon

    See you.
    """
  expect passages_of(message) == [
    "subject: café at noon",
    "from: rené rene a org",
    "to: ann b org",
    "to: bob c org bob stone",
    "body: see you",
  ]
}

test "each text part is decoded, and other parts are left out" {
  message = multipart("mixed", [
    multipart("alternative", [
      "Content-Type: text/plain; charset=latin1\nContent-Transfer-Encoding: quoted-printable\n\nna=EF=\nve",
      "Content-Type: text/html\n\n<style>p\{color:red}</style><p>one</p><p>t<b>w</b>o&amp;<br>three",
    ]),
    "Content-Type: image/png\n\nnot words",
    "Content-Type: text/csv; name=a.csv\nContent-Transfer-Encoding: base64\n\n{codec.base64("x,y")}",
  ])
  expect passages_of(message) == ["body: naïve", "body: one two three", "body: x y"]
}

test "an attached message is part of the body" {
  inner = "From: eve@d.org\nSubject: old news\n\nhello"
  attached = each(
    "Content-Type: message/rfc822\n\n{inner}",
    "Content-Type: message/rfc822\nContent-Transfer-Encoding: base64\n\n{codec.base64(inner)}",
  )
  expect passages_of(multipart("mixed", [attached]))
    == ["body: old news", "body: eve d org", "body: hello"]
}

type QuoteDepth = Int where 0 <= it <= 2
type QuoteDepths = List<QuoteDepth> where it.size <= 3

test "old separator lines before a header change nothing, even in an attached message" (
  depths: QuoteDepths,
) {
  before = depths.map(depth => ">".repeat(depth) + "From a@b Tue Mar  5 10:00:00 2024\n").join("")
  inner = "From: eve@d.org\nContent-Transfer-Encoding: base64\n\n{codec.base64("hello")}"
  expect readable(before + inner) == readable(inner)

  attached = "Content-Type: message/rfc822\n"
  encoded = "{attached}Content-Transfer-Encoding: base64\n\n"
  expect passages_of(before + inner) == ["from: eve d org", "body: hello"]
  for message in ["{attached}\n{before}{inner}", encoded + codec.base64(before + inner)] {
    expect passages_of(message) == ["body: eve d org", "body: hello"]
  }
}

test "a sentence is searched and shown the same, wherever it stands, if it begins with From" {
  before = each(
    "",
    "\n",
    "Subject: s\n",
    "Subject: s\n\n",
    "Content-Type: message/rfc822\n\n",
    "Content-Type: multipart/mixed; boundary=x\n\n--x\n",
  )

  rest = each(" - the team", " 9:00 to 17:00 in 2024", " bob@b.org", " now on")
    + each("", "\n", "\nfox\n", "\r\n\r\nfox\r\n", "\n fox\n", "\nFrom - fox\n", "\n>From fox\n")
  (sentence, other) = ("{before}From{rest}", "{before}Till{rest}")
  expect passages_of(sentence) == passages_of(other).map(text => text.replace("till", "from"))
  expect readable(sentence).texts == readable(other).texts.map(text => text.replace("Till", "From"))
}

test "a From header with a space before its colon isn't taken for a separator" {
  expect passages_of(each("", ">From a@b\n") + "From : ann\n\nhi") == ["from: ann", "body: hi"]
}

test "broken, deep and long messages keep their words" {
  expect passages_of("Content-Type: multipart/mixed; boundary=x\n\nlost") == ["body: lost"]

  deep = "Content-Type: message/rfc822\n\n".repeat(500) + "\nbottom"
  expect passages_of(deep).any(passage => passage.ends_with("bottom"))

  many = multipart("mixed", List.filled(10_001, "\nfiller") + ["\nlast"])
  expect passages_of(many).last() == "body: last"
}

test "the date is the message's own, or else the separator's" {
  received = time.parse("2020-01-01T00:00:00Z")
  expect decode("Date: Tue, 5 Mar 2024 10:00 +0200\n\n", received).summary.date
    == time.parse("2024-03-05T08:00:00Z")
  expect decode("Date: 5 Mar 2024 10:00\n\n", received).summary.date
    == time.parse("2024-03-05T10:00:00Z")
  expect decode("Date: soon\n\n", received).summary.date == received
  expect decode("", none).summary == Summary { date: none, sender: "", subject: "" }
}

test "any bytes can be decoded" (bytes: List<u8>) {
  for passage in decode(bytes, none).passages { _ = words.split(passage.text) }
}
