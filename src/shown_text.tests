import ./mail { decode, readable, Readable }
import ./sample_mail { multipart }
import ./words

type Container = mixed | alternative | related
type Leaf = plain | html | enriched | calendar | broken | picture
type Body = leaf(Leaf) | parts(Container, List<Body>)

fn Body.source(self, boundary: Str) -> Text {
  match self {
    :leaf(:broken) => "Content-Type: multipart/mixed; boundary=lost\n\nfox"
    :leaf(:picture) => "Content-Type: image/png\n\n"
    :leaf(kind) => "Content-Type: text/{kind.name}\n\nfox"
    :parts(kind, inner) => {
      var text = "Content-Type: multipart/{kind.name}; boundary={boundary}_\n\n"
      for part in inner { text.add("--{boundary}_\n{part.source("{boundary}x")}\n") }
      text + "--{boundary}_--\n"
    }
  }
}

test "a message that has text to find in its own parts has text to show" (body: Body) {
  message = body.source("x")
  expect readable(message).texts.any(text => text.contains("fox"))
    == decode(message, none).passages.any(passage => passage.text.contains("fox"))
}

// A version of a letter, and what it should show. If two have text, the higher rank is preferred.
table Version    | kind: Str  | body: Str                                 | shown: Str | rank: Int {
  plain          | "plain"    | "plain"                                   | "plain"    | 2
  html           | "html"     | "<p>page</p>"                             | "page"     | 1
  enriched       | "enriched" | "enriched"                                | "enriched" | 0
  empty          | "plain"    | ""                                        | ""         | 2
  spaces         | "plain"    | " \r\n\t\u{a0}\n"                         | ""         | 2
  invisible      | "plain"    | "\u{200c}\u{34f} \u{ad}"                  | ""         | 2
  empty_page     | "html"     | "<style>p\{}</style><p>&nbsp;<img src=a>" | ""         | 1
  empty_enriched | "enriched" | "\n"                                      | ""         | 0
}

type Wrapper = with_picture | with_blank_part | beside_blank_version

fn Wrapper.around(self, part: Str, boundary: Str) -> Text {
  (kind, other) = match self {
    :with_picture => ("related", "image/png")
    :with_blank_part => ("mixed", "text/html")
    :beside_blank_version => ("alternative", "text/plain")
  }

  multipart(kind, [part, "Content-Type: {other}\n\n"], boundary)
}

fn wrapped(part: Str, wrappers: [Wrapper], prefix: Str) -> Text {
  var text: Text = part
  for depth, wrapper in wrappers { text = wrapper.around(text, "{prefix}{depth}_") }
  text
}

fn Version.source(self) -> Text { "Content-Type: text/{@kind}\n\n{@body}" }

fn words_shown(message: Str) -> List<Text> {
  readable(message).texts.flat_map(text => words.split(text))
}

type Wrappers = List<Wrapper> where it.size <= 3

// A multipart with no parts is a broken one, which is shown as it stands.
type Versions = List<Version> where it.size > 0
type WrappedVersions = List<(Version, Wrappers)> where it.size > 0

test "the best version that has text is shown, with any footer after it" (
  versions: Versions,
  wrappers: Wrappers,
) {
  with_text = versions.filter(version => not version.shown.is_empty())
  best = words.split(with_text.max_by(version => version.rank)?.shown else "")
  alternative = multipart("alternative", versions.map(version => version.source()))
  own = wrapped(alternative, wrappers, "outer")
  expect Set.of(words_shown(own)) == Set.of(best)

  footer = "Content-Type: text/plain\n\nfooter"
  expect words_shown(multipart("mixed", [own, footer])) == best + ["footer"]
}

test "some text is shown if any version has it, however deep it is" (versions: WrappedVersions) {
  parts = versions.map(((version, wrappers)) => wrapped(version.source(), wrappers, "inner"))
  expect words_shown(multipart("alternative", parts)).is_empty()
    == versions.all(((version, _)) => version.shown.is_empty())
}

test "a letter is shown beside other text as an HTML one is, unless it's attached" {
  kind = each("enriched", "richtext", "markdown", "x-amp-html")
  own = "Content-Type: text/html\n{each("", "Content-Disposition: Attachment\n")}\nletter"
  (text, picture) = ("Content-Type: text/plain\n\nother", "Content-Type: image/png\n\n")
  message = multipart("mixed", each([own, text], [text, picture, own], [text, own, text]))
  (as_html, as_kind) = (readable(message), readable(message.replace("html", kind)))
  expect as_kind.texts == as_html.texts
  expect as_kind.headers.size == as_html.headers.size
}

test "a blank version is passed over for text of any kind" {
  blank = each(Version.empty, :empty_page, :empty_enriched).source()
  other = "Content-Type: text/{each("richtext", "calendar")}\n\nfox"
  own = multipart("alternative", each([blank, other], [other, blank]))
  expect readable(own).texts == ["fox"]
  expect readable(multipart("mixed", [own, "\nfooter"])).texts == ["fox", "footer"]
}

test "with no plain or HTML part, every version that has text is shown" {
  blank = Version.empty_enriched.source()
  versions = [Version.enriched.source(), blank, "Content-Type: text/calendar\n\nBEGIN"]
  expect readable(multipart("alternative", versions))
    == Readable { headers: [], texts: ["enriched", "BEGIN"] }
  expect readable(multipart("alternative", [blank, blank])).texts == ["\n", "\n"]
}

test "a uuencoded file is named, and isn't taken for a version's text" {
  (file, page) = ("begin 644 a.bin\n#86)C\n`\nend", "Content-Type: text/html\n\nfox")
  expect readable(multipart("alternative", ["Content-Type: text/plain\n\n{file}", page]))
    == Readable { headers: [("Attachment", "a.bin")], texts: ["fox"] }
  expect words_shown(multipart("mixed", ["Content-Type: text/plain; name=a\n\nred\n{file}\nfox"]))
    == ["red", "fox"]
}

test "what's attached is still named, even in a version that's passed over" {
  blank = multipart("mixed", [Version.empty.source(), "Content-Type: image/png; name=a.png\n\n"])
  invitation = "Content-Type: text/calendar\n\nBEGIN"
  expect readable(multipart("alternative", [blank, "Content-Type: text/html\n\nfox", invitation]))
    == Readable {
      headers: [("Attachment", "a.png"), ("Attachment", "text/calendar")],
      texts: ["fox"],
    }

  expect readable(multipart("mixed", ["\nfox", multipart("alternative", [invitation])]))
    == Readable { headers: [("Attachment", "text/calendar")], texts: ["fox"] }
}
