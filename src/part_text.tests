import ./mail { decode }
import ./sample_mail { passages_of }

test "HTML for AMP or for a watch is read as HTML" {
  kind = each("text/x-amp-html", "text/watch-html")
  expect passages_of("Content-Type: {kind}\n\n<style>p\{color:red}</style><p>caf&eacute;</p>")
    == ["body: café"]
}

test "a word that the sender's program wrapped is put together again" {
  expect passages_of("Content-Type: text/plain; format=flowed; DelSp=Yes\n\nDampf \nschiff  \nahoi")
    == ["body: dampfschiff ahoi"]
  expect passages_of("Content-Type: text/plain; format=flowed\n\nDampf \nschiff")
    == ["body: dampf schiff"]
}

test "a wrapped line doesn't run into a signature, or into another level of quoting" {
  expect unwrapped("> red \nfox \n-- \nAnn") == "> red\nfox\n-- \nAnn"
}

table Piece | text: Str {
  letter    | "x"
  accented  | "é"
  space     | " "
  quote     | ">"
}

type QuoteDepth = Int where 0 <= it <= 2

// Each piece says whether the line is wrapped after it.
data Paragraph { depth: QuoteDepth, pieces: List<(Piece, Bool)> }

test "text reads as it was written, wherever its lines were wrapped" (paragraphs: List<Paragraph>) {
  line_end = each("\n", "\r\n")
  var sent = "", written = ""
  for paragraph in paragraphs {
    quotes = ">".repeat(paragraph.depth)
    sent.add("{quotes} ")
    if paragraph.depth > 0 { written.add("{quotes} ") }
    for (piece, is_wrapped) in paragraph.pieces {
      sent.add(piece.text)
      written.add(piece.text)
      if is_wrapped { sent.add(" {line_end}{quotes} ") }
    }

    sent.add(".{line_end}")
    written.add(".\n")
  }

  message = "Content-Type: text/plain; charset=utf-8; format=flowed; delsp=yes\n\n{sent}"
  expect decode(message, none).passages.map(passage => passage.text.lines().join("\n"))
    == [written.lines().join("\n")]
}
