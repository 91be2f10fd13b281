fn body(text: Str) -> mail.Passage { mail.Passage { field: :body, text } }

fn found(postings: Postings, field: mail.Field, phrase: Str) -> List<Int> {
  postings.messages_with(phrase.words().map(word => term_for(field, word))).keys().sorted()
}

test "a phrase needs its words in order, with nothing between them" {
  var postings = Postings.new()
  for text in ["red fox", "fox red", "red old fox", "a Red,\nfox!", "red red red fox"] {
    _ = postings.add_message([body(text)])
  }

  expect found(postings, :body, "red fox") == [0, 3, 4]
  expect found(postings, :body, "red red fox") == [4]
  expect found(postings, :body, "fox") == [0, 1, 2, 3, 4]
  expect found(postings, :body, "red dog").is_empty()
  expect found(postings, :subject, "red fox").is_empty()
}

test "a phrase doesn't run from one field, part or message into the next" {
  var postings = Postings.new()
  _ = postings.add_message([mail.Passage { field: :subject, text: "red" }, body("fox")])
  _ = postings.add_message([body("red"), body("fox")])
  _ = postings.add_message([body("red")])
  _ = postings.add_message([])
  _ = postings.add_message([body("fox")])
  expect found(postings, each(mail.Field.all), "red fox").is_empty()
  expect found(postings, :body, "fox") == [0, 1, 4]
}

type Word = red | fox
data Written { is_subject: Bool, words: List<Word> }

fn text_of(written: [Word]) -> Text { written.map(word => word.name).join(" ") }

test "a phrase finds the messages that have it in one passage" (
  messages: List<List<Written>>,
  first: Word,
  rest: List<Word>,
) {
  phrase = text_of([first] + rest)
  var postings = Postings.new(), expected = List<Int>()
  for number, passages in messages {
    _ = postings.add_message(passages.map(written => mail.Passage {
      field: if written.is_subject { :subject } else { :body },
      text: text_of(written.words),
    }))

    if passages.any(written => written.is_subject and text_of(written.words).contains(phrase)) {
      expected.push(number)
    }
  }

  expect found(postings, :subject, phrase) == expected
}

test "saved positions have to ascend, and leave the last one empty" {
  expect Postings.restore(Map.of_pairs([("body:red", [0, 2])]), [0], 4) is not none
  damaged: List<Size> = each([2, 0], [1, 1], [0, 3], [0, 4])
  expect Postings.restore(Map.of_pairs([("body:red", damaged)]), [0], 4) is none
}

test "saved messages have to start in order, and not after the end" {
  expect Postings.restore(Map(), [0, 0, 2, 4], 4) is not none
  damaged: List<Size> = each([0, 2, 1], [0, 5])
  expect Postings.restore(Map(), damaged, 4) is none
}

test "each word takes the next position, and each passage leaves one empty" {
  var postings = Postings.new()
  _ = postings.add_message([mail.Passage { field: :subject, text: "Red" }, body("red, fox")])
  _ = postings.add_message([])
  _ = postings.add_message([body(""), body("fox")])
  expect postings.positions
    == Map.of_pairs([("subject:red", [0]), ("body:red", [2]), ("body:fox", [3, 6])])
  expect postings.message_starts == [0, 5, 5] and postings.end == 8
}
