import ./mail

fn word(text: Str) -> Query { :phrase([postings.term_for(:body, text)]) }

fn found(query: Query) -> List<Int> {
  var index = Postings.new()
  for text in ["", "red", "fox", "red fox"] {
    _ = index.add_message([mail.Passage { field: :body, text }])
  }

  query.find(index, []).keys().sorted()
}

test "the operators are intersection, union and difference" {
  expect found(:both(word("red"), word("fox"))) == [3]
  expect found(:either(word("red"), word("fox"))) == [1, 2, 3]
  expect found(:without(word("red"), word("fox"))) == [1]
  expect found(:without(:everything, word("fox"))) == [0, 1]
}

test "a query names each of its terms once" {
  query: Query = :without(:either(word("red"), word("fox")), :both(word("red"), word("dog")))
  expect query.terms() == Set.of(["body:red", "body:fox", "body:dog"])
}
