import zone

// Returns the numbers of the messages that a query finds, out of these.
fn found_in(messages: [Text], text: Str) -> List<Int> {
  var index = postings.Postings.new()
  decoded = messages.map(message => mail.decode(message, none))
  for message in decoded { _ = index.add_message(message.passages) }
  days = decoded.map(message => dates.day_of(message.summary.date, zone.Zone.new_utc()))
  parse(text).find(index, days).keys().sorted()
}

// In a message's number, 1 stands for the word a, 2 for b and 4 for c.
const combinations: List<Text> = ["", "a", "b", "a b", "c", "a c", "b c", "a b c"]

fn found(text: Str) -> List<Int> { found_in(combinations, text) }

test "not binds tightest, then and, then or" {
  expect found(each("a b", "a and b", "A AND(b)", "a\u{3000}b")) == [3, 7]
  expect found("a or b c") == [1, 3, 5, 6, 7]
  expect found("(a or b) c") == [5, 6, 7]
  expect found(each("a not b", "a and not b", "not b a")) == [1, 5]
  expect found("not a or b") == [0, 2, 3, 4, 6, 7]
  expect found(each("not (a or b)", "not a not b")) == [0, 4]
  expect found("not not a") == [1, 3, 5, 7]
}

test "quotes and punctuation make a phrase" {
  expect found(each(`"a c"`, "a-c", "a@c")) == [5]
  expect found_in(["this or that", "nothing"], `"or"`) == [0]
  expect found_in(["this or that", "nothing"], "nothing") == [1]
  expect found_in(["at 10:30", "30 or 10"], "10:30") == [0]
}

test "a field covers the word, phrase or parentheses after it" {
  messages: List<Text> = [
    "From: Ann Lee <ann@a.org>\nSubject: Re: lunch\n\nBob",
    "From: bob@b.org\nReply-To: ann@a.org\n\nlunch",
  ]
  expect found_in(messages, "ann lunch") == [0, 1]
  expect found_in(messages, each("from:ann", "From: ann@a.org", `from:"ann lee"`)) == [0]
  expect found_in(messages, "subject:re:lunch") == [0]
  expect found_in(messages, each("reply-to:ann", "from:bob lunch", "from:(not ann)")) == [1]
  expect found_in(messages, "from:(ann or body:lunch)") == [0, 1]
  expect found_in(messages, "from:(ann lunch)").is_empty()
}

test "each field finds its own header, and no other" {
  names: List<Text> = ["subject", "from", "sender", "reply-to", "to", "cc", "bcc"]
  messages = names.map(name => "{name}: fox\n\n") + ["\nfox", "X-Mailer: fox\n\n"]
  for i, name in names + ["body"] { expect found_in(messages, "{name}:fox") == [i] }
  expect found_in(messages, "fox") == [0, 1, 2, 3, 4, 5, 6, 7]
}

test "date is written like any field" {
  messages: List<Text> = [
    "Date: 1 Jun 2019 09:00 +0000\nFrom: ann\n\n2024",
    "Date: 5 Mar 2024 09:00 +0000\nFrom: ann\n\nnone",
    "Date: 6 Mar 2024 09:00 +0000\nFrom: bob\n\ndate",
    "From: bob\n\n",
  ]
  expect found_in(messages, each("date:2024", "DATE: 2024-03", `date:"2020.."`, "date:“2024”"))
    == [1, 2]
  expect found_in(messages, "from:ann date:(2019 or 2022..)") == [0, 1]
  expect found_in(messages, each("not date:2024", "date:(not 2024)")) == [0, 3]
  expect found_in(messages, each("date:none", "not date:0000..")) == [3]
  expect found_in(messages, each("date:(2024 from:ann)", "from:(ann date:2024)", "none")) == [1]
  expect found_in(messages, each("2024", "date:(body:2024)", "date:2019 2024")) == [0]
  expect found_in(messages, each("date", "date:(2024 and 2024-03-06..)")) == [2]
}

fn reason_for(text: Str) -> Text {
  _ = parse(text) catch e { return e.reason }
  "accepted"
}

test "a mistake is refused with its reason" {
  expect reason_for(each("", "a or", "a and", "not", "()", "from:")) == "a word is missing"
  expect reason_for(each("or a", "a and or b", "from:or"))
    .starts_with(`a word is missing before "or"`)
  expect reason_for("(a") == "a ( has no )"
  expect reason_for("a)") == "a ) has no ("
  expect reason_for(`"a`) == "a quote isn't closed"
  expect reason_for("a | b") == `"|" has no letters or digits to search for`
  expect reason_for("form:ann").starts_with("form: isn't a field (subject, from, ")
  expect reason_for("a -b") == `write "not" in place of the dash in -b`
  expect reason_for("(".repeat(100_000)) == "its parentheses are nested too deeply"
}

test "a bad date is refused by name, wherever it stands" {
  value = each("2024-3", "2023-02-29", "2021..2019", "..", "fox", "2024*", "-2024", "from:ann")
  query = each("date:{value}", "a or not date:\"{value}\"", "from:(a date:(2024 or date:{value}))")
  expect reason_for(query).contains(value)
}

test "a bad date's reason says what's wrong with it" {
  expect reason_for("date:24").starts_with(`"24" isn't a date. Write 2024, `)
  expect reason_for("date:2023-02-29") == `"2023-02-29" isn't in the calendar`
  expect reason_for("date:2021..2019") == `"2021..2019" ends before it begins`
  expect reason_for("day:2024").contains("body, date)")
}

test "any text is parsed or refused" (text: Text) { _ = reason_for(text) }

// Returns the query, or the reason that it's refused.
fn reading_of(text: Str) -> (Query?, Text) {
  (parse(text) catch _ { none }, reason_for(text))
}

table Quote | text: Str {
  straight  | "\""
  left      | "“"
  right     | "”"
  low       | "„"
}

table Scrap | text: Str {
  word      | "a"
  two_words | "b c"
  space     | " "
  field     | "subject:"
  either    | "or"
  negation  | "not"
  open      | "("
  close     | ")"
  marks     | "!-a*"
}

type Piece = unquoted(Scrap) | quoted(Quote, List<Scrap>, Quote)

test "a query means the same in curly quotes as in straight ones" (
  pieces: List<Piece>,
  unclosed: Quote?,
) {
  var curly = "", straight = ""
  for piece in pieces {
    match piece {
      :unquoted(scrap) => {
        curly.add(scrap.text)
        straight.add(scrap.text)
      }
      :quoted(opening, scraps, closing) => {
        inside = scraps.map(scrap => scrap.text).join("")
        curly.add("{opening.text}{inside}{if opening is :straight { `"` } else { closing.text }}")
        straight.add("\"{inside}\"")
      }
    }
  }

  expect reading_of(curly) == reading_of(straight)
  if unclosed is some(quote) {
    expect reading_of("{curly}{quote.text}a") == reading_of("{straight}\"a")
  }
}

test "any quote ends a curly phrase, wherever it begins, and only a straight one ends the others" {
  (opening, other) = (each("“", "”", "„"), each(Quote.all).text)
  before = each("", "c ", "c", "not", "body:", "(c)")
  expect parse("{before}{opening}a b{other}c a") == parse("{before}\"a b\"c a")
  expect parse("{before}\"a{opening}b\"") == parse("{before}\"a b\"")
  expect reason_for(each("{before}{opening}a b", "{before}\"a b{opening}"))
    == "a quote isn't closed"
}

// `is_in_word` is whether a * after it would follow a letter or digit. It's none for what belongs
// to the character before it.
table Glyph   | text: Str | is_in_word: Bool? {
  letter      | "x"       | true
  digit       | "7"       | true
  accented    | "É"       | true
  han         | "東"      | true
  accent      | "\u{301}" | none
  vowel_sign  | "\u{940}" | none
  soft_hyphen | "\u{ad}"  | none
  at          | "@"       | false
  symbol      | "™"       | false
  exclamation | "!"       | false
  star        | "*"       | false
}

type Glyphs = List<Glyph> where it.size <= 6

test "a word is refused just if its ! or * could mean something, and a phrase never is" (
  start: Glyphs,
) {
  (before, after) = each(("", ""), ("a not ", " b"), ("from:", ""), ("(", ")"), (`"a"`, "“b”"))
  var word = "", is_in_word = false, has_wildcard = false
  for glyph in start {
    word.add(glyph.text)
    if glyph is :star and is_in_word { has_wildcard = true }
    is_in_word = glyph.is_in_word else is_in_word
  }

  if not start.any(glyph => glyph.is_in_word == true) { word.add("x") }
  (opening, closing) = each((`"`, `"`), ("“", "”"))
  quoted = parse("{before}{opening}{word}{closing}{after}")
  expect quoted == parse("{before}\"{word.replace("!", " ").replace("*", " ")}\"{after}")

  unquoted = before + word + after
  if word.starts_with("!") {
    expect reason_for(unquoted).starts_with(`write "not"`)
  } else if has_wildcard {
    expect reason_for(unquoted).starts_with("there are no wildcards")
  } else {
    expect parse(unquoted) == quoted
  }
}

test "a ! before a phrase, a field or a parenthesis is refused too" {
  expect reason_for(each(`!"a b"`, "!from:a", "!(a or b)", "a ! b")).starts_with(`write "not"`)
}

const dashes: List<Text> = [
  "\u{2010}",
  "\u{2011}",
  "\u{2012}",
  "\u{2013}",
  "\u{2014}",
  "\u{2015}",
  "\u{2212}",
  "\u{ff0d}",
]

test "any dash is refused wherever a word could begin, and is punctuation anywhere else" {
  dash = each(dashes + ["-"])
  for before in ["", "a ", "a not ", "a or ", "from:", "date:", `"a"`, "(a)"] {
    for after in ["b", " b", `"b c"`, "(b)", "from:b", "2024"] {
      expect reading_of(before + dash + after).0 is none
      expect reading_of("({before}{dash}{after})").0 is none
    }
  }

  expect parse(each("a{dash}b", "a{dash}b{dash}", "\"{dash}a {dash}b\"", "“{dash}a b”"))
    == parse(`"a b"`)
}

type Letter = a | b | c
type Formula = word(Letter) | all(Formula, Formula) | some_of(Formula, Formula) | negated(Formula)

fn Formula.typed(self) -> Text {
  match self {
    :word(letter) => letter.name
    :all(left, right) => "{left.typed()} {right.typed()}"
    :some_of(left, right) => "({left.typed()} or {right.typed()})"
    :negated(inner) => "not ({inner.typed()})"
  }
}

fn Formula.is_true_of(self, message: Str) -> Bool {
  match self {
    :word(letter) => message.contains(letter.name)
    :all(left, right) => left.is_true_of(message) and right.is_true_of(message)
    :some_of(left, right) => left.is_true_of(message) or right.is_true_of(message)
    :negated(inner) => not inner.is_true_of(message)
  }
}

test "a query finds the messages that it's true of" (formula: Formula) {
  expect found(formula.typed()).map(number => combinations[number])
    == combinations.filter(message => formula.is_true_of(message))
}
