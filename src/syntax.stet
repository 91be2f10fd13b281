// Reads a query as the user types it:
//
//     query = group { "or" group }
//     group = item { ["and"] item }
//     item  = { "not" } [field ":"] ( word | quote words quote | "(" query ")" )
import scan
import ./dates
import ./mail { Field }
import ./postings { Phrase }
import ./query { Query }
import ./words

pub data BadQuery { reason: Text }

const field_name_bytes = ascii_set_where(c => c.is_letter() or c == '-' or c == '_')

// What a word or phrase stands for: words to look for in these fields, or a date.
type Scope = words(List<Field>) | date

pub fn parse(text: Str) -> Query {
  var input = scan.new(text)
  parsed = parse_query(edit input, :words(Field.all)) catch TooDeep {} {
    fail BadQuery { reason: "its parentheses are nested too deeply" }
  }

  if not input.is_at_end() { fail BadQuery { reason: "a ) has no (" } }
  parsed
}

// `scope` is for an item that names no field of its own.
fn parse_query(edit input: scan.Scanner, scope: Scope) -> Query {
  max_depth 500  // This only keeps the stack from overflowing.

  var groups: List<Query> = [parse_group(edit input, scope)]
  while eat_operator(edit input, "or") { groups.push(parse_group(edit input, scope)) }
  any_of(groups)
}

fn parse_group(edit input: scan.Scanner, scope: Scope) -> Query {
  var wanted = List<Query>(), unwanted = List<Query>()
  loop {
    var is_wanted = true
    while eat_operator(edit input, "not") { is_wanted = not is_wanted }
    item = parse_item(edit input, scope)
    if is_wanted { wanted.push(item) } else { unwanted.push(item) }

    skip_spaces(edit input)
    if input.peek() is none | some(')') or is_at_operator(input, "or") { break }
    _ = eat_operator(edit input, "and")
  }

  kept: Query = if wanted.is_empty() { :everything } else { all_of(wanted) }
  if unwanted.is_empty() { kept } else { :without(kept, any_of(unwanted)) }
}

fn parse_item(edit input: scan.Scanner, outer: Scope) -> Query {
  scope = eat_field(edit input) else outer
  skip_spaces(edit input)
  if input.eat("(") {
    inner = parse_query(edit input, scope)
    if not input.eat(")") { fail BadQuery { reason: "a ( has no )" } }
    return inner
  }

  text = eat_text(edit input)
  match scope {
    :words(fields) => phrase_in(fields, text)
    :date => :dated(dates.parse(text) catch e { fail BadQuery { reason: "\"{text}\" {e.reason}" } })
  }
}

fn phrase_in(fields: [Field], text: Str) -> Query {
  found = words.split(text)
  any_of(fields.map(field => {
    phrase = Phrase.of(found.map(word => postings.term_for(field, word)))
      else fail BadQuery { reason: "\"{text}\" has no letters or digits to search for" }
    Query.phrase(phrase)
  }))
}

fn eat_field(edit input: scan.Scanner) -> Scope? {
  skip_spaces(edit input)
  var ahead = input
  name = ahead.eat_while(field_name_bytes)
  if name.is_empty() or not ahead.eat(":") { return none }

  input = ahead
  if name.equals_no_case_ascii("date") { return :date }

  field = Field.from_name(name.lower_ascii().replace("-", "_")) else {
    known = Field.all.map(each => each.name.replace("_", "-")).join(", ") + ", date"
    fail BadQuery { reason: "{name}: isn't a field ({known}). To search for it, put it in quotes" }
  }

  :words([field])
}

// Reads a quoted phrase, or an unquoted run of text such as ann@example.com.
fn eat_text(edit input: scan.Scanner) -> Text {
  if input.peek() is some(opening) and is_quote(opening) {
    _ = input.next()

    // Curly quotes are punctuation inside straight ones.
    quoted = input.eat_chars_while(c => if opening == '"' { c != '"' } else { not is_quote(c) })
    if input.next() is none { fail BadQuery { reason: "a quote isn't closed" } }
    return quoted
  }

  text = eat_unquoted(edit input)
  if text.is_empty() { fail BadQuery { reason: "a word is missing" } }
  if text.lower_ascii() is "and" | "or" | "not" {
    fail BadQuery {
      reason: "a word is missing before \"{text}\". To search for it, put it in quotes",
    }
  }

  // Other programs take a dash or a ! to mean "not", and dropping it would find the opposite.
  if text.bytes.decode_char(0) is some((first, _)) and is_dash(first) {
    fail BadQuery { reason: "write \"not\" in place of the dash in {text}" }
  }

  if text.starts_with("!") {
    fail BadQuery { reason: "write \"not\" in place of the ! in {text}" }
  }

  // Dropping a wildcard would look for part of a word, and find nothing.
  if words.has_word_followed_by(text, '*') {
    fail BadQuery { reason: "there are no wildcards, so write whole words in place of {text}" }
  }

  text
}

fn eat_unquoted(edit input: scan.Scanner) -> Text {
  input.eat_chars_while(c => not c.is_space() and c is not '(' | ')' and not is_quote(c))
}

fn is_quote(c: Char) -> Bool { c is '"' | '“' | '”' | '„' }

// Autocorrection and pasting turn a hyphen into one of the others.
fn is_dash(c: Char) -> Bool { c is '-' | '\u{2010}'..='\u{2015}' | '\u{2212}' | '\u{ff0d}' }

fn skip_spaces(edit input: scan.Scanner) { _ = input.eat_chars_while(c => c.is_space()) }

fn is_at_operator(input: scan.Scanner, name: Str) -> Bool {
  var ahead = input
  eat_operator(edit ahead, name)
}

fn eat_operator(edit input: scan.Scanner, name: Str) -> Bool {
  var ahead = input
  skip_spaces(edit ahead)
  if not eat_unquoted(edit ahead).equals_no_case_ascii(name) { return false }
  input = ahead
  true
}

// These two join by halves, so that a long query doesn't make a deep tree.
fn all_of(queries: [Query]) -> Query {
  require not queries.is_empty()

  half = queries.size / 2
  if half == 0 { queries[0] } else { :both(all_of(queries[..half]), all_of(queries[half..])) }
}

fn any_of(queries: [Query]) -> Query {
  require not queries.is_empty()

  half = queries.size / 2
  if half == 0 { queries[0] } else { :either(any_of(queries[..half]), any_of(queries[half..])) }
}
