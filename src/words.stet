// Splits text into words. Mail and queries both go through here, so they agree on what a word is.
import unicode

const ascii_separators = ascii_set_where(c => c < 0x80 and not c.is_letter() and not c.is_digit())
const ascii_word_bytes = ascii_set_where(c => c.is_letter() or c.is_digit())

// What a character does in a word.
type Role =
  | letter      // begins or continues a word
  | mark        // belongs to the character before it, as an accent does
  | whole_word  // is a word by itself, since its script has no spaces
  | invisible   // is left out, as a soft hyphen is
  | separator

fn role_of(c: Char) -> Role {
  if unicode.is_default_ignorable(c) { return :invisible }

  match unicode.category(c) {
    :nonspacing_mark | :spacing_mark => :mark
    :uppercase_letter | :lowercase_letter | :titlecase_letter | :decimal_number => :letter
    :modifier_letter | :other_letter | :letter_number => if is_written_without_spaces(c) {
      :whole_word
    } else {
      :letter
    }
    else => :separator
  }
}

fn is_written_without_spaces(c: Char) -> Bool {
  // The long vowel sign is used by both kinds of kana, so Unicode gives it no script.
  c == 'ー' or unicode.script(c) is :han | :hiragana | :katakana | :thai | :lao | :khmer | :myanmar
}

// Calls `found` with each word of `text`, in order and without case.
pub fn each_word(text: Str, found: fn(Str)) {
  var word = "", at = text.bytes.skip(0, ascii_separators)
  while at < text.size {
    var end = text.bytes.skip(at, ascii_word_bytes)
    if end == text.size or text[end] < 0x80 {
      // Most mail is ASCII, which needs no tables and no allocation.
      word.clear()
      for c in text[at..end].chars { word.push_char(c.lower_ascii()) }
      found(word)
    } else {
      while end < text.size and not ascii_separators.has(text[end]) { end += 1 }
      each_unicode_word(text[at..end], found)
    }

    at = text.bytes.skip(end, ascii_separators)
  }
}

// Folding comes after the split at separators, or it would turn symbols such as ™ into letters. It
// comes before the split into words, since it can change a character's role, as it does ﾞ's.
fn each_unicode_word(text: Str, found: fn(Str)) {
  var run = ""
  for c in text.chars {
    match role_of(c) {
      :letter | :mark | :whole_word => run.push_char(c)
      :invisible => {}
      :separator => if not run.is_empty() {
        each_folded_word(folded(run), found)
        run.clear()
      }
    }
  }

  each_folded_word(folded(run), found)
}

fn each_folded_word(text: Str, found: fn(Str)) {
  var word = "", is_whole = false
  for c in text.chars {
    role = role_of(c)
    ends_word = role is :separator | :whole_word or (role is :letter and is_whole)
    if ends_word and not word.is_empty() {
      found(word)
      word.clear()
    }

    match role {
      :letter | :whole_word => {
        word.push_char(c)
        is_whole = role is :whole_word
      }
      :mark => if not word.is_empty() { word.push_char(c) }
      :invisible | :separator => {}
    }
  }

  if not word.is_empty() { found(word) }
}

// Gives one spelling to texts that differ only in case, or in how their characters are encoded.
fn folded(text: Str) -> Text {
  // Turkish pairs I with ı and İ with i, and other languages pair I with i, so all four are one.
  caseless = unicode.fold_full(unicode.nfkc(text)).replace("ı", "i").replace("i\u{307}", "i")
  unicode.nfkc(caseless)
}

// Whether `sign` comes straight after a letter or digit, or after the accents on one.
pub fn has_word_followed_by(text: Str, sign: Char) -> Bool {
  var is_in_word = false
  for c in text.chars {
    if c == sign and is_in_word { return true }
    match role_of(c) {
      :letter | :whole_word => is_in_word = true
      :separator => is_in_word = false
      :mark | :invisible => {}
    }
  }

  false
}

pub fn split(text: Str) -> List<Text> {
  var words = List<Text>()
  each_word(text, word => words.push(word))
  words
}
