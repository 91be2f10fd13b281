test "punctuation separates words, and case is dropped" {
  expect split("Re: Lunch, at 12?") == ["re", "lunch", "at", "12"]
  expect split("Ann.Lee@example.com") == ["ann", "lee", "example", "com"]
  expect split("it’s Acme™—now") == ["it", "s", "acme", "now"]
  expect split(" … ").is_empty()
  expect split("").is_empty()
}

test "a word has one spelling, however it's encoded" {
  expect split("CAFÉ cafe\u{301} cafe") == ["café", "café", "cafe"]
  expect split("Straße STRASSE") == ["strasse", "strasse"]
  expect split("ΟΔΟΣ οδος") == ["οδοσ", "οδοσ"]
  expect split("ﬁle Ｆｉｌｅ fi\u{ad}le") == ["file", "file", "file"]
}

test "each character of a script without spaces is a word" {
  expect split("東京タワー2F") == ["東", "京", "タ", "ワ", "ー", "2f"]
  expect split("か\u{3099}が") == ["が", "が"]
  expect split(each("กข", "ກຂ", "កខ", "ကခ", "ひら", "カタ")).size == 2
  expect split("안녕 하세요") == ["안녕", "하세요"]
}

test "half-width kana are the same words as full-width ones" {
  expect split("ﾃﾞｰﾀ ｺﾋﾟｰOK") == ["デ", "ー", "タ", "コ", "ピ", "ー", "ok"]
}

test "Turkish words are found in either case" {
  expect split("İstanbul İSTANBUL ISTANBUL") == split("istanbul istanbul istanbul")
  expect split("IŞIK") == split("ışık")
}

fn is_letter_or_digit(c: Char) -> Bool { role_of(c) is :letter | :whole_word }

test "no letter's case or encoding changes the words around it" {
  var differing = List<Text>()
  for code in 0..0x20000 {
    c = Char.of(u32(code)) else continue
    if not is_letter_or_digit(c) { continue }

    for text in ["{c}", "a{c}b", "カ{c}カ"] {
      spellings = [unicode.upper(text), unicode.lower(text), unicode.nfkc(text), unicode.nfkd(text)]
      if spellings.any(other => split(other) != split(text)) { differing.push(text) }
    }
  }

  expect (differing.size, differing.first_items(20).join(" ")) == (0, "")
}

test "the shortcut for ASCII finds the same words" (text: Text) {
  var expected = List<Text>()
  each_unicode_word(text, word => expected.push(word))
  expect split(text) == expected
}
