test "a word has one spelling, however its marks were typed" {
  typed = each("ẹ́", "e\u{323}\u{301}", "e\u{301}\u{323}", "é\u{323}", "Ẹ\u{301}", "E\u{323}\u{341}")
  expect spelling(typed) == "\u{1eb9}\u{301}"
}

expect spelling("ƊAN ’Ya’ya") == "ɗan 'ya'ya"
expect Set.of(["oko", "ọkọ", "ọkọ̀", "ọkọ́"].map(word => spelling(word))).size == 4

expect find("“Bàbá, wá!”\nÓ dé… (lónìí).", false) == ["bàbá", "wá", "ó", "dé", "lónìí"]
expect find("Ọ na-eri nri n’ụlọ.", false) == ["ọ", "na-eri", "nri", "n'ụlọ"]
expect find("‘Wá’ - bàbá--wá—dé", false) == ["wá", "bàbá", "wá", "dé"]
expect find("’Ya’ya, ' sa'a", true) == ["'ya'ya", "sa'a"]
expect find("ba´ 3 a\u{200b}b \u{301}a", false) == ["ba´", "3", "a\u{200b}b", "\u{301}a"]
expect find("a\u{a0}b\r\nd\te", false) == ["a", "b", "d", "e"]
expect find(" ... -- ", false).is_empty()
expect find("a & b, 5% a/b a_b", false) == ["a", "&", "b", "5%", "a/b", "a_b"]
expect find("«a»; [b]: \"d\"? e\u{60c} f\u{61f}", false) == ["a", "b", "d", "e", "f"]

test "of a keyboard's characters, only stops, brackets, dashes and quotation marks go uncounted" {
  for byte in u8('!')..=u8('~') {
    typed = "{Char(byte)}"
    expect find(typed, false).is_empty() == `.,;:!?()[]{}-"'`.contains(typed)
  }
}

test "of all Unicode's quotation marks, none that looks like an apostrophe is dropped from a word" {
  var dropped = ""
  for code in u32(0)..=u32(0x10ffff) {
    c = Char.of(code) else continue
    if unicode.category(c) is not :initial_punctuation | :final_punctuation { continue }
    if find("{c}ya", true) != ["'ya"] { dropped.push_char(c) }
  }

  expect dropped == "«»“”\u{201f}‹›⸂⸃⸄⸅⸉⸊⸌⸍⸜⸝⸠⸡"
}

fn letters_and_marks(text: Str) -> List<Char> {
  unicode.nfd(text).char_list().filter(c => unicode.is_letter(c) or is_mark(c))
}

table Key    | typed: Str {
  e          | "e"
  dotted_o   | "Ọ"
  underdot   | "\u{323}"
  acute      | "\u{301}"
  space      | " "
  hyphen     | "-"
  apostrophe | "’"
  stop       | "."
}

test "finding words drops no letter or mark" (keys: List<Key>, apostrophe_is_letter: Bool) {
  text = keys.map(key => key.typed).join("")
  found = find(text, apostrophe_is_letter)
  expect found.flat_map(word => letters_and_marks(word)) == letters_and_marks(unicode.lower(text))
  expect found.all(word => find(word, apostrophe_is_letter) == [word])
}
