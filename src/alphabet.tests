import ./samples { hausa, igbo, list, yoruba }

fn written(alphabet: Alphabet, word: Str) -> Text {
  alphabet.split(word).map(piece => piece.written()).join(" ")
}

fn needed(alphabet: Alphabet, word: Str) -> Text { sounds_in(alphabet.split(word)).join(" ") }

test "a letter pair is one letter" {
  expect written(yoruba(), "Àgbàdo") == "à gb à d o"
  expect written(igbo(), "nwanyị") == "nw a ny ị"
  expect written(hausa(), "Ƙwallo") == "ƙw a l l o"
}

test "an underdot belongs to its letter, and a tone mark is a sound of its own" {
  expect needed(yoruba(), "oko") == "o k"
  expect needed(yoruba(), "ọkọ̀") == "ọ k ◌̀"
  expect needed(yoruba(), "e\u{301}\u{323}n\u{304}") == "ẹ ◌́ n ◌̄"
  expect needed(igbo(), "ṅụ") == "ṅ ụ"
}

test "a tone mark may stand inside a pair, but another mark may not" {
  nasal = Alphabet(list("a n ṇ ọ r ọn an"), list("◌̀ ◌́"))
  expect needed(nasal, "ọ̀rọ́n") == "ọ ◌̀ r ọn ◌́"
  expect written(nasal, "aṇ") == "a ṇ"
}

test "a language without tone marks can have an accented letter" {
  expect needed(Alphabet(list("b e é"), []), "bébe") == "b é e"
}

test "an apostrophe is a letter only where the alphabet says so" {
  expect needed(hausa(), "’ya’ya") == "'y a"
  expect needed(hausa(), "sa'a") == "s a '"
  expect written(igbo(), "n'ya") == "n ' y a" and needed(igbo(), "n'ya") == "n y a"
  expect needed(igbo(), "na-eri") == "n a e r i"
  expect Alphabet(list("a s 'y"), []).split("sa'a") fails NotInAlphabet { letter: "'", .. }
}

test "what the alphabet lacks is refused, and not dropped" {
  expect yoruba().split("bụ") fails NotInAlphabet { letter: "ụ", .. }
  expect yoruba().split("bâ") fails NotInAlphabet { letter: "â", .. }
  expect yoruba().split("be\u{329}") fails NotInAlphabet { letter: "e\u{329}", .. }
  expect yoruba().split("ba´") fails NotInAlphabet { letter: "´", .. }
  expect yoruba().split("\u{301}a") fails NotInAlphabet { .. }
  expect yoruba().split("a-\u{301}a") fails NotInAlphabet { .. }
  expect hausa().split("bà") fails NotInAlphabet { letter: "à", .. }
  expect igbo().split("ca") fails NotInAlphabet { letter: "c", .. }
}

test "an alphabet that could be read two ways is refused" {
  expect Alphabet(list("ẹ E\u{323}"), []) fails BadAlphabet.repeated("E\u{323}")
  expect Alphabet(list("a"), list("◌́ \u{301}")) fails BadAlphabet.repeated("\u{301}")
  expect Alphabet(list("a á"), list("◌́")) fails BadAlphabet.has_tone("á")
  letter = each("", "a b", "a-", "3", "\u{323}")
  expect Alphabet([letter], []) fails BadAlphabet.not_a_letter(_)
  mark = each("", "◌", "´", "á", "\u{300}\u{301}")
  expect Alphabet(list("a"), [mark]) fails BadAlphabet.not_a_tone_mark(_)
}

test "a sound is found however it's typed" {
  expect yoruba().sound_named("GB") == "gb" and yoruba().sound_named("e\u{323}") == "ẹ"
  expect yoruba().sound_named("\u{301}") == "◌́" and yoruba().sound_named("◌́") == "◌́"
  expect yoruba().sound_named(each("á", "◌a", "c", "")) is none
}

test "sounds are put in the editors' order, without any that the alphabet lacks" {
  alphabet = Alphabet(list("gb a ọ"), list("◌́ ◌̀"))
  expect alphabet.in_order(Set.of(list("◌̀ ọ c gb"))) == list("gb ọ ◌̀")
}

test "letters and tones that are written together are found again" (picks: List<(u8, u8)>) {
  alphabet = igbo()
  (letters, tones) = (alphabet.letter_names(), alphabet.tone_names())

  // An "a" follows each letter, so that two letters can't run together into a pair.
  var word = "", expected = List<(Text?, List<Text>)>()
  for (letter_pick, tone_pick) in picks {
    letter = letters[letter_pick % letters.size]
    tone = tones.get(tone_pick % 3)
    word.add("{letter}{(tone else "").trim_prefix("◌")}a")
    expected.push((letter, if tone is some(name) { [name] } else { [] }))
    expected.push(("a", []))
  }

  expect alphabet.split(word).map(piece => (piece.letter, piece.tones)) == expected
}
