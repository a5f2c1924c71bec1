import ./alphabet { NotInAlphabet }
import ./samples { list }

fn with_nasal_vowel() -> Language {
  Language {
    name: "Yorùbá",
    alphabet: Alphabet(list("a n ọ ọn"), list("◌̀")),
    max_unreadable_percent: 10,
  }
}

test "a break keeps two letters apart in that word alone" {
  var language = with_nasal_vowel()
  language.add_break("Ọ̀|nà")
  expect language.split("ọ̀nà").map(piece => piece.written()) == ["ọ̀", "n", "à"]
  expect language.split("ọnà").map(piece => piece.written()) == ["ọn", "à"]
  expect language.add_break("ọ̀n|à") fails BadBreak.repeated("ọ̀nà")
}

test "a break has to fall between two letters of one word" {
  var language = with_nasal_vowel()
  expect language.add_break(
    each("ọna", "|ọna", "ọ||na", "ọ|na na", "-ọ|na")
  ) fails BadBreak.not_in_parts(_)
  expect language.add_break(each("ọ|\u{300}na", "ọ|ba")) fails NotInAlphabet { .. }
  expect language.breaks.is_empty()
}
