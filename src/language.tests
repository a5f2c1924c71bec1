import ./alphabet { NotInAlphabet }
import ./samples { list }

fn with_nasal_vowel() -> Language {
  Language {
    name: "Yorùbá",
    alphabet: Alphabet(list("a n ọ ọn"), list("◌̀")),
    max_unreadable_percent: 10,
  }
}

test "a break keeps two letters apart in that word alone" {
  var language = with_nasal_vowel()
  language.add_break("Ọ̀|nà")
  expect language.split("ọ̀nà").map(piece => piece.written()) == ["ọ̀", "n", "à"]
  expect language.split("ọnà").map(piece => piece.written()) == ["ọn", "à"]
  expect language.add_break("ọ̀n|à") fails BadBreak.repeated("ọ̀nà")
}

test "a break has to fall between two letters of one word" {
  var language = with_nasal_vowel()
  expect language.add_break(
    each("ọna", "|ọna", "ọ||na", "ọ|na na", "-ọ|na")
  ) fails BadBreak.malformed(_)
  expect language.add_break(each("ọ|\u{300}na", "ọ|ba")) fails NotInAlphabet { .. }
  expect language.breaks.is_empty()
}

// Each bar is inside what would otherwise be a letter pair.
table Stem | barred: Str {
  road     | "ọ̀|nà"
  gun      | "ìbọ|n"
  drink    | "s|ha"
  both     | "s|họ|n"
}

table Joiner | written: Str {
  hyphen     | "-"
  apostrophe | "'"
  both       | "-'"
}

type Joints = List<(Joiner, Stem)> where 1 <= it.size <= 5

test "joining words changes none of the letters that a child needs for them" (
  first: Stem,
  joints: Joints,
  with_breaks: Set<Stem>,
) {
  alphabet = Alphabet(list("a b h i n ọ ọn s sh"), list("◌̀"))
  var language = Language { ..with_nasal_vowel(), alphabet }
  for stem in with_breaks { language.add_break(stem.barred) }

  var parts: List<Text> = [first.barred.replace("|", "")]
  for (joiner, stem) in joints {
    parts.push(joiner.written)
    parts.push(stem.barred.replace("|", ""))
  }

  // A break for its first two words together isn't one for a longer word.
  if joints.size > 1 { language.add_break("{parts[0]}|{parts[1]}{parts[2]}") }
  expect language.split(parts.join("")) == parts.flat_map(part => language.split(part))
}

test "whatever is joined to a word with a break, it's all kept or all refused" (
  left: Text,
  right: Text,
) {
  var language = with_nasal_vowel()
  language.add_break("ọ̀|nà")
  for word in language.words_in("{left}-ọ̀nà'{right}") {
    pieces = language.split(word) catch e {
      expect e.word == word
      continue
    }

    expect pieces.flat_map(piece => piece.chars) == decomposed(word)
  }
}
