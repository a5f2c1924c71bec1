import ./alphabet { NotInAlphabet }
import ./samples { hausa, list, yoruba_language }

test "a story keeps each running word, with its sounds" {
  story = Story(yoruba_language(), "The title isn't read", "Bàbá gbe, bàbá!")
  father = Word { text: "bàbá", sounds: ["b", "a", "◌̀", "◌́"] }
  expect story.words == [father, Word { text: "gbe", sounds: ["gb", "e"] }, father]
}

test "only a sight word may go outside the alphabet" {
  expect Story(yoruba_language(), "", "Victor").words == [Word { text: "victor", sounds: none }]
  expect Story(yoruba_language(), "", "Víctor") fails NotInAlphabet { letter: "v", .. }
  expect Story(yoruba_language(), "", "ọmọ 2") fails NotInAlphabet { letter: "2", .. }
}

test "a sign that has to be read out is refused, alone or in a word" {
  sign = each("&", "@", "#", "%", "*", "/", "\\", "_", "§", "†", "‰", "′", "＆", "₦", "+")
  text = each("Bàbá {sign} màmá", "Bàbá{sign}màmá", "Bàbá{sign}.")
  expect Story(yoruba_language(), "", text) fails NotInAlphabet { .. }
}

test "a sign that's a sight word is counted" {
  language = Language { ..yoruba_language(), sight_words: Set.of(list("&")) }
  expect Story(language, "", "a & a").words[1] == Word { text: "&", sounds: none }
}

test "a letter keeps an apostrophe that's printed backward" {
  language = Language { ..yoruba_language(), alphabet: hausa() }
  expect Story(language, "", "‛Ya‛ya").words == [Word { text: "'ya'ya", sounds: ["'y", "a"] }]
}

test "a story has 1 to 1,000 words" {
  expect Story(yoruba_language(), "", "a ".repeat(1_000)).words.size == 1_000
  expect Story(yoruba_language(), "", each("…", "a ".repeat(1_001))) fails WrongLength {}
}
