import ./alphabet { Alphabet }
import ./samples { list }

test "a language that's saved again unchanged mends a story that was split wrongly" {
  alphabet = Alphabet(list("a l n ọ ọn"), [])
  var language = Language { name: "Yorùbá", alphabet, max_unreadable_percent: 10 }
  var state = State {}
  state.stories.put(("yo", "1"), Frozen.of(Story(language, "A", "l'ọna")))
  language.add_break("ọ|na")
  state.languages.put("yo", language)

  Edition(language).with_stories(state.books("yo")).save(edit state, "yo")
  expect state.books("yo")[0].story.words[0].sounds == list("l ọ n a")
}
