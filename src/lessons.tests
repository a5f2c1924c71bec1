import ./language { Percent }
import ./samples { book, knowing, stage, yoruba_language }

fn chosen(knows: Knowledge, texts: [Str], share: Percent = 0) -> Lesson? {
  choose(yoruba_language(share), texts.map(text => book(text)), knows)
}

test "the lesson that opens the most stories is taught" {
  expect chosen(knowing("a"), ["baba baba baba", "mama", "ama", "ọmọ"]) == :sound("m")
  expect chosen(knowing("a b"), ["mama", "bàba", "àba"]) == :sound("◌̀")
  expect chosen(knowing("a b g"), ["gba"]) == :sound("gb")
  expect chosen(knowing("a"), []) is none
}

test "a story may open while some of its words are still unreadable" {
  stories = ["baba", "mama mama mama ọkọ", "ama ama ama ẹja"]
  expect chosen(knowing("a"), stories, share: 25) == :sound("m")
  expect chosen(knowing("a"), stories, share: 24) == :sound("b")
}

test "a sight word is taught when it opens more than a sound would" {
  expect chosen(knowing("a"), ["a àti", "àti a", "aba"]) == :sight_word("àti")
  expect chosen(knowing("a"), ["a àti", "aba"]) == :sound("b")
  expect chosen(knowing("a n"), ["a ni"]) == :sound("i")
  expect chosen(knowing("v i c t o r"), ["victor"]) == :sight_word("victor")
}

test "a beginner starts on the commonest letter of the nearest story" {
  stories = ["ọmọ gbé ẹja lọ", "bò bà bè àti"]
  expect chosen(knowing(""), stories) == :sound("b")
  expect chosen(knowing("b"), stories) == :sound("a")
  expect chosen(knowing("b a e o"), stories) == :sound("◌̀")
}

test "the order is followed while a story is left, even if no story needs it" {
  language = Language { ..yoruba_language(), stages: [stage("o d", "ni àti"), stage("e")] }
  waiting = [book("baba")]
  expect choose(language, waiting, knowing("a e")) == :sound("o")
  expect choose(language, waiting, knowing("a d o")) == :sight_word("ni")
  expect choose(language, waiting, knowing("a d i n o", "àti")) == :sight_word("ni")
  expect choose(language, waiting, knowing("a d e o", "ni àti")) == :sound("b")
  expect choose(language, [], knowing("a")) is none
}
