import ./language { Language }
import ./samples { book, list, read_story, stage, taught, yoruba_language }

fn offered(progress: Progress, texts: [Str], choice: Text? = none) -> Text? {
  choose(texts.map(text => book(text)), progress, 25, choice)?.id
}

test "the easiest story is offered, and the earliest of equals" {
  progress = taught("a b m")
  expect offered(progress, ["ọmọ", "aba aba aba ọmọ", "baba", "mama"]) == "baba"
  expect offered(progress, ["ọmọ", "aba aba aba ọmọ"]) == "aba aba aba ọmọ"
  expect offered(progress, ["ọmọ", "aba aba ọmọ"]) is none
  expect offered(progress, []) is none
}

test "a story with more of her stumbles comes first, but only within the share" {
  var progress = taught("a b m")
  read_story(edit progress, "ama aba ọmọ", missed: "ama aba ọmọ", share: 100)
  expect offered(progress, ["baba", "ama ama ama", "ama aba"]) == "ama aba"
  expect offered(progress, ["baba", "baba baba baba ọmọ"]) == "baba baba baba ọmọ"
  expect offered(progress, ["baba", "ọmọ aba ama"]) == "baba"
}

test "a second reading waits for the new stories, and a finished story isn't offered" {
  var progress = taught("a b m")
  read_story(edit progress, "baba", missed: "baba")
  expect offered(progress, ["baba", "mama"]) == "mama"
  read_story(edit progress, "mama")
  expect offered(progress, ["baba", "mama"]) == "baba"
  read_story(edit progress, "baba")
  expect offered(progress, ["baba", "mama"]) is none
}

test "a lower stage comes before fewer unreadable words, and no stage comes last of the unread" {
  language = Language { ..yoruba_language(25), stages: [stage("a b"), stage("m")] }
  books = ["dada", "mama", "aba aba aba ọmọ", "baba"].map(text => book(text, language))

  // She misses "baba", so that's to be read again.
  var progress = taught("a b d m")
  for at in [3, 2, 1, 0, 3] {
    expect choose(books, progress, 25, none) == books[at]
    progress.record_reading(books[at], Set.of(list("baba")), 25)
  }
}

test "the chosen story comes first, even if she has finished it, but only within the share" {
  var progress = taught("a b m")
  read_story(edit progress, "baba ama", missed: "ama", share: 100)
  texts = ["ama", "baba ama", "aba aba aba ọmọ", "aba aba ọmọ"]
  expect offered(progress, texts, choice: "baba ama") == "baba ama"
  expect offered(progress, texts, choice: "aba aba aba ọmọ") == "aba aba aba ọmọ"
  expect offered(progress, texts, choice: "aba aba ọmọ") == "ama"
  expect offered(progress, ["ọmọ"], choice: "ọmọ") is none
}
