import ./samples { book, knowing, list, taught, yoruba_language }

fn finished(take progress: Progress, texts: [Str]) -> Progress {
  for text in texts { progress.record_reading(book(text), Set(), 10) }
  progress
}

test "children who have run out are grouped by their sounds, with the sight words that they share" {
  (language, books) = (yoruba_language(), ["baba", "mama", "ọmọ"].map(text => book(text)))
  var survey = Survey()
  for progress in [
    finished(taught("a b m ọ"), ["baba", "mama", "ọmọ"]),
    taught("a b"),
    finished(taught("a b", "àti ni"), ["baba"]),
    finished(taught("b a", "ni"), ["baba"]),
    taught(""),
  ] {
    survey.add(language, books, progress)
  }

  expect survey.children == 5 and survey.run_out == 4
  gaps = survey.largest_first()
  expect gaps == [
    Gap { knows: knowing("a b", "ni"), children: 2 },
    Gap { knows: knowing(""), children: 1 },
    Gap { knows: knowing("a b m ọ"), children: 1 },
  ]

  expect gaps[0].way_on(language, books) == :sound("m")
  expect gaps[2].way_on(language, books) is none
}

test "a gap's lesson isn't for a story that its children have finished" {
  (language, books) = (yoruba_language(), ["aba", "ama"].map(text => book(text)))
  var survey = Survey()
  survey.add(language, books, finished(taught("a"), ["aba"]))
  expect survey.largest_first()[0].way_on(language, books) == :sound("m")
}

test "children who have finished every story need a new one, and not a lesson" {
  (language, books) = (yoruba_language(), [book("aba ni")])
  var progress = taught("a b", "ni"), survey = Survey()
  for _ in 0..2 { progress.record_reading(books[0], Set.of(list("ni")), 10) }
  survey.add(language, books, progress)
  expect survey.largest_first()[0].way_on(language, books) is none
}
