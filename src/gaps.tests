import tasks
import ./alphabet { Alphabet }
import ./samples { book, knowing, list, read_story, taught, yoruba_language }

fn finished(take progress: Progress, texts: [Str]) -> Progress {
  for text in texts { read_story(edit progress, text) }
  progress
}

test "children who have run out are grouped by their sounds, with the sight words that they share" {
  (language, books) = (yoruba_language(), ["baba", "mama", "ọmọ"].map(text => book(text)))
  var survey = Survey()
  for progress in [
    finished(taught("a b m ọ"), ["baba", "mama", "ọmọ"]),
    taught("a b"),
    finished(taught("a b", "àti ni"), ["baba"]),
    finished(taught("b a", "ni"), ["baba"]),
    taught(""),
  ] {
    survey.add(language, books, progress)
  }

  expect survey.children == 5 and survey.run_out == 4
  gaps = survey.largest(100, language)
  expect gaps.map(gap => gap.knows) == [knowing("a b", "ni"), knowing(""), knowing("a b m ọ")]
  expect gaps.map(gap => gap.children) == [2, 1, 1]
  expect gaps[0].way_on(language, books) == :sound("m")
  expect gaps[2].way_on(language, books) is none
}

test "a gap's lesson isn't for a story that its children have finished" {
  (language, books) = (yoruba_language(), ["aba", "ama"].map(text => book(text)))
  var survey = Survey()
  survey.add(language, books, finished(taught("a"), ["aba"]))
  expect survey.largest(100, language)[0].way_on(language, books) == :sound("m")
}

test "children who have finished every story need a new one, and not a lesson" {
  (language, books) = (yoruba_language(), [book("aba ni")])
  var progress = taught("a b", "ni"), survey = Survey()
  for _ in 0..2 { read_story(edit progress, "aba ni", missed: "ni") }
  survey.add(language, books, progress)
  expect survey.largest(100, language)[0].way_on(language, books) is none
}

type Letter = a | b | m
type Spelling = List<Letter> where 1 <= it.size <= 3

// Each story is one word. `has_finished` goes by their positions.
data Pupil { letters: Set<Letter>, by_sight: Set<Letter>, has_finished: [Bool; 4] }

fn spaced(letters: Set<Letter>) -> Text { letters.map(letter => letter.name).join(" ") }

// These are in no story.
fn sight_words(letters: Set<Letter>) -> Text { letters.map(letter => "v{letter.name}").join(" ") }

fn Pupil.unfinished(self, library: [Spelling; 4]) -> List<Spelling> {
  [0, 1, 2, 3].filter(at => not @has_finished[at]).map(at => library[at])
}

test "each gap has its own children, and a lesson just if one of them has a story left" (
  library: [Spelling; 4],
  pupils: List<Pupil>,
) {
  language = yoruba_language()
  books = List.filled_by(4, at => {
    book(library[at].map(letter => letter.name).join(""), id: "{at}")
  })

  var survey = Survey()
  for pupil in pupils {
    var progress = taught(spaced(pupil.letters), sight_words(pupil.by_sight))
    for at, is_finished in pupil.has_finished {
      if is_finished { progress.record_reading(books[at], Set(), 10) }
    }

    survey.add(language, books, progress)
  }

  stuck = pupils.filter(pupil => {
    pupil.unfinished(library).all(word => word.any(letter => not pupil.letters.has(letter)))
  })

  gaps = survey.largest(100, language)
  expect survey.children == pupils.size and survey.run_out == stuck.size
  expect gaps.sum(gap => gap.children) == stuck.size and gaps.map(gap => -gap.children).is_sorted()
  for gap in gaps {
    group = stuck.filter(pupil => knowing(spaced(pupil.letters)).sounds == gap.knows.sounds)
    shared = Set.of(Letter.all.filter(letter => group.all(pupil => pupil.by_sight.has(letter))))
    expect gap.children == group.size
    expect gap.knows.sight_words == Set.of(list(sight_words(shared)))

    left = group.flat_map(pupil => pupil.unfinished(library))
    if gap.way_on(language, books) is some(lesson) {
      lacking = left.flat_map(word => word.filter(letter => not group[0].letters.has(letter)))
      expect lacking.any(letter => lesson == :sound(letter.name))
    } else {
      expect left.is_empty()
    }
  }
}

test "a survey takes about a kilobyte for each gap, however much its children know or have left" {
  set_time_limit(120s)

  pairs = list("a b c d e f g h i j").flat_map(first => {
    list("a b c d e f g h i j k l m n o p q r s t").map(second => first + second)
  })

  (sound_count, word_count, story_count) = each((190, 0, 0), (0, 1_000, 0), (0, 0, 500))
  language = Language { ..yoruba_language(), alphabet: Alphabet(pairs, []) }
  by_sight = Set.of(List.filled_by(word_count, at => "word{at}"))
  books = List.filled_by(story_count, at => book("ọmọ", id: "{at}"))
  run_out = tasks.isolated(limits: tasks.Limits { memory: 1_500_000 }, () => {
    var survey = Survey()
    for child in 0..1_000 {
      // The bits of her number say which of the first ten sounds she knows.
      var sounds = Set.of(pairs.last_items(sound_count)), progress = Progress()
      for bit in 0..10 {
        if ((child >> bit) & 1) == 1 { sounds.add(pairs[bit]) }
      }

      progress.teach(Knowledge { sounds, sight_words: by_sight })
      survey.add(language, books, progress)
    }

    survey.run_out
  })

  expect run_out == 1_000
}
