import bytes
import codec
import ./samples { knowing, read_story, taught }

test "a story that was too hard comes back once" {
  var progress = taught("a b m")

  // One word in four may be missed, and "mama" is one of the easy story's and two of the hard
  // one's.
  (easy, hard) = ("baba baba baba mama", "baba mama mama aba")
  read_story(edit progress, easy, missed: "mama", share: 25)
  read_story(edit progress, hard, missed: "mama", share: 25)
  expect progress.has_finished(easy) and progress.has_read(hard) and not progress.has_finished(hard)

  read_story(edit progress, hard, missed: "mama", share: 25)
  expect progress.has_finished(hard)
  read_story(edit progress, easy, missed: "baba", share: 25)
  expect progress.has_finished(easy)

  progress.forget_withdrawn(Set.of([hard]))
  expect progress.has_finished(hard) and not progress.has_read(easy)
}

test "a stumble is kept until she reads the word" {
  var progress = taught("a b m")
  read_story(edit progress, "baba mama baba aba", missed: "baba mama")
  read_story(edit progress, "ama baba", missed: "baba")
  expect progress.stumbles == ["mama", "baba"]
  read_story(edit progress, "mama")
  expect progress.stumbles == ["baba"]
}

test "only her latest 200 stumbles are kept" {
  var progress = Progress()
  for size in 1..=201 {
    read_story(edit progress, "a".repeat(size), missed: "a".repeat(size))
  }

  expect progress.stumbles.size == 200 and progress.stumbles[0] == "aa"
}

test "a missed sight word has to be taught again" {
  var progress = taught("a", "àti ni")
  read_story(edit progress, "àti ni", missed: "àti")
  expect progress.knows == knowing("a", "ni")
}

fn Progress.suspects(self) -> Text { @suspected.keys().sorted().join(" ") }

test "a missed word casts doubt only on the sounds that she didn't read elsewhere" {
  var progress = taught("a b m o ọ ◌̀")
  read_story(edit progress, "baba mama ọba ọba ọba", missed: "ọba")
  expect progress.suspects() == "ọ"
  read_story(edit progress, "bàba aba", missed: "bàba")
  expect progress.suspects() == "ọ ◌̀" and progress.knows == knowing("a b m o ọ ◌̀")
}

test "a slip on sounds that she read elsewhere casts no doubt" {
  var progress = taught("a b m")
  read_story(edit progress, "baba mama bama", missed: "bama")
  expect progress.suspects() == ""
}

test "a sound that she misses more often than she reads it is suspected" {
  var progress = taught("a b m ọ")
  read_story(edit progress, "baba mama mọ ọba ọmọ", missed: "ọba ọmọ")
  expect progress.suspects() == "ọ"
}

test "a word with an untaught sound explains its own miss" {
  var progress = taught("a b")
  read_story(edit progress, "ọba", missed: "ọba")
  expect progress.suspects() == ""
}

test "reading a word by sight doesn't clear its sounds, and sounding one out does" {
  var progress = taught("a n i", "ni")
  read_story(edit progress, "a ni ina", missed: "ina")
  expect progress.suspects() == "i n"
  read_story(edit progress, "nina ani", missed: "nina")
  expect progress.suspects() == "i n"
  read_story(edit progress, "na")
  expect progress.suspects() == "i"
  progress.correct(knowing("i"))
  expect progress.suspects() == ""
}

test "a record that was saved with one word for each sound keeps those words" {
  // The last release wrote this, after she had read "baba mama", and "aba bọ" but for "bọ".
  saved = try codec.from_hex(
    "8606120f912a9231cbd8d0d3f6614462e1bb8d606143e1bb8d66416243616261416143616261416d446d616d6164"
      + "4962616261206d616d61c042db486162612062e1bb8dc0c8c3822d16c7fc61426e696441614162416d43e1bb8d"
  )
  var progress = try bytes.read_row<Progress>(saved)
  expect progress.knows == knowing("a b m ọ", "ni") and progress.has_finished("baba mama")
  expect progress.stumbles == ["bọ"] and progress.suspects() == "ọ"
  expect progress.words_on_record("a") == ["aba"] and progress.words_on_record("ọ").is_empty()

  read_story(edit progress, "ba")
  expect progress.words_on_record("b") == ["ba", "aba"]
  expect progress.words_on_record("m") == ["mama"]
}
