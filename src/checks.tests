import ./alphabet { Alphabet }
import ./progress { Verdict }
import ./samples { book, knowing, list, read_story, taught, yoruba_language }

fn next_list(progress: Progress, library: Str) -> Text? {
  check = try next(yoruba_language(), [book(library)], progress)
  "{check.sound}: {check.words.map(word => word.text).join(" ")}"
}

test "a check has up to five short words that she should be able to sound out" {
  var progress = taught("a b m n i ọ", "ni")
  expect next_list(progress, "nọ na") is none

  read_story(edit progress, "mọ aba ni nọ", missed: "nọ")
  expect next_list(progress, "nana ni nà nọ ina ina na ne") == "n: nọ na ina nana"
  expect next_list(progress, "nana nini ani ina na nọ ana") == "n: na nọ ani ina ana"
}

test "words with another suspect come last, unless all the rest share a sound" {
  var progress = taught("a b m ọ")
  read_story(edit progress, "mama bọ", missed: "bọ")
  expect next_list(progress, "bọ baba abama mb") == "b: mb baba abama bọ"
  expect next_list(progress, "bọ baba abama") == "b: baba bọ abama"
}

test "a check starts with the word in which she last read the sound" {
  var progress = taught("a b m")
  read_story(edit progress, "abama")
  read_story(edit progress, "mama ba", missed: "ba")
  expect next_list(progress, "ba") == "b: abama ba"
}

test "a word that she reads again is the latest, and is on record once" {
  var progress = taught("a b m")
  read_story(edit progress, "ab aba ab abab")
  read_story(edit progress, "aba aba")
  read_story(edit progress, "mama ba", missed: "ba")
  expect next_list(progress, "ba aba") == "b: aba abab ab ba"
}

test "a sound that's in just one word isn't checked, and doesn't hold up the others" {
  var progress = taught("a b m ọ")
  read_story(edit progress, "mama bọ", missed: "bọ")
  expect next_list(progress, "bọ bọ") is none
  expect next_list(progress, "bọ mọ") == "ọ: mọ bọ"
}

test "a word that a new alphabet splits another way is left off the checks of its old letters" {
  var progress = taught("a b m")
  read_story(edit progress, "aba")
  read_story(edit progress, "mama ab", missed: "ab")

  letters = each("a b m ba", "b m")
  changed = Language { ..yoruba_language(), alphabet: Alphabet(list(letters), []) }
  expect askable_on_record(changed, progress, "b").is_empty()
}

test "a word with an untaught sound isn't in a check, though she got past it" {
  var progress = taught("a t b")
  read_story(edit progress, "ata ata ata ata ata ata ata ata ata ọba")
  read_story(edit progress, "ata baba", missed: "baba")
  expect next_list(progress, "ọba baba") is none
  expect next_list(progress, "ọba baba bata") == "b: baba bata"

  progress.teach(knowing("ọ"))
  expect next_list(progress, "baba") == "b: ọba baba"
}

test "a word leaves a check when one of its other sounds is taken back" {
  var progress = taught("a t b ọ")
  read_story(edit progress, "ọba")
  read_story(edit progress, "ata baba", missed: "baba")
  progress.correct(knowing("ọ"))
  expect next_list(progress, "ọba baba") is none
}

test "a word that she was helped with doesn't take the place of one that she sounded out" {
  var progress = taught("a t b")
  read_story(edit progress, "abata ọba")
  read_story(edit progress, "ata baba", missed: "baba")
  expect next_list(progress, "baba") == "b: abata baba"
}

test "a word that could no longer be marked as missed is left off a check" {
  with_apostrophe = Language { ..yoruba_language(), alphabet: Alphabet(list("a b '"), []) }
  var progress = taught("a b '")
  progress.record_reading(book("'ba", with_apostrophe), Set(), 10)
  expect askable_on_record(with_apostrophe, progress, "b").map(word => word.text) == ["'ba"]

  // Without that letter, an adult who types "'ba" is taken to mean "ba".
  expect askable_on_record(yoruba_language(), progress, "b").is_empty()
}

test "a child who has forgotten one letter isn't failed on another that she still reads" {
  var progress = taught("a b m o")
  read_story(edit progress, "bamama bo")
  read_story(edit progress, "bomba", missed: "bomba")

  // She misses each word with "o", and no other.
  library = [book("bamama bo ob obo bob bobo")]
  check = try next(yoruba_language(), library, progress)
  missed = Set.of(check.words.filter(word => word.has_sound("o")).map(word => word.text))
  expect check.sound == "b" and progress.record_check(check, missed) == :revise
}

test "a lucky guess doesn't keep the word that she really read off a check" {
  var progress = taught("a b m o")
  read_story(edit progress, "mamaba bo")
  read_story(edit progress, "o mo om omo bo ob obo bob", missed: "bo ob obo bob")
  expect next_list(progress, "mamaba bo ob obo bob bobo") == "b: bo mamaba ob obo bob"
}

test "a check goes past five words if it takes more to leave no other sound in them all" {
  var progress = taught("a b d e k m")
  read_story(edit progress, "adekm badekm", missed: "badekm")
  words = "badekm badekk badeee badddd baaaaa bmmmmm"
  check = try for_sound(yoruba_language(), [book("{words} bkkkkk")], progress, "b")
  expect check.words.map(word => word.text) == list(words)
}

type Letter = a | b | d | e | k | m | o
type Spelling = List<Letter> where it.size <= 7
type Page = List<Spelling> where 1 <= it.size <= 20

fn written(letters: [Letter]) -> Text { letters.map(letter => letter.name).join("") }

test "trouble with one letter costs her no other that even one word has without it" (
  kept: Letter,
  forgotten: Letter,
  stems: Page,
  last_stem: Spelling,
) {
  if kept == forgotten { return }
  hard = stems.map(stem => written([kept, forgotten]) + written(stem))
  way_round = kept.name + written(last_stem.filter(letter => letter != forgotten))
  text = "{way_round} {hard.join(" ")}"

  // She reads it all once, and then has a bad day.
  var progress = taught("a b d e k m o")
  read_story(edit progress, text)
  read_story(edit progress, text, missed: text)
  check = try for_sound(yoruba_language(), [book(text)], progress, kept.name)
  missed = check.words.map(word => word.text).filter(word => hard.has(word))
  expect progress.record_check(check, Set.of(missed)) == :revise
}

fn Progress.misses_check(edit self, sound: Str, text: Str) -> Verdict {
  read_story(edit self, text, missed: text)
  check = for_sound(yoruba_language(), [book(text)], self, sound) else panic("she has two words")
  @record_check(check, Set.of(check.words.map(word => word.text)))
}

test "being told a word again, or taught the sound again, doesn't save it a second time" {
  var progress = taught("a b ọ")
  read_story(edit progress, "ọmọ")
  expect progress.misses_check("ọ", "bọ ọba") == :revise

  read_story(edit progress, "ọmọ mọ")
  if each(false, true) { progress.correct(knowing("ọ")) }
  progress.teach(knowing("ọ"))
  expect progress.misses_check("ọ", "bọ ọba") == :lost
}

test "a sound that's lost and taught again starts with an empty record" {
  var progress = taught("a b ọ")
  read_story(edit progress, "ọmọ")
  for verdict in [Verdict.revise, :lost] { expect progress.misses_check("ọ", "bọ ọba") == verdict }

  progress.teach(knowing("ọ"))
  is_told = each(false, true)
  if is_told { read_story(edit progress, "mọ") }
  expect progress.misses_check("ọ", "bọ ọba") == if is_told { :revise } else { :lost }
}

test "a stumble counts once for each of its sounds, however often they or it are repeated" {
  var progress = taught("a b m o")
  read_story(edit progress, "ababa ababa ababa mo om", missed: "ababa mo om")
  read_story(edit progress, "ababa", missed: "ababa")
  expect next_list(progress, "ab ba mo om") == "m: mo om"
}

test "a stumble counts as the present alphabet splits it, or not at all" {
  var progress = taught("a b g i m")
  read_story(edit progress, "aba gab gbi gbigbi am im mu", missed: "aba gab gbi gbigbi am im mu")
  read_story(edit progress, "bim", missed: "bim")

  // Here "gb" is two letters, and "mu" is a sight word or nothing.
  sight_words = Set.of(list(each("", "mu")))
  changed = Language { ..yoruba_language(), alphabet: Alphabet(list("m a i g b"), []), sight_words }
  expect likeliest_first(changed, progress) == list("b i m a g")
  expect likeliest_first(yoruba_language(), progress) == list("i m a b g")
}
