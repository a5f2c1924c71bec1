// The routes by which editors supply a language, and everyone looks at it.
import error
import json { Json }
import server/http { Request, Response, SignedIn, Staff }
import server/verbs { Verbs }
import ./alphabet { Alphabet, NotInAlphabet }
import ./editions { Edition }
import ./inputs
import ./language { BadBreak, Language, LanguageCode, Percent, Stage }
import ./refusals
import ./state { database }

pub fn add_routes(edit router: http.Router<Text>) {
  // The longest lists fit, even from a client that escapes every character in its JSON. Saving a
  // whole library again may take more than the default CPU time, and can't be done in parts.
  router.with(
    http.Options { max_body: 2_000_000, cpu: 10s },
    group => group.write("PUT /languages/:code", supply),
  )

  router.read("GET /languages", list)
  router.read("GET /languages/:code", show)
  router.read("GET /languages/:code/letters", split)
}

type LanguageName = Text where 1 <= it.char_count() <= 100 and not it.is_blank()
type TypedSound = Text where it.size <= 32
type ListedWord = Text where it.size <= 100
type Letters = List<TypedSound> where 1 <= it.size <= 200
type ToneMarks = List<TypedSound> where it.size <= 20
type ListedWords = List<ListedWord> where it.size <= 1_000

data StageForm { sounds: List<Text> = [], sight_words: List<Text> = [] }
type StageForms = List<StageForm> where it.size <= 100

data LanguageForm is Json {
  name: LanguageName,
  letters: Letters,
  tone_marks: ToneMarks = [],
  sight_words: ListedWords = [],
  breaks: ListedWords = [],
  max_unreadable_percent: Percent = 10,
  stages: StageForms = [],
}

fn LanguageForm.language(self) -> Language {
  claim if succeeds { result.is_valid() }

  alphabet = Alphabet(@letters, @tone_marks) catch e { fail refusals.bad_alphabet(e) }
  var language = Language { name: @name, alphabet, max_unreadable_percent: @max_unreadable_percent }
  for typed in @sight_words { language.sight_words.add(inputs.word(language, typed)) }
  for typed in @breaks {
    language.add_break(typed) catch e {
      match e {
        BadBreak(problem) => fail refusals.bad_break(problem)
        NotInAlphabet(problem) => fail refusals.not_in_alphabet(problem)
      }
    }
  }

  language.stages = read_stages(@stages, language)
  language
}

fn read_stages(forms: [StageForm], language: Language) -> List<Stage> {
  claim if succeeds {
    every stage in result { language.has_all_of(stage) }
  }

  // A letter may also be a sight word, so each kind has its own set.
  var stages = List<Stage>(), listed_sounds = Set<Text>(), listed_words = Set<Text>()
  for at, form in forms {
    if form.sounds.is_empty() and form.sight_words.is_empty() { fail refusals.empty_stage(at + 1) }

    var stage = Stage { sounds: [], sight_words: [] }
    for typed in form.sounds {
      sound = inputs.sound(language, typed)
      if listed_sounds.has(sound) { fail refusals.repeated_in_stages(typed) }
      listed_sounds.add(sound)
      stage.sounds.push(sound)
    }

    for typed in form.sight_words {
      word = inputs.word(language, typed)
      if not language.sight_words.has(word) { fail refusals.unknown_sight_word(word) }
      if listed_words.has(word) { fail refusals.repeated_in_stages(typed) }
      listed_words.add(word)
      stage.sight_words.push(word)
    }

    stages.push(stage)
  }

  stages
}

// An editor can change this reply and send it back.
data LanguageReply is Json {
  name: Text,
  letters: List<Text>,
  tone_marks: List<Text>,
  sight_words: List<Text>,
  breaks: List<Text>,
  max_unreadable_percent: Int,
  stages: List<Stage>,
}

fn language_reply(language: Language) -> LanguageReply {
  LanguageReply {
    name: language.name,
    letters: language.alphabet.letter_names(),
    tone_marks: language.alphabet.tone_names(),
    sight_words: language.sight_words.keys(),
    breaks: language.breaks.map((_, segments) => segments.join("|")),
    max_unreadable_percent: language.max_unreadable_percent,
    stages: language.stages,
  }
}

// Adds the language, or replaces it and splits its stories by the new alphabet.
fn supply(
  editor: Staff<Text>,
  request: Request,
  code: LanguageCode,
  form: LanguageForm,
) -> Response {
  language = form.language()
  bare = Edition(language)

  // Splitting a large library takes a second, and other writers would wait for it inside the
  // change.
  edition = database.read(request, state => bare.with_stories(state.books(code)))

  database.write(request, editor, (state, _) => {
    status: u16 = if state.languages.has(code) { 200 } else { 201 }
    edition.save(edit state, code)
    http.json_of(status, language_reply(language))
  })
}

data ListedLanguage is Json { code: Text, name: Text }
data LanguagesReply is Json { languages: List<ListedLanguage> }

fn list(_: SignedIn<Text>, request: Request) -> LanguagesReply {
  database.read(request, state => {
    var languages = List<ListedLanguage>()
    for row in state.languages.all() {
      languages.push(ListedLanguage { code: row.key(), name: row.value().name })
    }

    LanguagesReply { languages }
  })
}

fn show(_: SignedIn<Text>, code: LanguageCode) -> LanguageReply {
  language_reply(error.found(database.state().languages.get(code)))
}

data WordQuery is http.Query { word: ListedWord }
data SplitReply is Json { word: Text, letters: List<Text>, sounds: List<Text> }

fn split(_: SignedIn<Text>, code: LanguageCode, query: WordQuery) -> SplitReply {
  language = error.found(database.state().languages.get(code))
  word = inputs.word(language, query.word)
  pieces = language.split(word) catch e { fail refusals.not_in_alphabet(e) }
  SplitReply {
    word,
    letters: pieces.map(piece => piece.written()),
    sounds: alphabet.sounds_in(pieces),
  }
}
