// The routes by which an adult keeps the records of the children whom they guide. Each handler
// only calls a function that privacy.stet makes its proof about, so put any new logic there.
import json { Json }
import server/http { Created, Reply, Request, Response, SignedIn }
import server/private_rows { Private }
import server/verbs { Verbs }
import ./access { Adult }
import ./choices
import ./inputs
import ./knowledge { Knowledge }
import ./language { Language, LanguageCode, StageNumber }
import ./refusals
import ./stages
import ./state { Child, State, database }

pub fn add_routes(edit router: http.Router<Text>) {
  router.write("POST /children", enrol)
  router.read("GET /children", list)
  router.read("GET /children/:id", show)
  router.write("DELETE /children/:id", remove)
  router.write("POST /children/:id/lessons", teach)
  router.write("POST /children/:id/corrections", correct)
  router.write("PUT /children/:id/choice", choose)
  router.write("DELETE /children/:id/choice", clear)
}

pub data ChildReply is Json {
  id: Text,
  name: Text,
  language: Text,
  stage: Int,
  sounds: List<Text>,
  suspected: List<Text>,
  to_teach_again: List<Text>,
  sight_words: List<Text>,
  stumbles: List<Text>,
  chosen_story: Text?,
  choice_waits_for: List<Text>?,
}

fn child_reply(state: State, id: Str, child: Child) -> ChildReply {
  claim if result.chosen_story is some(story) {
    state.stories.row((child.language, story)) is not none
  }

  claim choices.explains_wait(state, child, result.choice_waits_for)

  (progress, language) = (child.progress, state.language_of(child))
  ChildReply {
    id,
    name: child.name,
    language: child.language,
    stage: stages.of_child(language.stages, progress.knows),
    sounds: language.alphabet.in_order(progress.knows.sounds),
    suspected: language.alphabet.in_order(progress.suspected),
    to_teach_again: language.alphabet.in_order(progress.lost),
    sight_words: progress.knows.sight_words.keys(),
    stumbles: progress.stumbles,
    chosen_story: state.choice_of(child),
    choice_waits_for: choices.waits_for(state, child),
  }
}

pub type ChildName = Text where 1 <= it.char_count() <= 100 and not it.is_blank()
pub data ChildForm is Json { name: ChildName, language: LanguageCode }

fn enrol(caller: SignedIn<Text>, request: Request, form: ChildForm) -> Response {
  database.write(request, caller, (state, tx) => {
    adult = access.writer_for(tx)
    Created(add_child(edit state, adult, tx.new_id(), form)).respond()
  })
}

pub fn add_child(edit state: State, adult: Adult, id: Str, form: ChildForm) -> ChildReply {
  if not state.languages.has(form.language) { fail refusals.unknown_language() }
  child = Child { name: form.name, language: form.language }
  adult.save(edit state, id, child)
  child_reply(state, id, child)
}

pub data ListedChild is Json { id: Text, name: Text, language: Text }
pub data ChildrenReply is Json { children: List<ListedChild> }

fn list(caller: SignedIn<Text>, request: Request) -> ChildrenReply {
  database.read(request, state => children_of(state, access.reader_for(caller)))
}

pub fn children_of(state: State, adult: Adult) -> ChildrenReply {
  keys = state.children.keys_in(:under(adult.id()))
  ChildrenReply { children: keys.map(key => listed_child(adult, key.1, state.children.get(key))) }
}

fn listed_child(adult: Adult, id: Str, found: Private<Child>?) -> ListedChild {
  stored = found else panic("the key came from this table")
  child = adult.open(stored) else panic("a child is kept under her adult's id")
  ListedChild { id, name: child.name, language: child.language }
}

fn show(caller: SignedIn<Text>, request: Request, id: Str) -> ChildReply {
  database.read(request, state => record_of(state, access.reader_for(caller), id))
}

pub fn record_of(state: State, adult: Adult, id: Str) -> ChildReply {
  child_reply(state, id, adult.child(state, id))
}

fn remove(caller: SignedIn<Text>, request: Request, id: Str) -> Response {
  database.write(
    request,
    caller,
    (state, tx) => remove_child(edit state, access.writer_for(tx), id),
  )
}

pub fn remove_child(edit state: State, adult: Adult, id: Str) -> Response {
  _ = adult.child(state, id)  // This fails unless the adult has such a child.
  state.children.remove((adult.id(), id))
  http.empty(204)
}

pub data KnowledgeForm is Json { sounds: List<Text> = [], sight_words: List<Text> = [] }

// `known` is what she knows already, which may have words that the editors no longer list.
fn KnowledgeForm.read(self, language: Language, known: Knowledge) -> Knowledge {
  var named = Knowledge {}
  for typed in @sounds { named.sounds.add(inputs.sound(language, typed)) }
  for typed in @sight_words {
    word = inputs.word(language, typed)
    if not language.sight_words.has(word) and not known.sight_words.has(word) {
      fail refusals.unknown_sight_word(word)
    }

    named.sight_words.add(word)
  }

  named
}

pub data LessonForm is Json {
  sounds: List<Text> = [],
  sight_words: List<Text> = [],
  through_stage: StageNumber? = none,
}

fn teach(caller: SignedIn<Text>, request: Request, id: Str, form: LessonForm) -> Response {
  database.write(request, caller, (state, tx) => {
    http.json_of(200, teach_child(edit state, access.writer_for(tx), id, form))
  })
}

pub fn teach_child(edit state: State, adult: Adult, id: Str, form: LessonForm) -> ChildReply {
  var child = adult.child(state, id)
  language = state.language_of(child)
  if form.through_stage is some(number) {
    covered = language.stages_through(number) else fail refusals.unknown_stage()
    child.progress.place(stages.taught_by(covered))
  }

  named = KnowledgeForm { sounds: form.sounds, sight_words: form.sight_words }
  child.progress.teach(named.read(language, child.progress.knows))
  adult.save(edit state, id, child)
  child_reply(state, id, child)
}

fn correct(caller: SignedIn<Text>, request: Request, id: Str, form: KnowledgeForm) -> Response {
  database.write(request, caller, (state, tx) => {
    http.json_of(200, correct_child(edit state, access.writer_for(tx), id, form))
  })
}

pub fn correct_child(edit state: State, adult: Adult, id: Str, form: KnowledgeForm) -> ChildReply {
  var child = adult.child(state, id)
  child.progress.correct(form.read(state.language_of(child), child.progress.knows))
  adult.save(edit state, id, child)
  child_reply(state, id, child)
}

pub data ChoiceForm is Json { story: Text }

fn choose(caller: SignedIn<Text>, request: Request, id: Str, form: ChoiceForm) -> Response {
  database.write(request, caller, (state, tx) => {
    http.json_of(200, choose_story(edit state, access.writer_for(tx), id, form))
  })
}

pub fn choose_story(edit state: State, adult: Adult, id: Str, form: ChoiceForm) -> ChildReply {
  claim succeeds
    == (adult.child(old state, id) returns was
      and (old state).stories.row((was.language, form.story)) is not none)
  claim if fails { identical(state, old state) }
  claim if succeeds {
    identical(adult.child(state, id), Child { ..adult.child(old state, id), chosen_id: form.story })
  }

  var child = adult.child(state, id)
  if not state.stories.has((child.language, form.story)) { fail refusals.unknown_story() }
  child.chosen_id = form.story
  adult.save(edit state, id, child)
  child_reply(state, id, child)
}

fn clear(caller: SignedIn<Text>, request: Request, id: Str) -> Response {
  database.write(request, caller, (state, tx) => {
    http.json_of(200, clear_choice(edit state, access.writer_for(tx), id))
  })
}

pub fn clear_choice(edit state: State, adult: Adult, id: Str) -> ChildReply {
  claim succeeds == (adult.child(old state, id) returns _)
  claim if fails { identical(state, old state) }
  claim if succeeds {
    identical(adult.child(state, id), Child { ..adult.child(old state, id), chosen_id: none })
  }

  var child = adult.child(state, id)
  child.chosen_id = none
  adult.save(edit state, id, child)
  child_reply(state, id, child)
}
