// The routes by which an adult marks what a child read.
import json { Json }
import server/http { Request, Response, SignedIn }
import server/verbs { Verbs }
import ./access { Adult }
import ./checks
import ./inputs
import ./language { Language }
import ./progress { Progress, Verdict }
import ./refusals
import ./state { State, database }
import ./story { Book, Word }
import ./words

pub fn add_routes(edit router: http.Router<Text>) {
  router.write("POST /children/:id/readings", record_reading)
  router.write("POST /children/:id/checks", record_check)
}

// A missed word has to be one that she was shown, with all of its marks. Guessing that "oko" means
// "ọkọ̀" could blame the wrong letters.
fn missed_among(shown: [Word], language: Language, marked: [Text]) -> Set<Text> {
  spellings = Set.of(shown.map(word => word.text))
  var missed = Set<Text>()
  for typed in marked {
    word = inputs.word(language, typed)
    if not spellings.has(word) { fail refusals.not_shown(word) }
    missed.add(word)
  }

  missed
}

// `missed` has no default, since leaving it out would say that she read every word.
pub data ReadingForm is Json { story: Text, missed: List<Text> }
pub data ReadingReply is Json { is_finished: Bool, missed: List<MissedWord>, suspected: List<Text> }

// `sounds` is left out for a sight word that the alphabet can't spell.
pub data MissedWord { word: Text, sounds: List<Text>? }

fn reading_reply(
  language: Language,
  book: Book,
  missed: Set<Text>,
  progress: Progress,
) -> ReadingReply {
  missed_words = story.distinct(book.story.words.filter(word => missed.has(word.text)))
  ReadingReply {
    is_finished: progress.has_finished(book.id),
    missed: missed_words.map(word => MissedWord { word: word.text, sounds: word.sounds }),
    suspected: language.alphabet.in_order(progress.suspected),
  }
}

fn record_reading(
  caller: SignedIn<Text>,
  request: Request,
  id: Str,
  form: ReadingForm,
) -> Response {
  database.write(request, caller, (state, tx) => {
    http.json_of(200, mark_reading(edit state, access.writer_for(tx), id, form))
  })
}

pub fn mark_reading(edit state: State, adult: Adult, id: Str, form: ReadingForm) -> ReadingReply {
  // The record that's saved has all the sounds that it had.
  claim if succeeds {
    adult.child(state, id).progress.knows.sounds == adult.child(old state, id).progress.knows.sounds
  }

  claim if succeeds { adult.child(state, id).progress.has_read(form.story) }
  claim if succeeds and adult.child(old state, id).progress.has_read(form.story) {
    adult.child(state, id).progress.has_finished(form.story)
  }

  // It ends a choice of this story, and leaves any other.
  claim if succeeds {
    choice = (old state).choice_of(adult.child(old state, id))
    state.choice_of(adult.child(state, id)) == if choice == form.story { none } else { choice }
  }

  var child = adult.child(state, id)
  language = state.language_of(child)
  story = state.stories.get((child.language, form.story)) else fail refusals.unknown_story()

  missed = missed_among(story.words, language, form.missed)
  book = Book { id: form.story, story }
  child.progress.record_reading(book, missed, language.max_unreadable_percent)
  published = Set.of(state.books(child.language).map(each => each.id))
  prove published.has(form.story)  // So this reading isn't forgotten with the withdrawn stories.
  child.progress.forget_withdrawn(published)
  if state.choice_of(child) == form.story { child.chosen_id = none }
  adult.save(edit state, id, child)
  reading_reply(language, book, missed, child.progress)
}

// `words` is the list that she was shown, in any order.
pub data CheckForm is Json { sound: Text, words: List<Text>, missed: List<Text> }
pub data CheckReply is Json { sound: Text, verdict: Verdict }

fn record_check(caller: SignedIn<Text>, request: Request, id: Str, form: CheckForm) -> Response {
  database.write(request, caller, (state, tx) => {
    http.json_of(200, mark_check(edit state, access.writer_for(tx), id, form))
  })
}

pub fn mark_check(edit state: State, adult: Adult, id: Str, form: CheckForm) -> CheckReply {
  // The record that's saved is without this suspect, and loses a sound only as the reply says.
  claim if succeeds {
    (was, now) = (adult.child(old state, id).progress, adult.child(state, id).progress)
    every other: Text {
      now.suspected.has(other) == (was.suspected.has(other) and other != result.sound)
        and now.knows.sounds.has(other)
          == (was.knows.sounds.has(other)
            and not (other == result.sound and result.verdict is :lost))
    }
  }

  var child = adult.child(state, id)
  language = state.language_of(child)
  sound = inputs.sound(language, form.sound)
  if not child.progress.suspected.has(sound) { fail refusals.stale_check() }
  check = checks.for_sound(language, state.books(child.language), child.progress, sound)
    else fail refusals.stale_check()

  // The list may have changed since it was fetched, as when a story is published. She'd then be
  // credited with words that she never saw.
  shown = Set.of(form.words.map(typed => words.spelling(typed)))
  if shown != Set.of(check.words.map(word => word.text)) { fail refusals.stale_check() }

  verdict = child.progress.record_check(check, missed_among(check.words, language, form.missed))
  adult.save(edit state, id, child)
  CheckReply { sound, verdict }
}
