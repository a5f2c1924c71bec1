// The route that tells an adult what to do next with a child.
import format { Flat }
import json { Json }
import server/http { Request, SignedIn }
import server/verbs { Verbs }
import ./access { Adult }
import ./choices
import ./guide { Step }
import ./knowledge { is_within_share }
import ./offers
import ./progress { Progress }
import ./state { State, database }
import ./story { Book }
import ./word_lists

pub fn add_routes(edit router: http.Router<Text>) {
  router.read("GET /children/:id/next", show_next)
}

pub data NextReply is Json {
  step: Flat<StepReply>,
  to_revise: List<Text>?,  // It's left out of a check.
  choice_waits_for: List<Text>?,
}

pub type StepReply =
  | check(WordList)
  | story(StoryOffer)
  | teach_sound(SoundLesson)
  | teach_sight_word(WordLesson)
  | out_of_stories

pub StepReply is Json { tag = :member("step") }

pub data WordList { sound: Text, words: List<Text> }

pub data StoryOffer {
  story: Text,
  title: Text,
  text: Text,
  word_count: Int,
  unreadable: List<Text>,  // The adult helps with these. Each is listed as often as it's printed.
  stumbles: List<Text>,
  chosen: Bool,
}

pub data SoundLesson { sound: Text, examples: List<Text> }
pub data WordLesson { word: Text }

fn story_offer(book: Book, progress: Progress, choice: Text?) -> StoryOffer {
  words = book.story.words
  StoryOffer {
    story: book.id,
    title: book.story.title,
    text: book.story.text,
    word_count: words.size,
    unreadable: progress.knows.unreadable_in(words).map(word => word.text),
    stumbles: offers.stumbles_in(book.story, Set.of(progress.stumbles)).keys(),
    chosen: choice == book.id,
  }
}

fn step_reply(step: Step, books: [Book], progress: Progress, choice: Text?) -> StepReply {
  match step {
    :check(check) =>
      :check(WordList { sound: check.sound, words: check.words.map(word => word.text) })
    :story(book) => :story(story_offer(book, progress, choice))
    :teach(:sound(sound)) => {
      examples = word_lists.examples(sound, books, progress.knows)
      :teach_sound(SoundLesson { sound, examples })
    }
    :teach(:sight_word(word)) => :teach_sight_word(WordLesson { word })
    :out_of_stories => :out_of_stories
  }
}

fn show_next(caller: SignedIn<Text>, request: Request, id: Str) -> NextReply {
  database.read(request, state => next_for(state, access.reader_for(caller), id))
}

pub fn next_for(state: State, adult: Adult, id: Str) -> NextReply {
  // The text that's sent is that of a story in her language, and is within its share for her.
  claim if succeeds and result.step.value is :story(offer) {
    adult.child(state, id) returns reader
      and state.languages.row(reader.language) is some(language)
      and state.stories.row((reader.language, offer.story)) is some(story)
      and offer.text == story.text
      and is_within_share(story, reader.progress.knows, language.max_unreadable_percent)
  }

  claim if succeeds and result.step.value is :story(offer) {
    offer.chosen == (state.choice_of(adult.child(state, id)) == offer.story)
  }

  // No other story is offered while the chosen one is within the share.
  claim if succeeds
      and result.step.value is :story(offer)
      and adult.child(state, id) returns reader
      and reader.chosen_id is some(chosen_id)
      and state.languages.row(reader.language) is some(language)
      and state.stories.row((reader.language, chosen_id)) is some(chosen)
      and is_within_share(chosen, reader.progress.knows, language.max_unreadable_percent) {
    offer.story == chosen_id
  }

  claim if succeeds and result.step.value is :out_of_stories {
    adult.child(state, id) returns reader and every story_id: Text {
      state.stories.row((reader.language, story_id)) is none
        or reader.progress.has_finished(story_id)
    }
  }

  // No suspected sound of her alphabet is passed over.
  claim if succeeds and result.step.value is not :check(_) {
    adult.child(state, id) returns reader
      and state.languages.row(reader.language) is some(language)
      and result.to_revise is some(named)
      and every sound: Text {
        named.has(sound)
          == (language.alphabet.has_sound(sound) and reader.progress.suspected.has(sound))
      }
  }

  claim if succeeds {
    choices.explains_wait(state, adult.child(state, id), result.choice_waits_for)
  }

  child = adult.child(state, id)
  language = state.language_of(child)
  books = state.books(child.language)
  choice = state.choice_of(child)
  step = guide.next_step(language, books, child.progress, choice)
  NextReply {
    step: Flat(step_reply(step, books, child.progress, choice)),
    to_revise: guide.to_revise(step, language, child.progress),
    choice_waits_for: choices.waits_for(state, child),
  }
}
