// Replaces a language and its stories' words and stages together, so that they never disagree.
import ./alphabet { NotInAlphabet }
import ./language { Language }
import ./refusals
import ./state { State }
import ./story { Book, Story, WrongLength }

// A language that's about to be saved, with the stories that have been split by it so far. A
// story's text never changes, so that work can't go out of date.
pub type Edition { language: Language, stories: Map<Text, Frozen<Story>> }
  claim @language.is_valid()
  claim every _, story in @stories { story.follows(@language) }

pub fn Edition.new(language: Language) -> Edition {
  proved require language.is_valid()

  Edition { language, stories: Map() }
}

pub fn Edition.with_stories(self, books: [Book]) -> Edition {
  var stories = Map<Text, Frozen<Story>>()
  for book in books { stories[book.id] = split_again(@language, book) }
  Edition { language: @language, stories }
}

// A story that was published meanwhile is split here.
pub fn Edition.save(self, edit state: State, code: Str) {
  claim if succeeds and (old state).is_valid() { state.is_valid() }
  claim if succeeds { identical(state.languages.row(code), some(@language)) }

  // A new alphabet or order never changes what a child knows.
  claim identical(state.children, old state.children)

  state.languages.put(code, @language)
  books = state.books(code)
  spec was = state.stories
  for at, book in books {
    invariant every key: (Text, Text) {
      if state.stories.row(key) is some(saved) {
        was.row(key) is some(earlier) and (key.0 == code or identical(saved, earlier))
      }
    }

    invariant every done in books[..at] {
      state.stories.row((code, done.id)) is some(saved) and saved.follows(@language)
    }

    invariant every waiting in books {
      state.stories.row((code, waiting.id)) is some(saved)
        and (saved == waiting.story or saved.follows(@language))
    }

    story = @stories.get(book.id) else split_again(@language, book)
    if story != book.story { state.stories.put((code, book.id), story) }
  }
}

fn split_again(language: Language, book: Book) -> Frozen<Story> {
  claim if succeeds { result.follows(language) }

  story = Story(language, book.story.title, book.story.text) catch e {
    match e {
      NotInAlphabet(problem) => fail refusals.needed_by_story(book.id, problem)
      // It may have been published when signs such as "&" weren't counted as words.
      WrongLength(_) => fail refusals.story_too_long(book.id)
    }
  }

  Frozen.of(story)
}
