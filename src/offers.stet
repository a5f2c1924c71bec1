// Chooses the story to offer a child.
import ./knowledge { is_within_share }
import ./language { Percent }
import ./progress { Progress }
import ./stages
import ./story { Book, Story }

// She has yet to finish the story, and is ready for it.
pub fn is_open_to(progress: Progress, book: Book, share: Percent) -> Bool {
  not progress.has_finished(book.id) and progress.knows.is_ready_for(book.story, share)
}

// `choice` is the id of the story that her adult chose, which comes first if she's ready for it.
// Among the stories that are open to her, a new one comes before a second reading. Then comes the
// one with the most of her stumbles, then the lowest stage, then the fewest unreadable words, and
// then the earliest.
pub fn choose(books: [Book], progress: Progress, share: Percent, choice: Text?) -> Book? {
  claim if result is some(book) {
    books.has(book)
      and (choice == book.id or not progress.has_finished(book.id))
      and is_within_share(book.story, progress.knows, share)
  }

  // She isn't kept from a story that she could read.
  claim if result is none {
    every book in books {
      progress.has_finished(book.id) or not is_within_share(book.story, progress.knows, share)
    }
  }

  claim every book in books {
    if choice == book.id and is_within_share(book.story, progress.knows, share) {
      result?.id == choice
    }
  }

  chosen =
    books.first_where(book => choice == book.id and progress.knows.is_ready_for(book.story, share))
  if chosen is some(book) { return book }

  stumbles = Set.of(progress.stumbles)
  open = books.filter(book => is_open_to(progress, book, share))
  open.min_by(
    book => (
      progress.has_read(book.id),
      -stumbles_in(book.story, stumbles).size,
      book.story.stage else stages.past_the_last,
      progress.knows.unreadable_in(book.story.words).size,
    )
  )
}

pub fn stumbles_in(story: Story, stumbles: Set<Text>) -> Set<Text> {
  var found = Set<Text>()
  for word in story.words {
    if stumbles.has(word.text) { found.add(word.text) }
  }

  found
}
