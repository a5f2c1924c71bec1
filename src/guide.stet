// Decides what a child does next.
import ./knowledge { is_within_share }
import ./language { Language }
import ./offers
import ./progress { Progress }
import ./story { Book }

pub type Step = story(Book) | out_of_stories

pub fn next_step(language: Language, books: [Book], progress: Progress) -> Step {
  claim if result is :story(book) {
    books.has(book) and is_within_share(book.story, progress.knows, language.max_unreadable_percent)
  }

  if offers.choose(books, progress, language.max_unreadable_percent) is some(book) {
    return :story(book)
  }

  :out_of_stories
}
