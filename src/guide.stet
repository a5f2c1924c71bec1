// Decides what a child does next.
import ./checks { Check }
import ./knowledge { is_within_share }
import ./language { Language }
import ./lessons { Lesson }
import ./offers
import ./progress { Progress }
import ./story { Book }

pub type Step = check(Check) | story(Book) | teach(Lesson) | out_of_stories

// A doubt is settled first, and a lost sound is taught again. After that she reads while she can.
pub fn next_step(language: Language, books: [Book], progress: Progress, choice: Text?) -> Step {
  claim if result is :story(book) {
    books.has(book)
      and (choice == book.id or not progress.has_finished(book.id))
      and is_within_share(book.story, progress.knows, language.max_unreadable_percent)
  }

  claim if result is :check(check) {
    progress.suspected.has(check.sound) and check.is_fair_to(progress.knows)
  }

  claim if result is :teach(lesson) { lesson.is_new_to(progress.knows) }
  claim if result is :teach(lesson) and language.is_valid() { lesson.is_in(language) }

  // A new lesson skips nothing in the order. Once she knows all of that, it's for a story that she
  // has yet to finish.
  claim if result is :teach(lesson) and not (lesson is :sound(sound) and progress.lost.has(sound)) {
    if every stage in language.stages { progress.knows.has_all_of(stage) } {
      any book in books {
        not progress.has_finished(book.id) and lesson.leads_to(book.story, progress.knows)
      }
    } else {
      lesson.skips_nothing(language.stages, progress.knows)
    }
  }

  // Once her checks are done, nothing comes before a sound that one of them took away.
  claim if result is not :check(_)
      and any sound in language.alphabet.sounds() { progress.lost.has(sound) } {
    result is :teach(:sound(sound)) and progress.lost.has(sound)
  }

  // The guide only gives up once she has finished every story, and then has no new lesson.
  claim if result is :teach(lesson) and every book in books { progress.has_finished(book.id) } {
    lesson is :sound(sound) and progress.lost.has(sound)
  }

  claim if result is :out_of_stories {
    every book in books { progress.has_finished(book.id) }
  }

  // Only a check or a lost sound comes before a chosen story that's within the share.
  claim every chosen in books {
    if choice == chosen.id
        and is_within_share(chosen.story, progress.knows, language.max_unreadable_percent) {
      result is :check(_)
        or (result is :teach(:sound(sound)) and progress.lost.has(sound))
        or (result is :story(book) and book.id == chosen.id)
    }
  }

  if checks.next(language, books, progress) is some(check) { return :check(check) }
  if language.alphabet.sounds().first_where(sound => progress.lost.has(sound)) is some(sound) {
    return :teach(:sound(sound))
  }

  if offers.choose(books, progress, language.max_unreadable_percent, choice) is some(book) {
    return :story(book)
  }

  waiting = books.filter(book => not progress.has_finished(book.id))
  if waiting.is_empty() { return :out_of_stories }
  :teach(lessons.choose(language, waiting, progress.knows) else no_lesson(language, books))
}

// The suspects for her adult to go over with her, or none if her `step` is a check. Checks come
// first, so with any other step, none of her suspects can have one.
pub fn to_revise(step: Step, language: Language, progress: Progress) -> List<Text>? {
  if step is :check(_) { none } else { language.alphabet.in_order(progress.suspected) }
}

// It's proved that this is only reached if a story isn't split by the language, which
// `State.is_valid` rules out.
fn no_lesson(language: Language, books: [Book]) -> never {
  proved require any book in books { not book.story.follows(language) }

  panic("a story's words disagree with its language")
}
