// Finds where children run out of stories that they can read.
import bitset { BitSet }
import ./knowledge { Knowledge, is_within_share }
import ./language { Language, Percent }
import ./lessons { Lesson }
import ./progress { Progress }
import ./story { Book }

// A child has run out just when there's no story to offer her, even if a check or a lesson is due.
pub fn has_run_out(books: [Book], progress: Progress, share: Percent) -> Bool {
  claim result == every book in books {
    progress.has_finished(book.id) or not is_within_share(book.story, progress.knows, share)
  }

  books.all(
    book => progress.has_finished(book.id) or not progress.knows.is_ready_for(book.story, share)
  )
}

// The children who have run out, and know just the same sounds. `knows` has the sight words that
// they all share, so each of them could read a story that's written from it.
pub data Gap {
  knows: Knowledge,
  children: Int,
  unfinished: BitSet,  // The positions in the library of the stories that any of them has left.
}

// The lesson that would do most to open those stories, going by what they all know.
pub fn Gap.way_on(self, language: Language, books: [Book]) -> Lesson? {
  lessons.choose(language, @unfinished.list().map(at => books[at]), @knows)
}

pub type Survey {
  pub readonly children: Int = 0,
  pub readonly run_out: Int = 0,
  gaps: Map<List<Text>, Gap> = Map(),  // by their sounds, in the alphabet's order
}

pub fn Survey.new() -> Survey { Survey {} }

pub fn Survey.add(edit self, language: Language, books: [Book], progress: Progress) {
  @children += 1
  if not has_run_out(books, progress, language.max_unreadable_percent) { return }

  @run_out += 1
  sounds = language.alphabet.sounds().filter(sound => progress.knows.sounds.has(sound))
  edit gap = @gaps.get_or_insert_by(sounds, () => {
    Gap {
      knows: Knowledge { sounds: Set.of(sounds), sight_words: progress.knows.sight_words },
      children: 0,
      unfinished: BitSet(),
    }
  })

  gap.knows.sight_words.retain(word => progress.knows.sight_words.has(word))
  gap.children += 1
  for at, book in books {
    if not progress.has_finished(book.id) { gap.unfinished.add(at) }
  }
}

// Of two gaps with as many children, the one that's reached earlier comes first.
pub fn Survey.largest_first(self) -> List<Gap> {
  @gaps.values().sorted_by(gap => (-gap.children, gap.knows.sounds.size))
}
