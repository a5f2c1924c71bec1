// Finds where children run out of stories that they can read.
import bitset { BitSet }
import ./knowledge { Knowledge, is_within_share }
import ./language { Language, Percent }
import ./lessons { Lesson }
import ./offers
import ./progress { Progress }
import ./stages
import ./story { Book }

// A child has run out just when there's no story to offer her, even if a check or a lesson is due.
// A finished story doesn't count, even if her adult has chosen it.
pub fn has_run_out(books: [Book], progress: Progress, share: Percent) -> Bool {
  claim result == every book in books {
    progress.has_finished(book.id) or not is_within_share(book.story, progress.knows, share)
  }

  not books.any(book => offers.is_open_to(progress, book, share))
}

// The children who have run out, and know just the same sounds. `knows` has the sight words that
// they all share, so each of them could read a story that's written from it.
pub data Gap {
  knows: Knowledge,
  children: Int,
  unfinished: BitSet,  // The positions in the library of the stories that any of them has left.
}

// Their next lesson, going by what they all know and the stories that any of them has left.
pub fn Gap.way_on(self, language: Language, books: [Book]) -> Lesson? {
  lessons.choose(language, @unfinished.list().map(at => books[at]), @knows)
}

// A gap while it's being counted. Any adult can add 500, so it takes only a bit for each word.
data Tally { children: Int, sight_words: BitSet, unfinished: BitSet }

pub type Survey {
  pub readonly children: Int = 0,
  pub readonly run_out: Int = 0,
  children_by_stage: Map<Int, Int> = Map(),
  run_out_by_stage: Map<Int, Int> = Map(),
  tallies: Map<List<Bool>, Tally> = Map(),  // by which of the alphabet's sounds they know
  word_bits: Map<Text, Size> = Map(),       // The bit that stands for each sight word.
}

pub fn Survey.new() -> Survey { Survey {} }

pub fn Survey.add(edit self, language: Language, books: [Book], progress: Progress) {
  stage = stages.of_child(language.stages, progress.knows)
  @children += 1
  @children_by_stage.increment(stage)
  if not has_run_out(books, progress, language.max_unreadable_percent) { return }

  @run_out += 1
  @run_out_by_stage.increment(stage)
  var sight_words = BitSet()
  for word in progress.knows.sight_words {
    next_bit = @word_bits.size
    sight_words.add(@word_bits.get_or_insert(word, next_bit))
  }

  is_known = language.alphabet.sounds().map(sound => progress.knows.sounds.has(sound))
  edit tally =
    @tallies.get_or_insert(is_known, Tally { children: 0, sight_words, unfinished: BitSet() })
  tally.children += 1
  tally.sight_words.retain_all(sight_words)
  for at, book in books {
    if not progress.has_finished(book.id) { tally.unfinished.add(at) }
  }
}

pub fn Survey.children_at(self, stage: Int) -> Int { @children_by_stage.get(stage) else 0 }

pub fn Survey.run_out_at(self, stage: Int) -> Int { @run_out_by_stage.get(stage) else 0 }

pub fn Survey.gap_count(self) -> Int { @tallies.size }

// Of two gaps with as many children, the one that's reached earlier comes first.
pub fn Survey.largest(self, limit: Size, language: Language) -> List<Gap> {
  sounds = language.alphabet.sounds()
  var entries = @tallies.entry_list()
  entries.sort_by(entry => (-entry.value.children, entry.key.count(is_known => is_known)))
  entries.first_items(limit).map(entry => {
    (is_known, tally) = (entry.key, entry.value)
    var knows = Knowledge {}
    for at, sound in sounds {
      if is_known[at] { knows.sounds.add(sound) }
    }

    for word, bit in @word_bits {
      if tally.sight_words.has(bit) { knows.sight_words.add(word) }
    }

    Gap { knows, children: tally.children, unfinished: tally.unfinished }
  })
}
