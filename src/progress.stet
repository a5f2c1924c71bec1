// How far a child has come. Only this module changes it.
import server/store
import ./knowledge { Knowledge }
import ./language { Percent }
import ./story { Book, Word }

const max_stumbles = 200

type Outcome = to_read_again | finished

pub type Progress {
  pub readonly knows: Knowledge = Knowledge {},
  pub readonly stumbles: List<Text> = [],  // Missed words that she hasn't read since, oldest first.
  stories: Map<Text, Outcome> = Map(),
}

pub Progress is store.Row, Equal

pub fn Progress.new() -> Progress { Progress {} }

pub fn Progress.teach(edit self, lesson: Knowledge) {
  claim every sound: Text {
    @knows.sounds.has(sound) == (old @knows.sounds.has(sound) or lesson.sounds.has(sound))
  }

  @knows.sounds.add_all(lesson.sounds)
  @knows.sight_words.add_all(lesson.sight_words)
}

// Takes back what the adult recorded by mistake.
pub fn Progress.correct(edit self, mistaken: Knowledge) {
  @knows.sounds.retain(sound => not mistaken.sounds.has(sound))
  @knows.sight_words.retain(word => not mistaken.sight_words.has(word))
}

pub fn Progress.has_read(self, story_id: Str) -> Bool { @stories.has(story_id) }

pub fn Progress.has_finished(self, story_id: Str) -> Bool {
  @stories.get(story_id) is some(:finished)
}

// Keeps her record from growing as editors replace their stories.
pub fn Progress.forget_withdrawn(edit self, published: Set<Text>) {
  @stories.retain((id, _) => published.has(id))
}

// Records that she read `book`, and got each of its words right apart from `missed`.
pub fn Progress.record_reading(edit self, book: Book, missed: Set<Text>, share: Percent) {
  // However many words she misses, a reading takes no sound away.
  claim @knows.sounds == old @knows.sounds

  misses = book.story.words.count(word => missed.has(word.text))
  was_hard = misses > knowledge.allowance(book.story, share)
  @stories[book.id] = if was_hard and not @has_read(book.id) { :to_read_again } else { :finished }

  @knows.sight_words.retain(word => not missed.has(word))
  @note_words(story.distinct(book.story.words), missed)
}

fn Progress.note_words(edit self, shown: [Word], missed: Set<Text>) {
  spellings = Set.of(shown.map(word => word.text))
  @stumbles.retain(word => not spellings.has(word))
  for word in shown {
    if missed.has(word.text) { @stumbles.push(word.text) }
  }

  if @stumbles.size > max_stumbles { @stumbles.remove_range(0, @stumbles.size - max_stumbles) }
}
