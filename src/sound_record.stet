// A sound's *words on record*: the latest in which a child read it. They speak for the sound when
// it's in doubt, since its check begins with them.
//
// If she misses a whole check that had to leave one of them off, she keeps the sound, but it's then
// on its *last chance*. The next check that she wholly misses takes it away, unless she has sounded
// out a word with it in between.
import server/store

const max_words = 3

pub type SoundRecord {
  pub readonly words: List<Text>,  // latest first
  pub readonly is_on_last_chance: Bool = false,
}
  claim 1 <= @words.size <= max_words
  // allow(slow-guard): there are at most three words.
  claim every word in @words { @words.count(each => each == word) == 1 }

pub SoundRecord is store.Row {
  version = 2
  is_on_last_chance as "is_spent"  // Saved records have the field under its first name.

  // The first version kept one word.
  fn upgrade(take old: Text) -> SoundRecord { SoundRecord(old) }
}

pub SoundRecord is Equal

pub fn SoundRecord.new(take word: Text) -> SoundRecord {
  claim result.words == [word] and not result.is_on_last_chance

  SoundRecord { words: [word] }
}

// She has sounded out `word`.
pub fn SoundRecord.add(edit self, take word: Text) {
  @words.retain(other => other != word)
  @words.insert(0, word)
  @words.truncate(max_words)
  @is_on_last_chance = false
}

pub fn SoundRecord.give_last_chance(edit self) { @is_on_last_chance = true }
