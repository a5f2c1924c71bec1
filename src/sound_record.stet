// The words that speak for one of a child's sounds when it's in doubt.
import server/store

const max_words = 3

pub type SoundRecord {
  pub readonly words: List<Text>,  // latest first
  // Whether they've saved the sound from a wholly missed check, since she last sounded out a word.
  pub readonly is_spent: Bool = false,
}
  claim 1 <= @words.size <= max_words
  // allow(slow-guard): there are at most three words.
  claim every word in @words { @words.count(each => each == word) == 1 }

pub SoundRecord is store.Row {
  version = 2

  // The first version kept one word.
  fn upgrade(take old: Text) -> SoundRecord { SoundRecord(old) }
}

pub SoundRecord is Equal

pub fn SoundRecord.new(take word: Text) -> SoundRecord {
  claim result.words == [word] and not result.is_spent

  SoundRecord { words: [word] }
}

// She has sounded out `word`.
pub fn SoundRecord.add(edit self, take word: Text) {
  @words.retain(other => other != word)
  @words.insert(0, word)
  @words.truncate(max_words)
  @is_spent = false
}

pub fn SoundRecord.spend(edit self) { @is_spent = true }
