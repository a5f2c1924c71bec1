// What a child knows, and so what she can read.
import ./language { Percent, Stage }
import ./story { Story, Word }

pub data Knowledge { sounds: Set<Text> = Set(), sight_words: Set<Text> = Set() }

pub spec fn Knowledge.has_all_of(self, stage: Stage) -> Bool {
  (every sound in stage.sounds { @sounds.has(sound) })
    and every word in stage.sight_words { @sight_words.has(word) }
}

pub spec fn Knowledge.has_sounds_of(self, word: Word) -> Bool {
  word.sounds is some(sounds) and every sound in sounds { @sounds.has(sound) }
}

pub fn Knowledge.can_sound_out(self, word: Word) -> Bool {
  claim result == @has_sounds_of(word)

  word.sounds is some(sounds) and sounds.all(sound => @sounds.has(sound))
}

pub fn Knowledge.can_read(self, word: Word) -> Bool {
  claim result == not is_unreadable(word, self)

  @can_sound_out(word) or @sight_words.has(word.text)
}

// The words that she can't read, in order and with their repeats.
pub fn Knowledge.unreadable_in(self, words: [Word]) -> List<read Word> {
  claim every word in result { words.has(word) and is_unreadable(word, self) }
  claim every word in words {
    if is_unreadable(word, self) { result.has(word) }
  }

  var unreadable = List<read Word>()
  for word in words {
    if not @can_read(word) { unreadable.push(word) }
  }

  unreadable
}

// She wasn't taught it by sight, and it has a sound that she doesn't know or can't be spelled.
pub spec fn is_unreadable(word: Word, knows: Knowledge) -> Bool {
  not knows.sight_words.has(word.text) and match word.sounds {
    some(sounds) => any sound in sounds { not knows.sounds.has(sound) }
    none => true
  }
}

pub spec fn is_within_share(story: Story, knows: Knowledge, share: Int) -> Bool {
  100 * story.words.count(word => is_unreadable(word, knows)) <= share * story.words.size
}

// How many of a story's running words may be unreadable.
pub fn allowance(words: [Word], share: Percent) -> Int { words.size * share / 100 }

pub fn Knowledge.is_ready_for(self, story: Story, share: Percent) -> Bool {
  claim result == is_within_share(story, self, share)

  // Most stories are far too hard or have been read, so this gives up as soon as it can.
  var spare = allowance(story.words, share)
  for word in story.words {
    if @can_read(word) { continue }
    if spare == 0 { return false }
    spare -= 1
  }

  true
}
