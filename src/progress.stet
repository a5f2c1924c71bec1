// How far a child has come. Only this module changes it.
import server/store
import ./checks { Check }
import ./knowledge { Knowledge }
import ./language { Percent }
import ./sound_record { SoundRecord }
import ./story { Book, Word }

const max_stumbles = 200

type Outcome = to_read_again | finished

pub type Progress {
  pub readonly knows: Knowledge = Knowledge {},
  pub readonly stumbles: List<Text> = [],  // Missed words that she hasn't read since, oldest first.
  pub readonly suspected: Set<Text> = Set(),  // These still count as known.
  pub readonly lost: Set<Text> = Set(),  // Taken away by a check, and not yet taught again.
  on_record: Map<Text, SoundRecord> = Map(),  // The words on record, by sound.
  stories: Map<Text, Outcome> = Map(),
}
  claim every sound in @suspected { @knows.sounds.has(sound) }
  claim every sound in @lost { not @knows.sounds.has(sound) }
  // Only a check or her adult's correction takes a sound away.
  claim every method except [record_check, correct] {
    every sound in old @knows.sounds { @knows.sounds.has(sound) }
  }
  // Only what she reads changes the words on record, or gives a sound another chance.
  claim every method except [record_reading, record_check, put_on_record] {
    identical(@on_record, old @on_record)
  }

// Saved records have this field under its first name.
pub Progress is store.Row { on_record as "last_read_in" }
pub Progress is Equal

pub fn Progress.new() -> Progress { Progress {} }

pub fn Progress.teach(edit self, lesson: Knowledge) {
  claim every sound: Text {
    @knows.sounds.has(sound) == (old @knows.sounds.has(sound) or lesson.sounds.has(sound))
  }

  claim every word: Text {
    @knows.sight_words.has(word)
      == (old @knows.sight_words.has(word) or lesson.sight_words.has(word))
  }

  @lost.retain(sound => not lesson.sounds.has(sound))
  @knows.sounds.add_all(lesson.sounds)
  @knows.sight_words.add_all(lesson.sight_words)
}

// Teaches whole stages at once. A sound that a check took away still has to be taught by name.
pub fn Progress.place(edit self, take covered: Knowledge) {
  claim @lost == old @lost
  claim every sound: Text {
    @knows.sounds.has(sound)
      == (old @knows.sounds.has(sound)
        or ((old covered).sounds.has(sound) and not @lost.has(sound)))
  }

  claim every word: Text {
    @knows.sight_words.has(word)
      == (old @knows.sight_words.has(word) or (old covered).sight_words.has(word))
  }

  covered.sounds.retain(sound => not @lost.has(sound))
  @teach(covered)
}

// Takes back what the adult recorded by mistake, as if it had never been taught.
pub fn Progress.correct(edit self, mistaken: Knowledge) {
  claim every sound: Text {
    @knows.sounds.has(sound) == (old @knows.sounds.has(sound) and not mistaken.sounds.has(sound))
  }

  @lost.retain(sound => not mistaken.sounds.has(sound))
  @suspected.retain(sound => not mistaken.sounds.has(sound))
  @knows.sounds.retain(sound => not mistaken.sounds.has(sound))
  @knows.sight_words.retain(word => not mistaken.sight_words.has(word))
}

// The latest comes first.
pub fn Progress.words_on_record(self, sound: Str) -> [Text] {
  record = @on_record.get(sound) else return []
  record.words
}

// She missed a whole check of `sound` and kept it, and hasn't sounded out a word with it since.
spec fn Progress.is_on_last_chance(self, sound: Str) -> Bool {
  @on_record.get(sound) is some(record) and record.is_on_last_chance
}

// One of the words has `sound`, and she got it right by sounding it out.
spec fn sounds_out(sound: Str, shown: [Word], missed: Set<Text>, knows: Knowledge) -> Bool {
  any word in shown {
    word.has_sound(sound)
      and not missed.has(word.text)
      and knows.has_sounds_of(word)
      and not knows.sight_words.has(word.text)
  }
}

pub fn Progress.has_read(self, story_id: Str) -> Bool { @stories.has(story_id) }

pub fn Progress.has_finished(self, story_id: Str) -> Bool {
  @stories.get(story_id) is some(:finished)
}

// Keeps her record from growing as editors replace their stories.
pub fn Progress.forget_withdrawn(edit self, published: Set<Text>) {
  claim every id in published {
    @has_read(id) == old @has_read(id) and @has_finished(id) == old @has_finished(id)
  }

  @stories.retain((id, _) => published.has(id))
}

// Records that she read `book`, and got each of its words right apart from `missed`.
pub fn Progress.record_reading(edit self, book: Book, missed: Set<Text>, share: Percent) {
  // However many words she misses, a reading takes no sound away.
  claim @knows.sounds == old @knows.sounds

  // A second reading always finishes a story.
  claim @has_read(book.id) and if old @has_read(book.id) { @has_finished(book.id) }

  // A sound stays on its last chance until she sounds out a word with it.
  claim every sound: Text {
    @is_on_last_chance(sound)
      == ((old self).is_on_last_chance(sound)
        and not sounds_out(sound, story.distinct(book.story.words), missed, @knows))
  }

  misses = book.story.words.count(word => missed.has(word.text))
  was_hard = misses > knowledge.allowance(book.story.words, share)
  @stories[book.id] = if was_hard and not @has_read(book.id) { :to_read_again } else { :finished }

  @knows.sight_words.retain(word => not missed.has(word))
  shown = story.distinct(book.story.words)
  @update_stumbles(shown, missed)
  @put_on_record(shown, missed)
  for sound, balance in evidence(shown, missed, @knows) {
    if balance < 0 and @knows.sounds.has(sound) { @suspected.add(sound) }
    if balance > 0 { _ = @suspected.swap_remove(sound) }
  }
}

// For each sound, the words in which she read it, less those in which she missed it. A word that
// she read by sight says nothing about its sounds, and nor does one that she missed but hasn't been
// taught to read.
fn evidence(shown: [Word], missed: Set<Text>, knows: Knowledge) -> Map<Text, Int> {
  var balances = Map<Text, Int>()
  for word in shown {
    sounds = word.sounds else continue
    was_missed = missed.has(word.text)
    if knows.sight_words.has(word.text) or (was_missed and not knows.can_sound_out(word)) {
      continue
    }

    for sound in sounds {
      balances.get_or_insert(sound, 0) += if was_missed { -1 } else { 1 }
    }
  }

  balances
}

pub type Verdict = known | revise | lost

// Records that she read the check's words, and got each of them right apart from `missed`.
pub fn Progress.record_check(edit self, check: Check, missed: Set<Text>) -> Verdict {
  proved require check.is_fair_to(@knows)
  proved require every text in missed {
    any word in check.words { word.text == text }
  }

  // The sound goes just when she misses the whole list, and either that has every word on record or
  // it's her last chance. No other sound is at stake.
  claim (result is :lost)
    == ((every word in check.words { missed.has(word.text) })
      and ((old self).is_on_last_chance(check.sound)
        or every word in (old self).words_on_record(check.sound) { missed.has(word) }))
  claim every sound: Text {
    @knows.sounds.has(sound)
      == (old @knows.sounds.has(sound) and not (sound == check.sound and result is :lost))
  }

  // A whole list that's missed is never without effect: the sound is to be taught again, or it's on
  // its last chance. Nothing else puts a sound there, and only sounding it out takes it off.
  claim if result is :lost {
    @lost.has(check.sound) and @words_on_record(check.sound).is_empty()
  }

  claim every sound: Text {
    @is_on_last_chance(sound)
      == if sound == check.sound and every word in check.words { missed.has(word.text) } {
        result is not :lost
      } else {
        (old self).is_on_last_chance(sound)
          and not sounds_out(sound, check.words, missed, old @knows)
      }
  }

  // A check settles its sound and casts no new doubt, so checks can't go round in a circle.
  claim every sound: Text {
    @suspected.has(sound) == (old @suspected.has(sound) and sound != check.sound)
  }

  @update_stumbles(check.words, missed)
  @put_on_record(check.words, missed)
  _ = @suspected.swap_remove(check.sound)
  if check.words.any(word => not missed.has(word.text)) {
    return if check.words.any(word => missed.has(word.text)) { :revise } else { :known }
  }

  // The words on record that she couldn't be asked were left off the list. They save the sound,
  // unless it's already on its last chance.
  if edit @on_record.get(check.sound) is some(record)
      and not record.is_on_last_chance
      and record.words.any(word => not missed.has(word)) {
    record.give_last_chance()
    return :revise
  }

  _ = @knows.sounds.swap_remove(check.sound)
  _ = @on_record.swap_remove(check.sound)
  @lost.add(check.sound)
  :lost
}

// The words that she missed become her latest stumbles, and those that she read are stumbles no
// more.
fn Progress.update_stumbles(edit self, shown: [Word], missed: Set<Text>) {
  spellings = Set.of(shown.map(word => word.text))
  @stumbles.retain(word => not spellings.has(word))
  for word in shown {
    if missed.has(word.text) { @stumbles.push(word.text) }
  }

  if @stumbles.size > max_stumbles { @stumbles.remove_range(0, @stumbles.size - max_stumbles) }
}

// Puts each word that she got right, other than by sight, on the record of each of its sounds. Her
// adult may have helped with one that she can't sound out, so that only goes on an empty record.
fn Progress.put_on_record(edit self, shown: [Word], missed: Set<Text>) {
  claim if every word in shown { missed.has(word.text) } { identical(@on_record, old @on_record) }

  claim every sound: Text {
    @is_on_last_chance(sound)
      == ((old self).is_on_last_chance(sound) and not sounds_out(sound, shown, missed, @knows))
  }

  for at, word in shown {
    invariant every sound: Text {
      @is_on_last_chance(sound)
        == ((old self).is_on_last_chance(sound)
          and not sounds_out(sound, shown[..at], missed, @knows))
    }

    if missed.has(word.text) or @knows.sight_words.has(word.text) { continue }
    sounds = word.sounds else continue
    was_taught = @knows.can_sound_out(word)
    spec before = self
    for done, sound in sounds {
      invariant every other: Text {
        @is_on_last_chance(other)
          == (before.is_on_last_chance(other) and not (was_taught and sounds[..done].has(other)))
      }

      if edit @on_record.get(sound) is some(record) {
        if was_taught { record.add(word.text) }
      } else {
        @on_record[sound] = SoundRecord(word.text)
      }
    }
  }
}
