// The short word lists that check a suspected sound.
import ./knowledge { Knowledge }
import ./language { Language }
import ./progress { Progress }
import ./story { Book, Word }
import ./word_lists

pub type Check { pub readonly sound: Text, pub readonly words: List<Word> }
  // One word is never enough to judge a sound by.
  claim @words.size >= 2 and @words[0].text != @words[1].text
  claim every word in @words { word.has_sound(@sound) }

// She has been taught every sound of every word, and knows none of them by sight.
pub spec fn Check.is_fair_to(self, knows: Knowledge) -> Bool {
  every word in @words {
    knows.has_sounds_of(word) and not knows.sight_words.has(word.text)
  }
}

// Her record has only spellings, and the alphabet may have changed since it was written.
fn split_now(language: Language, text: Str) -> Word? {
  claim (result is not none) == (Word(language, text) succeeds)
  claim if result is some(word) { word.text == text and word.follows(language) }

  Word(language, text) catch _ { return none }
}

// A word on record can't be asked if a new alphabet has split it another way, it has a sound that
// she doesn't know, or she now knows it by sight.
fn askable(language: Language, knows: Knowledge, sound: Str, text: Str) -> Word? {
  claim if result is some(word) { word.text == text and could_test(word, sound, knows) }

  // No other word is left off.
  claim if Word(language, text) returns word {
    if could_test(word, sound, knows) and language.words_in(text) == [text] { result == some(word) }
  }

  word = try split_now(language, text)
  if language.words_in(text) != [text] or knows.sight_words.has(text) { return none }
  if word.has_sound(sound) and knows.can_sound_out(word) { word } else { none }
}

fn askable_on_record(language: Language, progress: Progress, sound: Str) -> List<Word> {
  claim every word in result { could_test(word, sound, progress.knows) }
  claim result.size < 2 or result[0].text != result[1].text
  claim every text in progress.words_on_record(sound) {
    if askable(language, progress.knows, sound, text) is some(word) { result.has(word) }
  }

  progress.words_on_record(sound).filter_map(text => askable(language, progress.knows, sound, text))
}

// It has `sound`, and she'd have to sound it out.
spec fn could_test(word: Word, sound: Str, knows: Knowledge) -> Bool {
  word.has_sound(sound) and knows.has_sounds_of(word) and not knows.sight_words.has(word.text)
}

// Each sound that's in all of `listed` is in `word` too.
spec fn has_shared_sounds(word: Word, listed: [Word]) -> Bool {
  every sound: Text {
    word.has_sound(sound) or any other in listed { not other.has_sound(sound) }
  }
}

// Listing `word` too would rule out no other cause for missing the whole list.
spec fn adds_nothing(word: Word, listed: [Word]) -> Bool {
  has_shared_sounds(word, listed) or any other in listed { other.text == word.text }
}

// Returns none if her record and the stories don't have two words that she could be checked on.
pub fn for_sound(language: Language, books: [Book], progress: Progress, sound: Str) -> Check? {
  proved require progress.suspected.has(sound)
  claim if result is some(check) { check.sound == sound and check.is_fair_to(progress.knows) }

  // If she can read the sound, and misses the others for some other reason, these words save it.
  claim if result is some(check) {
    every text in progress.words_on_record(sound) {
      if askable(language, progress.knows, sound, text) is some(word) { check.words.has(word) }
    }
  }

  claim if result is some(check) {
    first = askable_on_record(language, progress, sound)
    first.size <= check.words.size and check.words[..first.size] == first
  }

  // Trouble with another sound mustn't make her miss the whole list. So a sound is only in all of
  // its words if it's in all those that were left off too.
  claim if result is some(check) {
    every book in books {
      every word in book.story.words {
        if could_test(word, sound, progress.knows) { adds_nothing(word, check.words) }
      }
    }
  }

  var words = askable_on_record(language, progress, sound)
  ranked = candidates(books, progress, sound)

  // Each word that's without a sound which the list so far shares goes in, even past five.
  var shared = shared_sounds(words)
  for at, word in ranked {
    invariant words.is_empty() or are_shared_by(words, shared)
    invariant every seen in ranked[..at] { adds_nothing(seen, words) }

    is_needed = words.is_empty() or shared.any(other => not word.has_sound(other))
    if not is_needed or is_listed(word, words) { continue }
    words.push(word)
    shared = shared_sounds(words)
  }

  for word in ranked {
    if words.size >= word_lists.usual_size { break }
    if not is_listed(word, words) { words.push(word) }
  }

  if words.size < 2 { return none }
  Check { sound, words }
}

// The words that she'd have to sound out. Those with the fewest other suspects come first, since a
// miss on them points at `sound`, and then the shortest.
fn candidates(books: [Book], progress: Progress, sound: Str) -> List<read Word> {
  claim every book in books {
    every word in book.story.words {
      if could_test(word, sound, progress.knows) { result.has(word) }
    }
  }

  var words = word_lists.words_for(sound, books, progress.knows)
  words.retain(word => not progress.knows.sight_words.has(word.text))
  words.sort_by(word => (suspects_in(word, progress), word.length()))
  words
}

fn suspects_in(word: Word, progress: Progress) -> Int {
  sounds = word.sounds else return 0
  sounds.count(sound => progress.suspected.has(sound))
}

fn is_listed(word: Word, listed: [Word]) -> Bool { listed.any(other => other.text == word.text) }

spec fn are_shared_by(listed: [Word], sounds: [Text]) -> Bool {
  every sound: Text {
    sounds.has(sound) == every word in listed { word.has_sound(sound) }
  }
}

fn shared_sounds(listed: [Word]) -> List<Text> {
  claim listed.is_empty() or are_shared_by(listed, result)

  sounds = listed.first()?.sounds else return []
  sounds.filter(sound => listed.all(word => word.has_sound(sound)))
}

spec fn stumbles_with(sound: Str, language: Language, progress: Progress) -> Int {
  progress.stumbles.count(text => split_now(language, text) is some(word) and word.has_sound(sound))
}

// Her suspects, starting with the one that's in the most of her stumbles, since that explains the
// most. Ties go by the alphabet's order.
fn likeliest_first(language: Language, progress: Progress) -> List<Text> {
  claim every sound: Text {
    result.has(sound) == (language.alphabet.sounds().has(sound) and progress.suspected.has(sound))
  }

  claim every at in 0..result.size {
    every later in result[at..] {
      stumbles_with(later, language, progress) <= stumbles_with(result[at], language, progress)
    }
  }

  suspects = language.alphabet.in_order(progress.suspected)
  if suspects.size < 2 { return suspects }

  stumbles = progress.stumbles.map(text => split_now(language, text))
  var ranked = suspects.map(
    sound => (sound, stumbles.count(split => split is some(word) and word.has_sound(sound)))
  )
  prove every (sound, count) in ranked { count == stumbles_with(sound, language, progress) }
  ranked.sort_by(((_, count)) => -count)
  ranked.map(((sound, _)) => sound)
}

// The check for the likeliest of her suspects that can have one.
pub fn next(language: Language, books: [Book], progress: Progress) -> Check? {
  claim if result is some(check) {
    progress.suspected.has(check.sound) and check.is_fair_to(progress.knows)
  }

  // A suspect that can have a check only waits for one that's in as many of her stumbles.
  claim every sound in language.alphabet.sounds() {
    if progress.suspected.has(sound) and for_sound(language, books, progress, sound) is not none {
      result is some(check)
        and stumbles_with(sound, language, progress)
          <= stumbles_with(check.sound, language, progress)
    }
  }

  for sound in likeliest_first(language, progress) {
    if for_sound(language, books, progress, sound) is some(check) { return check }
  }

  none
}
