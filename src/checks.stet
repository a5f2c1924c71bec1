// The short word lists that check a suspected sound.
import ./knowledge { Knowledge }
import ./language { Language }
import ./lessons
import ./progress { Progress }
import ./story { Book, Word }

pub type Check { pub readonly sound: Text, pub readonly words: List<Word> }
  // One word is never enough to judge a sound by.
  claim @words.size >= 2 and @words[0].text != @words[1].text
  claim every word in @words { word.has_sound(@sound) }

// She has been taught every sound of every word.
pub spec fn Check.is_fair_to(self, knows: Knowledge) -> Bool {
  every word in @words { knows.has_sounds_of(word) }
}

// The word in which she last read `sound`, unless a new alphabet has split it another way, or it
// has a sound that she doesn't know.
fn last_read_word(language: Language, progress: Progress, sound: Str) -> Word? {
  word = Word(language, try progress.last_read_in.get(sound)) catch _ { return none }
  if language.words_in(word.text) != [word.text] { return none }
  if word.has_sound(sound) and progress.knows.can_sound_out(word) { word } else { none }
}

// It has `sound`, and she'd have to sound it out.
spec fn could_test(word: Word, sound: Str, knows: Knowledge) -> Bool {
  word.has_sound(sound) and knows.has_sounds_of(word) and not knows.sight_words.has(word.text)
}

// Each sound that's in all of `listed` is in `word` too.
spec fn has_shared_sounds(word: Word, listed: [Word]) -> Bool {
  every sound: Text {
    word.has_sound(sound) or any other in listed { not other.has_sound(sound) }
  }
}

// Returns none if the stories don't have two words that she could be checked on.
pub fn for_sound(language: Language, books: [Book], progress: Progress, sound: Str) -> Check? {
  proved require progress.suspected.has(sound)
  claim if result is some(check) { check.sound == sound and check.is_fair_to(progress.knows) }

  // If she can read the sound, and misses the others for some other reason, this word saves it.
  claim if result is some(check) and last_read_word(language, progress, sound) is some(word) {
    check.words[0] == word
  }

  // Trouble with another sound can't make her miss the whole list, if the stories have a way round.
  claim if result is some(check) {
    every book in books {
      every word in book.story.words {
        if could_test(word, sound, progress.knows) { has_shared_sounds(word, check.words) }
      }
    }
  }

  var words = List<Word>()
  if last_read_word(language, progress, sound) is some(word) { words.push(word) }
  for word in candidates(books, progress, sound) {
    if words.size >= lessons.short_list_size { break }
    if word.has_sound(sound) and words.all(other => other.text != word.text) { words.push(word) }
  }

  if words.size < 2 { return none }
  Check { sound, words }
}

// The words that she'd have to sound out. Those with the fewest other suspects come first, since a
// miss on them points at `sound`, and then the shortest.
fn candidates(books: [Book], progress: Progress, sound: Str) -> List<Word> {
  lessons.words_for(sound, books, progress.knows, word => {
    if progress.knows.sight_words.has(word.text) { return none }
    (try word.sounds).count(other => progress.suspected.has(other))
  })
}

// The check for the first of her suspected sounds that can have one.
pub fn next(language: Language, books: [Book], progress: Progress) -> Check? {
  claim if result is some(check) {
    progress.suspected.has(check.sound) and check.is_fair_to(progress.knows)
  }

  for sound in language.alphabet.sounds() {
    if not progress.suspected.has(sound) { continue }
    if for_sound(language, books, progress, sound) is some(check) { return check }
  }

  none
}
