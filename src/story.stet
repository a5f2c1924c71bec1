// A story, with what each of its words asks of a reader.
import unicode
import server/store
import ./alphabet
import ./language { Language }
import ./stages

pub const max_words = 1_000

// `sounds` is none for a sight word that the alphabet can't spell, such as a foreign name.
pub data Word { text: Text, sounds: List<Text>? }

pub fn Word.has_sound(self, sound: Str) -> Bool { @sounds is some(sounds) and sounds.has(sound) }

// Marks add nothing to a word's length.
pub fn Word.length(self) -> Int { unicode.grapheme_count(@text) }

// Its sounds are just those of its split. Only a sight word that can't be split goes without.
pub spec fn Word.follows(self, language: Language) -> Bool {
  match @sounds {
    some(sounds) => language.split(@text) returns _
      and if language.split(@text) returns pieces { alphabet.are_sounds_of(pieces, sounds) }
    none => language.sight_words.has(@text) and not (language.split(@text) returns _)
  }
}

pub fn Word.new(language: Language, text: Str) -> Word {
  claim if succeeds { result.text == text and result.follows(language) }
  claim succeeds == (language.split(text) succeeds or language.sight_words.has(text))

  pieces = language.split(text) catch e {
    if language.sight_words.has(text) { return Word { text, sounds: none } }
    fail e
  }

  Word { text, sounds: alphabet.sounds_in(pieces) }
}

// Leaves out the repeats of each word.
pub fn distinct(words: [Word]) -> List<Word> {
  claim every first in result { words.has(first) }
  claim every word in words {
    any first in result { first.text == word.text }
  }

  var seen = Set<Text>(), firsts = List<Word>()
  for word in words {
    if seen.has(word.text) { continue }
    seen.add(word.text)
    firsts.push(word)
  }

  firsts
}

pub type Story {
  pub readonly title: Text,
  pub readonly text: Text,
  pub readonly words: List<Word>,   // The running words of `text`, with their repeats.
  pub readonly stage: Int? = none,  // It's none if no stage is enough.
}

pub Story is store.Row, Equal

pub data WrongLength {}

// Every word that's found in the text is counted, with the sounds that this language gives it.
// The stage is the one that this language's order gives those words.
pub spec fn Story.follows(self, language: Language) -> Bool {
  opaque
  language.words_in(@text) returns _
    and (if language.words_in(@text) returns found { @words.map(word => word.text) == found })
    and stages.is_stage_of(@stage, @words, language)
    and every word in @words { word.follows(language) }
}

// Each word is a sight word of the language, or has only sounds of its alphabet.
pub spec fn Story.can_be_taught_in(self, language: Language) -> Bool {
  every word in @words {
    language.sight_words.has(word.text)
      or (word.sounds is some(sounds)
        and every sound in sounds { language.alphabet.has_sound(sound) })
  }
}

pub proof fn saved_story_can_be_taught(story: Story, language: Language) {
  claim if story.follows(language) { story.can_be_taught_in(language) }
}

pub fn Story.new(language: Language, title: Str, text: Str) -> Story {
  claim if succeeds { result.text == text and result.follows(language) }

  found = language.words_in(text)
  if found.is_empty() or found.size > max_words { fail WrongLength {} }
  words = found.map(word => Word(language, word))
  Story { title, text, words, stage: stages.of_story(language, words) }
}

// A story in the library. Lists of them share the stored stories.
pub data Book { id: Text, story: Frozen<Story> }
