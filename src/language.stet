// What the editors supply for each language.
import ./alphabet { Alphabet }
import ./words

// A short name for paths, such as "yo" or "ha".
pub type LanguageCode = Text where is_language_code(it)

fn is_language_code(code: Str) -> Bool {
  2 <= code.size <= 16 and code.bytes.all(byte => byte is 'a'..='z' | '0'..='9' | '-')
}

pub type Percent = Int where 0 <= it <= 100

pub data Language {
  name: Text,
  alphabet: Alphabet,
  sight_words: Set<Text> = Set(),   // The words that may be taught whole.
  max_unreadable_percent: Percent,  // of a story's running words
}

pub fn Language.words_in(self, text: Str) -> List<Text> {
  words.find(text, @alphabet.has_apostrophe())
}

pub data NotOneWord { typed: Text }

// The spelling of a word that someone typed, perhaps with a capital or a full stop.
pub fn Language.word(self, typed: Str) -> Text {
  [word] = @words_in(typed) else fail NotOneWord { typed }
  word
}
