// What the editors supply for each language.
import ./alphabet { Alphabet, Piece }
import ./words

// A short name for paths, such as "yo" or "ha".
pub type LanguageCode = Text where is_language_code(it)

fn is_language_code(code: Str) -> Bool {
  2 <= code.size <= 16 and code.bytes.all(byte => byte is 'a'..='z' | '0'..='9' | '-')
}

pub type Percent = Int where 0 <= it <= 100

pub data Language {
  name: Text,
  alphabet: Alphabet,
  sight_words: Set<Text> = Set(),         // The words that may be taught whole.
  breaks: Map<Text, List<Text>> = Map(),  // The parts of each word in which a pair isn't one.
  max_unreadable_percent: Percent,        // of a story's running words
}

pub fn Language.words_in(self, text: Str) -> List<Text> {
  words.find(text, @alphabet.has_apostrophe())
}

pub data NotOneWord { typed: Text }

// The spelling of a word that someone typed, perhaps with a capital or a full stop.
pub fn Language.word(self, typed: Str) -> Text {
  [word] = @words_in(typed) else fail NotOneWord { typed }
  word
}

pub type BadBreak = not_in_parts(Text) | repeated(Text)

// Two letters may meet without being a pair. Where "ọn" is a letter, "ọ̀|nà" says that this word
// doesn't have it.
pub fn Language.add_break(edit self, typed: Str) {
  parts = typed.split('|').map(part => words.spelling(part))
  word = words.spelling(parts.join(""))
  if parts.size < 2 or parts.has("") or @words_in(word) != [word] {
    fail BadBreak.not_in_parts(typed)
  }

  if @breaks.has(word) { fail BadBreak.repeated(word) }

  // This fails if the bar cuts a letter's mark off.
  for part in parts { _ = @alphabet.split(part) }
  @breaks[word] = parts
}

pub fn Language.split(self, word: Str) -> List<Piece> {
  parts = @breaks.get(word) else return @alphabet.split(word)
  parts.flat_map(part => @alphabet.split(part))
}
