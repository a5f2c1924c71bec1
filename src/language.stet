// What the editors supply for each language.

// A short name for paths, such as "yo" or "ha".
pub type LanguageCode = Text where is_language_code(it)

fn is_language_code(code: Str) -> Bool {
  2 <= code.size <= 16 and code.bytes.all(byte => byte is 'a'..='z' | '0'..='9' | '-')
}

pub type Percent = Int where 0 <= it <= 100

pub data Language {
  name: Text,
  max_unreadable_percent: Percent,  // of a story's running words
}
