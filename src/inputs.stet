// Reads a word or a sound that a caller typed, or refuses the request.
import ./language { Language }
import ./refusals

// The word's spelling. It may have been typed with a capital or a full stop.
pub fn word(language: Language, typed: Str) -> Text {
  [spelling] = language.words_in(typed) else fail refusals.not_one_word(typed)
  spelling
}

// The sound's name in the language's alphabet.
pub fn sound(language: Language, typed: Str) -> Text {
  language.alphabet.sound_named(typed) else fail refusals.unknown_sound(typed)
}
