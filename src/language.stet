// What the editors supply for each language.
import ./alphabet { Alphabet, NotInAlphabet, Piece, decomposed }
import ./words

// A short name for paths, such as "yo" or "ha".
pub type LanguageCode = Text where is_language_code(it)

fn is_language_code(code: Str) -> Bool {
  2 <= code.size <= 16 and code.bytes.all(byte => byte is 'a'..='z' | '0'..='9' | '-')
}

pub type Percent = Int where 0 <= it <= 100

// One stage of a teaching order. Its sounds are taught first, and then its sight words.
pub data Stage { sounds: List<Text>, sight_words: List<Text> }

pub data Language {
  name: Text,
  alphabet: Alphabet,
  sight_words: Set<Text> = Set(),         // The words that may be taught whole.
  breaks: Map<Text, List<Text>> = Map(),  // The parts of each word in which a pair isn't one.
  max_unreadable_percent: Percent,        // of a story's running words
  stages: List<Stage> = [],               // The teaching order. The first is stage 1.
}

// A stage's number as it's sent. It isn't an Int, so that one which is too large for that gets the
// same refusal as any other that names no stage.
pub type StageNumber = F64 where it == it.floor(), "must be a whole number"

// Returns none if `number` names no stage.
pub fn Language.stages_through(self, number: StageNumber) -> [Stage]? {
  last = try number.to_int()
  if 1 <= last <= @stages.size { @stages[..last] } else { none }
}

pub fn Language.words_in(self, text: Str) -> List<Text> {
  words.find(text, @alphabet.has_apostrophe())
}

pub type BadBreak = not_in_parts(Text) | repeated(Text)

fn are_parts_of(word: Str, parts: [Text]) -> Bool {
  parts.flat_map(part => decomposed(part)) == decomposed(word)
}

// Each break has all the characters of its word, in order.
pub spec fn Language.has_whole_breaks(self) -> Bool {
  every word, parts in @breaks {
    are_parts_of(word, parts) returns _
      and if are_parts_of(word, parts) returns is_whole { is_whole }
  }
}

pub spec fn Language.has_all_of(self, stage: Stage) -> Bool {
  (every sound in stage.sounds { @alphabet.has_sound(sound) })
    and every word in stage.sight_words { @sight_words.has(word) }
}

// This holds of every saved language.
pub spec fn Language.is_valid(self) -> Bool {
  @has_whole_breaks() and every stage in @stages { @has_all_of(stage) }
}

// Two letters may meet without being a pair. Where "ọn" is a letter, "ọ̀|nà" says that this word
// doesn't have it.
pub fn Language.add_break(edit self, typed: Str) {
  claim if old @has_whole_breaks() { @has_whole_breaks() }

  parts = typed.split('|').map(part => words.spelling(part))
  word = words.spelling(parts.join(""))
  if parts.size < 2 or parts.has("") or @words_in(word) != [word] {
    fail BadBreak.not_in_parts(typed)
  }

  if @breaks.has(word) { fail BadBreak.repeated(word) }

  // This fails if the bar cuts a letter's mark off.
  for part in parts { _ = @alphabet.split(part) }
  if not are_parts_of(word, parts) { fail BadBreak.not_in_parts(typed) }
  @breaks[word] = parts
}

// The parts of `word` that no letter reaches out of, or none if no break applies to it. A joined
// word without a break of its own has those of the words that it joins.
fn Language.break_for(self, word: Str) -> List<Text>? {
  claim if result is some(parts) and @has_whole_breaks() { are_parts_of(word, parts) }
  claim if @breaks.has(word) { result == @breaks.get(word) }
  claim (result is none)
    == (not @breaks.has(word)
      and every run in @alphabet.cut_at_joiners(word) { not @breaks.has(run) })

  if @breaks.get(word) is some(parts) { return parts }
  runs = @alphabet.cut_at_joiners(word)
  if not runs.any(run => @breaks.has(run)) { return none }

  parts = runs.flat_map(run => @breaks.get(run) else [run])
  if not are_parts_of(word, parts) { panic("a word decomposes as its parts do") }
  parts
}

pub fn Language.split(self, word: Str) -> List<Piece> {
  claim if succeeds and @has_whole_breaks() { @alphabet.spells(decomposed(word), result) }
  claim if succeeds {
    every piece in result { @alphabet.explains(piece) }
  }

  // A letter pair is only parted by a break, and no letter reaches across one.
  claim if succeeds and @break_for(word) is none { result == @alphabet.split(word) }
  claim if succeeds and @break_for(word) is some(parts) {
    result == parts.flat_map(part => @alphabet.split(part))
  }

  parts = @break_for(word) else return @alphabet.split(word)
  var pieces = List<Piece>()
  for at, part in parts {
    invariant pieces.flat_map(piece => piece.chars)
      == parts[..at].flat_map(done => decomposed(done))
    invariant every piece in pieces { @alphabet.explains(piece) }

    pieces.append(@alphabet.split(part) catch e { fail NotInAlphabet { ..e, word } })
  }

  pieces
}
