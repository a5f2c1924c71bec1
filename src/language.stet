// What the editors supply for each language.
import ./alphabet { Alphabet, NotInAlphabet, Piece, decomposed }
import ./words

// A short name for paths, such as "yo" or "ha".
pub type LanguageCode = Text where is_language_code(it)

fn is_language_code(code: Str) -> Bool {
  2 <= code.size <= 16 and code.bytes.all(byte => byte is 'a'..='z' | '0'..='9' | '-')
}

pub type Percent = Int where 0 <= it <= 100

// One stage of a teaching order. Its sounds are taught first, and then its sight words.
pub data Stage { sounds: List<Text>, sight_words: List<Text> }

pub data Language {
  name: Text,
  alphabet: Alphabet,
  sight_words: Set<Text> = Set(),  // The words that may be taught whole.
  // Two letters may meet without being a pair, and a *break* marks the place with a bar. Where "ọn"
  // is a letter, the break "ọ̀|nà" keeps that word's "ọ" and "n" apart. It's saved under its word as
  // the *segments* between its bars, here "ọ̀" and "nà". Each segment is split by itself.
  breaks: Map<Text, List<Text>> = Map(),
  max_unreadable_percent: Percent,  // of a story's running words
  stages: List<Stage> = [],         // The teaching order. The first is stage 1.
}

// A stage's number as it's sent. It isn't an Int, so that one which is too large for that gets the
// same refusal as any other that names no stage.
pub type StageNumber = F64 where it == it.floor(), "must be a whole number"

// Returns none if `number` names no stage.
pub fn Language.stages_through(self, number: StageNumber) -> [Stage]? {
  last = try number.to_int()
  if 1 <= last <= @stages.size { @stages[..last] } else { none }
}

pub fn Language.words_in(self, text: Str) -> List<Text> {
  words.find(text, @alphabet.has_apostrophe())
}

pub type BadBreak = malformed(Text) | repeated(Text)

fn are_segments_of(word: Str, segments: [Text]) -> Bool {
  segments.flat_map(segment => decomposed(segment)) == decomposed(word)
}

// Each break has all the characters of its word, in order.
pub spec fn Language.has_whole_breaks(self) -> Bool {
  every word, segments in @breaks {
    are_segments_of(word, segments) returns _
      and if are_segments_of(word, segments) returns is_whole { is_whole }
  }
}

pub spec fn Language.has_all_of(self, stage: Stage) -> Bool {
  (every sound in stage.sounds { @alphabet.has_sound(sound) })
    and every word in stage.sight_words { @sight_words.has(word) }
}

// This holds of every saved language.
pub spec fn Language.is_valid(self) -> Bool {
  @has_whole_breaks() and every stage in @stages { @has_all_of(stage) }
}

// Adds a break as an editor typed it, such as "Ọ̀|nà".
pub fn Language.add_break(edit self, typed: Str) {
  claim if old @has_whole_breaks() { @has_whole_breaks() }

  segments = typed.split('|').map(segment => words.spelling(segment))
  word = words.spelling(segments.join(""))
  if segments.size < 2 or segments.has("") or @words_in(word) != [word] {
    fail BadBreak.malformed(typed)
  }

  if @breaks.has(word) { fail BadBreak.repeated(word) }

  // This fails if the bar cuts a letter's mark off.
  for segment in segments { _ = @alphabet.split(segment) }
  if not are_segments_of(word, segments) { fail BadBreak.malformed(typed) }
  @breaks[word] = segments
}

// The segments of `word`, or none if no break applies to it. A joined word without a break of its
// own takes the breaks of its parts, so "ojú-ọ̀nà" has the segments "ojú", "-", "ọ̀" and "nà".
fn Language.break_for(self, word: Str) -> List<Text>? {
  claim if result is some(segments) and @has_whole_breaks() { are_segments_of(word, segments) }
  claim if @breaks.has(word) { result == @breaks.get(word) }
  claim (result is none)
    == (not @breaks.has(word)
      and every part in @alphabet.cut_at_joiners(word) { not @breaks.has(part) })

  if @breaks.get(word) is some(segments) { return segments }
  parts = @alphabet.cut_at_joiners(word)
  if not parts.any(part => @breaks.has(part)) { return none }

  segments = parts.flat_map(part => @breaks.get(part) else [part])

  // The first claim needs this test, since the prover can't see inside Unicode's normalization. It
  // never fails: `add_break` has tested each part's break, and no mark moves across a joiner or
  // merges with one, so decomposing the parts one by one gives the same as decomposing the word.
  if not are_segments_of(word, segments) { panic("a word decomposes as its parts do") }
  segments
}

pub fn Language.split(self, word: Str) -> List<Piece> {
  claim if succeeds and @has_whole_breaks() { @alphabet.spells(decomposed(word), result) }
  claim if succeeds {
    every piece in result { @alphabet.explains(piece) }
  }

  // A letter pair is only kept apart by a break, and no letter reaches across one.
  claim if succeeds and @break_for(word) is none { result == @alphabet.split(word) }
  claim if succeeds and @break_for(word) is some(segments) {
    result == segments.flat_map(segment => @alphabet.split(segment))
  }

  segments = @break_for(word) else return @alphabet.split(word)
  var pieces = List<Piece>()
  for at, segment in segments {
    invariant pieces.flat_map(piece => piece.chars)
      == segments[..at].flat_map(done => decomposed(done))
    invariant every piece in pieces { @alphabet.explains(piece) }

    pieces.append(@alphabet.split(segment) catch e { fail NotInAlphabet { ..e, word } })
  }

  pieces
}
