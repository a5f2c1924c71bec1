// A language's letters and tone marks, and how they split a word.
//
// Each letter and each tone mark is a *sound* that a child can learn, and is known by its name,
// such as "gb", "ẹ" or "◌́". Splitting works on decomposed characters (NFD), in which an underdot
// is a character of its letter, and a tone mark may stand anywhere inside a letter.
import unicode
import server/store
import ./words

pub type Alphabet {
  letters: Map<List<Char>, Text> = Map(),  // Each letter's name, by its characters.
  tones: Map<Char, Text> = Map(),          // Each tone mark's name.
  longest: Size = 0,
}
  claim every chars, _ in @letters { chars.size <= @longest }

pub Alphabet is store.Row

pub type BadAlphabet = not_a_letter(Text) | not_a_tone_mark(Text) | has_tone(Text) | repeated(Text)

// Shows a tone mark by itself.
const mark_holder = "◌"

pub fn decomposed(typed: Str) -> List<Char> { unicode.nfd(words.spelling(typed)).char_list() }

fn composed(chars: [Char]) -> Text { unicode.nfc(Text.from_chars(chars)) }

pub fn Alphabet.new(letters: [Text], tone_marks: [Text]) -> Alphabet {
  var alphabet = Alphabet {}
  for typed in tone_marks { alphabet.add_tone(typed) }
  for typed in letters { alphabet.add_letter(typed) }
  alphabet
}

fn Alphabet.add_tone(edit self, typed: Str) {
  [mark] = decomposed(typed.trim_prefix(mark_holder)) else fail BadAlphabet.not_a_tone_mark(typed)
  if not words.is_mark(mark) { fail BadAlphabet.not_a_tone_mark(typed) }
  if @tones.has(mark) { fail BadAlphabet.repeated(typed) }
  @tones[mark] = "{mark_holder}{mark}"
}

fn Alphabet.add_letter(edit self, typed: Str) {
  chars = decomposed(typed)
  is_letter = chars.first() is some(first)
    and not words.is_mark(first)
    and chars.all(c => unicode.is_letter(c) or words.is_mark(c) or c == '\'')
  if not is_letter { fail BadAlphabet.not_a_letter(typed) }
  if chars.any(c => @tones.has(c)) { fail BadAlphabet.has_tone(typed) }
  if @letters.has(chars) { fail BadAlphabet.repeated(typed) }
  @longest = max(@longest, chars.size)
  @letters[chars] = composed(chars)
}

pub spec fn Alphabet.has_sound(self, sound: Str) -> Bool {
  (any _, name in @letters { name == sound }) or any _, name in @tones { name == sound }
}

pub fn Alphabet.letter_names(self) -> List<Text> { @letters.values() }

pub fn Alphabet.tone_names(self) -> List<Text> { @tones.values() }

// The letters in the editors' order, and then the tone marks.
pub fn Alphabet.sounds(self) -> List<Text> { @letter_names() + @tone_names() }

// Those of `sounds` that this alphabet has, in its order. Replies list a child's sounds this way.
pub fn Alphabet.in_order(self, sounds: Set<Text>) -> List<Text> {
  claim every sound: Text {
    result.has(sound) == (@has_sound(sound) and sounds.has(sound))
  }

  @letters.filter_map((_, name) => if sounds.has(name) { copy name } else { none })
    + @tones.filter_map((_, name) => if sounds.has(name) { copy name } else { none })
}

// The name of the sound that someone typed, or none if this alphabet doesn't have it.
pub fn Alphabet.sound_named(self, typed: Str) -> Text? {
  if decomposed(typed.trim_prefix(mark_holder)) is [mark] and @tones.get(mark) is some(name) {
    return name
  }

  @letters.get(decomposed(typed))
}

pub fn Alphabet.has_apostrophe(self) -> Bool { @letters.any((chars, _) => chars.has('\'')) }

// One letter of a word, with the tone marks on it. A hyphen is a piece without a letter, and so is
// an apostrophe that the alphabet doesn't use.
pub data Piece { chars: List<Char>, letter: Text?, tones: List<Text> }

pub fn Piece.written(self) -> Text { composed(@chars) }

// `letter` is what's printed at the first place in `word` where no letter of the alphabet fits.
pub data NotInAlphabet { word: Text, letter: Text }

fn not_in_alphabet(word: [Char], at: Size) -> NotInAlphabet {
  require at < word.size

  NotInAlphabet { word: composed(word), letter: unicode.first_graphemes(composed(word[at..]), 1) }
}

// `has_apostrophe` searches the alphabet, so these two only call it if they meet an apostrophe.
fn Alphabet.is_joiner(self, c: Char) -> Bool { words.is_joiner(c, c == '\'' and @has_apostrophe()) }

// The parts of a joined word and the joiners between them, such as "ojú", "-" and "ọ̀nà". Any other
// word is left whole.
pub fn Alphabet.cut_at_joiners(self, word: Str) -> List<Text> {
  apostrophe_is_letter = word.has('\'') and @has_apostrophe()
  if not word.chars.any(c => words.is_joiner(c, apostrophe_is_letter)) { return [word] }

  chunks = word.char_list().chunks_by(c => words.is_joiner(c, apostrophe_is_letter))
  chunks.map(chunk => Text.from_chars(chunk))
}

// A word is never cut between a letter and a mark on it.
fn can_cut(word: [Char], at: Size) -> Bool { at >= word.size or not words.is_mark(word[at]) }

spec fn Alphabet.without_tones(self, chars: [Char]) -> [Char] {
  chars.filter(c => not @tones.has(c))
}

spec fn Alphabet.starts_with_letter(self, word: [Char], size: Int) -> Bool {
  0 < size <= word.size and can_cut(word, size) and @letters.has(@without_tones(word[..size]))
}

// Returns the size of the longest letter that starts `word`, with its tone marks.
fn Alphabet.first_letter_size(self, word: [Char]) -> Size? {
  claim if result is some(size) { @starts_with_letter(word, size) }
  claim every size in 1..=word.size {
    if @starts_with_letter(word, size) { result is some(found) and found >= size }
  }

  var bare = List<Char>(), found: Size? = none
  for at, c in word {
    if not @tones.has(c) { bare.push(c) }
    prove bare == @without_tones(word[..at + 1])
    if bare.size > @longest { break }  // `bare` only grows, so no later cut could be a letter.
    if can_cut(word, at + 1) and @letters.has(bare) { found = at + 1 }
  }

  found
}

spec fn Alphabet.has_no_sound(self, c: Char) -> Bool {
  c == '-' or (c == '\'' and every chars, _ in @letters { not chars.has(c) })
}

// Whether the piece's sounds are just what its characters spell.
pub spec fn Alphabet.explains(self, piece: Piece) -> Bool {
  if piece.letter is some(name) {
    @letters.get(@without_tones(piece.chars)) == some(name)
      and piece.tones == piece.chars.filter_map(c => @tones.get(c))
  } else {
    piece.chars.size == 1 and @has_no_sound(piece.chars[0]) and piece.tones.is_empty()
  }
}

fn Alphabet.first_piece(self, word: [Char]) -> Piece? {
  require not word.is_empty()
  claim if result is some(piece) {
    0 < piece.chars.size <= word.size
      and piece.chars == word[..piece.chars.size]
      and @explains(piece)
  }

  // The longest letter wins, and a word that starts with a letter isn't refused.
  claim every size in 1..=word.size {
    if can_cut(word, 0) and not @is_joiner(word[0]) and @starts_with_letter(word, size) {
      result is some(piece) and piece.chars.size >= size
    }
  }

  if not can_cut(word, 0) { return none }
  if @is_joiner(word[0]) { return Piece { chars: [word[0]], letter: none, tones: [] } }

  chars = word[..try @first_letter_size(word)]
  letter =
    @letters.get(chars.filter(c => not @tones.has(c))) else panic("the letter was just found")
  Piece { chars, letter, tones: chars.filter_map(c => @tones.get(c)) }
}

// Nothing is dropped, added or moved, and each piece is a letter with all of its marks.
pub spec fn Alphabet.spells(self, word: [Char], pieces: [Piece]) -> Bool {
  pieces.flat_map(piece => piece.chars) == word and every piece in pieces { @explains(piece) }
}

// No letter that starts at `at` is longer than `piece`.
spec fn Alphabet.is_longest_at(self, word: [Char], at: Int, piece: Piece) -> Bool {
  0 <= at < word.size
    and (piece.letter is none or every size in 1..=word.size - at {
      if @starts_with_letter(word[at..], size) { size <= piece.chars.size }
    })
}

// So a letter pair is never read as its two halves.
spec fn Alphabet.takes_longest_letters(self, word: [Char], pieces: [Piece]) -> Bool {
  every index, piece in pieces {
    @is_longest_at(word, pieces[..index].sum(earlier => earlier.chars.size), piece)
  }
}

fn Alphabet.split_chars(self, word: [Char]) -> List<Piece> {
  claim if succeeds { @spells(word, result) }
  claim if succeeds { @takes_longest_letters(word, result) }

  var pieces = List<Piece>(), at: Size = 0
  while at < word.size {
    invariant at == pieces.sum(piece => piece.chars.size)
    invariant @takes_longest_letters(word, pieces)

    piece = @first_piece(word[at..]) else fail not_in_alphabet(word, at)
    prove @is_longest_at(word, at, piece)
    at += piece.chars.size
    pieces.push(piece)
  }

  pieces
}

// Splits a word from left to right, taking the longest letter each time, so "gb" is never "g" and
// "b".
pub fn Alphabet.split(self, word: Str) -> List<Piece> {
  claim if succeeds { @spells(decomposed(word), result) }
  claim if succeeds { @takes_longest_letters(decomposed(word), result) }

  @split_chars(decomposed(word))
}

// `sounds` has each letter and tone mark of the pieces, and nothing else.
pub spec fn are_sounds_of(pieces: [Piece], sounds: [Text]) -> Bool {
  (every piece in pieces {
    if piece.letter is some(letter) { sounds.has(letter) }
  })
    and (every piece in pieces {
      every tone in piece.tones { sounds.has(tone) }
    })
    and every sound in sounds {
      any piece in pieces { piece.letter == some(sound) or piece.tones.has(sound) }
    }
}

// The sounds that a child needs to read these pieces, each listed once.
pub fn sounds_in(pieces: [Piece]) -> List<Text> {
  claim are_sounds_of(pieces, result)

  var sounds = List<Text>()
  for piece in pieces {
    if piece.letter is some(letter) { sounds.push_unique(letter) }
    for tone in piece.tones { sounds.push_unique(tone) }
  }

  sounds
}
