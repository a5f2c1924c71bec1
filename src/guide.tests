// A made-up child follows the guide through a made-up library. Her words are built from syllables
// whose sounds are written out here, so nothing of the alphabet's code says what she can read.
import ./alphabet { Alphabet }
import ./knowledge { Knowledge }
import ./language { Percent, Stage }
import ./samples { knowing, list, yoruba_language }

table Syllable | written: Str | sounds: Str {
  ba           | "ba"         | "b a"
  ba_low       | "bà"         | "b a ◌̀"
  ga           | "ga"         | "g a"
  gba          | "gba"        | "gb a"
  mo           | "mo"         | "m o"
  mo_dotted    | "mọ"         | "m ọ"
  gbo_high     | "gbọ́"        | "gb ọ ◌́"
  ni           | "ni"         | "n i"
}

data MadeUpWord { first: Syllable, second: Syllable? }

fn MadeUpWord.written(self) -> Text { "{@first.written}{@second?.written else ""}" }

const vocabulary = Map.of(every_word(), word => (word.written(), word))

fn every_word() -> List<MadeUpWord> {
  var words = List<MadeUpWord>()
  for first in Syllable.all {
    words.push(MadeUpWord { first, second: none })
    for second in Syllable.all { words.push(MadeUpWord { first, second }) }
  }

  words
}

type MadeUpStory = List<MadeUpWord> where 1 <= it.size <= 12
type Library = List<MadeUpStory> where it.size <= 8

fn sounds_of(syllables: [Syllable]) -> Text { syllables.map(syllable => syllable.sounds).join(" ") }

data Pupil {
  can_sound: Set<Text>,  // What she really knows.
  credited: Set<Text>,  // What she's been said to know, and hasn't lost.
  slips: List<MadeUpWord>,  // She can never read these, whatever she knows.
  guesses: List<Syllable> = [],  // A story's pictures give away the words that start with these.
  is_helped: Bool = false,  // Whether her adult tells her the words that she wasn't taught to read.
  is_shy: Bool = false,  // In a check, a shy child only manages words that she has read before.
  by_sight: Set<Text> = Set(),
  sounded_out: List<MadeUpWord> = [],
  has_shown: Set<Text> = Set(),   // The sounds of those words, which one check mustn't take.
  has_fluked: Set<Text> = Set(),  // The sounds of the words that she guessed or was told.
  // She missed a whole check of these, and no word has shown them since.
  let_off: Set<Text> = Set(),
}

// The child and the press as they really are, beside the service's record of her.
data School {
  pupil: Pupil,
  share: Percent,
  has_gb: Bool = true,         // Whether "gb" is one letter.
  order: List<Syllable> = [],  // Each stage teaches what's new in one of these.
  library: Map<Text, MadeUpStory> = Map(),
  published: Int = 0,
  times_read: Map<Text, Int> = Map(),
  choice: Text? = none,
  progress: Progress = Progress(),
}

fn School.new(take pupil: Pupil, library: Library, share: Percent) -> School {
  var school = School { pupil, share }
  school.progress.teach(Knowledge { sounds: school.pupil.credited })
  for words in library { school.publish(words) }
  school
}

fn School.publish(edit self, words: MadeUpStory) {
  @library["{@published}"] = words
  @published += 1
}

fn School.press(self) -> (Language, List<Book>) {
  letters = list("a b g i m n o ọ") + list(if @has_gb { "gb" } else { "" })
  language = Language {
    ..yoruba_language(@share),
    alphabet: Alphabet(letters, list("◌̀ ◌́")),
    stages: @stages(),
  }

  books = @library.map((id, words) => {
    text = words.map(word => word.written()).join(" ")
    samples.book(text, language, id)
  })

  (language, books)
}

fn School.stages(self) -> List<Stage> {
  var stages = List<Stage>()
  for first in @order {
    sounds = @sounds(MadeUpWord { first, second: none })
      .filter(sound => stages.all(earlier => not earlier.sounds.has(sound)))
    sight_words = list(if first is :ni { "ni" } else { "" })
    if not sounds.is_empty() { stages.push(Stage { sounds, sight_words }) }
  }

  stages
}

fn School.sounds(self, word: MadeUpWord) -> List<Text> {
  spaced = "{word.first.sounds} {word.second?.sounds else ""}"
  list(if @has_gb { spaced } else { spaced.replace("gb", "g b") })
}

fn School.was_taught(self, word: MadeUpWord) -> Bool {
  @sounds(word).all(sound => @pupil.credited.has(sound))
}

fn School.should_manage(self, word: MadeUpWord) -> Bool {
  @pupil.by_sight.has(word.written()) or @was_taught(word)
}

// Returns the words that her adult marks as missed.
fn School.read_aloud(edit self, words: [MadeUpWord], is_check: Bool) -> Set<Text> {
  var missed = Set<Text>(), sounded = List<MadeUpWord>(), flukes = List<MadeUpWord>()
  for word in words {
    is_slip = @pupil.slips.has(word)
    if @pupil.by_sight.has(word.written()) and not is_slip { continue }

    can_work_out =
      @sounds(word).all(sound => @pupil.can_sound.has(sound)) and not (is_check and @pupil.is_shy)
    is_given = @pupil.guesses.has(word.first) or (@pupil.is_helped and not @should_manage(word))
    if not is_slip and (can_work_out or @pupil.sounded_out.has(word)) {
      sounded.push(word)
    } else if is_given and not is_check {
      flukes.push(word)
    } else {
      missed.add(word.written())
    }
  }

  @note_shown(sounded, flukes)
  missed
}

// The marks don't tell a fluke from reading, so a fluke may become the word that speaks for a
// sound. But help with an untaught word must never undo what she showed in a taught one.
fn School.note_shown(edit self, sounded: [MadeUpWord], flukes: [MadeUpWord]) {
  for word in flukes { @pupil.has_fluked.extend(@sounds(word)) }
  for word in sounded {
    @pupil.sounded_out.push_unique(word)
    shown = @sounds(word).filter(sound => @was_taught(word) or not @pupil.has_fluked.has(sound))
    @pupil.has_shown.extend(shown)
    if @was_taught(word) { @pupil.let_off.retain(sound => not shown.has(sound)) }
  }

  for word in flukes {
    sounds = @sounds(word)
    if @was_taught(word) { @pupil.has_shown.retain(sound => not sounds.has(sound)) }
  }
}

fn School.is_easy_enough(self, words: [MadeUpWord]) -> Bool {
  100 * words.count(word => not @should_manage(word)) <= @share * words.size
}

// Only a check or a lost sound comes before a chosen story that she can read.
fn School.respects_choice(self, step: Step) -> Bool {
  id = @choice else return true
  if not @is_easy_enough(@library[id]) { return true }
  match step {
    :story(book) => book.id == id
    :check(_) => true
    :teach(:sound(sound)) => @progress.lost.has(sound)
    else => false
  }
}

fn School.read_story(edit self, book: Book) {
  words = @library[book.id]
  expect @is_easy_enough(words)
  expect @choice == book.id or (@times_read.get(book.id) else 0) < 2
  if @choice == book.id { @choice = none }
  missed = @read_aloud(words, is_check: false)
  @progress.record_reading(book, missed, @share)
  @pupil.by_sight.retain(word => not missed.has(word))
  @times_read.increment(book.id)
}

fn School.sit_check(edit self, check: Check) {
  words = check.words.map(word => vocabulary[word.text])
  expect words.size >= 2 and Set.of(check.words.map(word => word.text)).size == words.size
  expect words.all(word => @sounds(word).has(check.sound) and @was_taught(word))

  // A list only has over five words if each is on record, or lacks a sound that all those before it
  // share.
  if words.size > 5 {
    var shared = @sounds(words[0])
    for word in words[1..] {
      expect @progress.words_on_record(check.sound).has(word.written())
        or shared.any(sound => not @sounds(word).has(sound))
      shared.retain(sound => @sounds(word).has(sound))
    }
  }

  missed = @read_aloud(words, is_check: true)
  if @progress.record_check(check, missed) is :lost {
    expect missed.size == words.size
    expect not @pupil.has_shown.has(check.sound) or @pupil.let_off.has(check.sound)
    _ = @pupil.credited.swap_remove(check.sound)
    _ = @pupil.has_shown.swap_remove(check.sound)
    _ = @pupil.let_off.swap_remove(check.sound)
  } else if missed.size == words.size {
    @pupil.let_off.add(check.sound)
  }
}

// Does as the guide says for up to `steps` steps, and returns whether she finished every story.
fn School.follow_guide(edit self, steps: Int) -> Bool {
  (language, books) = @press()
  for _ in 0..steps {
    step = next_step(language, books, @progress, @choice)
    expect @respects_choice(step)
    match step {
      :out_of_stories => {
        expect @library.all((id, _) => @times_read.has(id))
        return true
      }
      :story(book) => @read_story(book)
      :check(check) => @sit_check(check)
      :teach(:sound(sound)) => {
        expect not @pupil.credited.has(sound) and language.alphabet.sound_named(sound) == sound
        @progress.teach(knowing(sound))
        @pupil.can_sound.add(sound)
        @pupil.credited.add(sound)
      }
      :teach(:sight_word(word)) => {
        expect not @pupil.by_sight.has(word)
        @progress.teach(knowing("", word))
        @pupil.by_sight.add(word)
      }
    }

    expect @progress.knows.sounds == @pupil.credited
  }

  false
}

// A story is read twice at most. Each time may lead to a check and a lesson for each of 11 sounds.
fn School.finishes(edit self) -> Bool { @follow_guide(32 + 46 * @library.size) }

fn Pupil.new(really_knows: [Syllable], said_to_know: [Syllable], slips: [MadeUpWord]) -> Pupil {
  Pupil {
    can_sound: Set.of(list(sounds_of(really_knows))),
    credited: Set.of(list(sounds_of(said_to_know))),
    slips,
  }
}

test "a child who follows the guide finishes every story, and keeps each sound that she has read" (
  library: Library,
  really_knows: List<Syllable>,
  said_to_know: List<Syllable>,
  slips: List<MadeUpWord>,
  share: Percent,
) {
  var school = School(Pupil(really_knows, said_to_know, slips), library, share)
  expect school.finishes()
}

type Few = List<Syllable> where it.size <= 4
type StepCount = Int where 1 <= it <= 6

type Change =
  | publish(MadeUpStory)
  | withdraw_oldest
  | add_or_drop_gb
  | share(Percent)
  | correct(u8)
  | reorder(Few)
  | choose(u8)

type Term = List<(StepCount, Change)> where it.size <= 12

fn School.apply(edit self, change: Change) {
  match change {
    :publish(words) => @publish(words)
    :withdraw_oldest => if @library.keys().first() is some(oldest) {
      @library.retain((id, _) => id != oldest)
      if @choice == oldest { @choice = none }
    }
    :add_or_drop_gb => @has_gb = not @has_gb
    :share(share) => @share = share
    :reorder(order) => @order = order
    :choose(pick) => if not @library.is_empty() { @choice = @library.keys()[pick % @library.size] }
    :correct(pick) => if not @pupil.credited.is_empty() {
      sound = @pupil.credited.keys()[pick % @pupil.credited.size]
      @progress.correct(knowing(sound))
      _ = @pupil.credited.swap_remove(sound)
    }
  }
}

test "the same holds if she guesses or is helped, as her library, alphabet, order and choice change" (
  library: Library,
  really_knows: Few,
  said_to_know: Few,
  slips: List<MadeUpWord>,
  guesses: Few,
  term: Term,
) {
  for is_shy in [false, true] {
    for share in [10, 50, 100] {
      pupil = Pupil { ..Pupil(really_knows, said_to_know, slips), guesses, is_helped: true, is_shy }
      var school = School(pupil, library, share)
      for (steps, change) in term {
        _ = school.follow_guide(steps)
        school.apply(change)
      }

      expect school.finishes()
    }
  }
}
