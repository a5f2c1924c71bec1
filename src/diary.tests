// A child's marks are drawn at random, and a diary keeps all that she ever did. It works out from
// that history, in the words of the rules, what each of her checks has to be.
import ./alphabet { Alphabet }
import ./checks { Check }
import ./language { Language }
import ./progress { Progress, Verdict }
import ./samples { book, knowing, list, taught, yoruba_language }
import ./story { Book }

// There are few, so that her words come up again. "ba" is a letter in some of her alphabets.
type Sound = a | b | m | o | ba
type Spelling = List<Sound> where 1 <= it.size <= 3
type Page = List<(Spelling, Bool)> where 1 <= it.size <= 6  // Each word, and whether she misses it.

type Event =
  | reads_new_story(Page)
  | misses_every_story
  | sits_check(u8)  // Each bit that's set is a word that she reads.
  | misses_every_check
  | learns(Sound)
  | is_corrected(Sound)
  | learns_by_sight(u8)
  | withdraw_oldest
  | add_or_drop_pair

type Term = List<Event> where it.size <= 40

// A word that she got right is `told` if she hadn't been taught all of its sounds.
type Entry = sounded_out(Text) | told(Text) | missed_whole_check | lost

data Diary {
  progress: Progress,
  library: List<Text> = [],
  has_pair: Bool = false,
  entries: Map<Text, List<Entry>> = Map(),  // by sound, oldest first
}

fn Diary.language(self) -> Language {
  letters = list(if @has_pair { "a b ba m o" } else { "a b m o" })
  Language { ..yoruba_language(), alphabet: Alphabet(letters, []) }
}

fn Diary.books(self) -> List<Book> { @library.map(text => book(text, @language())) }

fn Diary.sounds(self, word: Str) -> Set<Text> {
  spaced = word.replace("a", "a ").replace("b", "b ").replace("m", "m ").replace("o", "o ")
  Set.of(list(if @has_pair { spaced.replace("b a", "ba") } else { spaced }))
}

fn Diary.was_taught(self, word: Str) -> Bool { @progress.knows.sounds.has_all(@sounds(word)) }

fn Diary.is_by_sight(self, word: Str) -> Bool { @progress.knows.sight_words.has(word) }

fn Diary.note(edit self, sound: Str, take entry: Entry) {
  @entries.get_or_insert(sound, []).push(entry)
}

fn Diary.note_words(edit self, words: [Text], missed: Set<Text>) {
  for word in Set.of(words) {
    if missed.has(word) or @is_by_sight(word) { continue }
    for sound in @sounds(word) {
      @note(sound, if @was_taught(word) { :sounded_out(word) } else { :told(word) })
    }
  }
}

// What has happened to the sound since she last lost it.
fn Diary.history(self, sound: Str) -> List<Entry> {
  entries = @entries.get(sound) else return []
  entries[(entries.find_last_where(entry => entry is :lost) else -1) + 1..]
}

// The three latest different words. One that she was told counts only if it came before any other.
fn Diary.on_record(self, sound: Str) -> List<Text> {
  var words = List<Text>()
  for at, entry in reverse @history(sound) {
    if entry is :sounded_out(word) { words.push_unique(word) }
    if entry is :told(word) and at == 0 { words.push_unique(word) }
  }

  words.first_items(3)
}

fn Diary.can_be_asked(self, word: Str, sound: Str) -> Bool {
  @sounds(word).has(sound) and @was_taught(word) and not @is_by_sight(word)
}

fn Diary.read_story(edit self, text: Str, missed: Set<Text>) {
  @progress.record_reading(book(text, @language()), missed, 10)
  @note_words(list(text), missed)
}

fn texts(check: Check) -> List<Text> { check.words.map(word => word.text) }

fn Diary.verdict(self, check: Check, missed: Set<Text>) -> Verdict {
  if missed.is_empty() { return :known }
  if missed.size < check.words.size { return :revise }

  latest = @history(check.sound).filter(entry => entry is not :told(_)).last()
  if latest is some(:missed_whole_check) { return :lost }
  is_left_off = @on_record(check.sound).any(word => not @can_be_asked(word, check.sound))
  if is_left_off { :revise } else { :lost }
}

// Returns false if no check is due.
fn Diary.sit_check(edit self, read_bits: u8) -> Bool {
  check = checks.next(@language(), @books(), @progress) else return false
  var missed = Set<Text>()
  for at, word in texts(check) {
    if ((read_bits >> (at % 8)) & 1) == 0 { missed.add(word) }
  }

  verdict = @verdict(check, missed)
  expect @progress.record_check(check, missed) == verdict
  @note_words(texts(check), missed)
  if missed.size == check.words.size { @note(check.sound, :missed_whole_check) }
  if verdict is :lost { @note(check.sound, :lost) }
  true
}

fn Diary.apply(edit self, event: Event) {
  match event {
    :reads_new_story(page) => {
      marked = page.map(((sounds, is_missed)) => (sounds.map(it => it.name).join(""), is_missed))
      text = marked.map(((word, _)) => word).join(" ")
      @library.push(text)
      @read_story(text, Set.of(marked.filter(((_, is_missed)) => is_missed).map(it => it.0)))
    }
    :misses_every_story => for text in copy @library { @read_story(text, Set.of(list(text))) }
    :sits_check(read_bits) => _ = @sit_check(read_bits)
    :misses_every_check => while @sit_check(0) {}
    :learns(sound) => @progress.teach(knowing(sound.name))
    :is_corrected(sound) => @progress.correct(knowing(sound.name))
    :learns_by_sight(pick) => {
      words = list(@library.join(" "))
      if not words.is_empty() { @progress.teach(knowing("", words[pick % words.size])) }
    }
    :withdraw_oldest => if not @library.is_empty() { _ = @library.remove(0) }
    :add_or_drop_pair => @has_pair = not @has_pair
  }
}

// Tries the list of each suspect, and not only the one that's next.
fn Diary.inspect_lists(self) {
  (language, books) = (@language(), @books())
  published = list(@library.join(" "))
  for sound in @progress.suspected {
    first = @on_record(sound).filter(word => @can_be_asked(word, sound))
    others = published.filter(word => @can_be_asked(word, sound))
    check = checks.for_sound(language, books, @progress, sound) else {
      expect Set.of(first + others).size < 2
      continue
    }

    words = texts(check)
    expect words.first_items(first.size) == first and Set.of(words).size == words.size
    expect words[first.size..].all(word => others.has(word))
    expect words.size >= min(5, Set.of(first + others).size)
  }
}

fn Diary.inspect_order(self) {
  (language, books) = (@language(), @books())
  var due: Text? = none, most = -1
  for sound in language.alphabet.sounds() {
    if not @progress.suspected.has(sound) { continue }
    if checks.for_sound(language, books, @progress, sound) is none { continue }
    stumbles = @progress.stumbles.count(word => @sounds(word).has(sound))
    if stumbles > most {
      due = sound
      most = stumbles
    }
  }

  expect checks.next(language, books, @progress)?.sound == due
}

test "whatever she has read, missed or been taught, each check is as her diary says" (term: Term) {
  var diary = Diary { progress: taught(each("a b m o ba", "a b o")) }
  for event in term {
    diary.apply(event)
    diary.inspect_lists()
    diary.inspect_order()
  }
}
