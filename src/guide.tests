// A made-up child follows the guide through a made-up library. Her words are built from syllables
// whose sounds are written out here, so nothing of the alphabet's code says what she can read.
import ./language { Percent }
import ./samples { knowing, list, yoruba_language }
import ./story { Story }

table Syllable | written: Str | sounds: Str {
  ba           | "ba"         | "b a"
  ba_low       | "bà"         | "b a ◌̀"
  ga           | "ga"         | "g a"
  gba          | "gba"        | "gb a"
  mo           | "mo"         | "m o"
  mo_dotted    | "mọ"         | "m ọ"
  gbo_high     | "gbọ́"        | "gb ọ ◌́"
  ni           | "ni"         | "n i"
}

data MadeUpWord { first: Syllable, second: Syllable? }

fn MadeUpWord.written(self) -> Text { "{@first.written}{@second?.written else ""}" }

fn MadeUpWord.sounds(self) -> List<Text> { list("{@first.sounds} {@second?.sounds else ""}") }

type MadeUpStory = List<MadeUpWord> where 1 <= it.size <= 12
type Library = List<MadeUpStory> where it.size <= 8

fn sounds_of(syllables: [Syllable]) -> Text { syllables.map(syllable => syllable.sounds).join(" ") }

data Pupil {
  can_sound: Set<Text>,     // What she really knows.
  credited: Set<Text>,      // What she's been said to know, and hasn't lost.
  slips: List<MadeUpWord>,  // She always misses these, whatever she knows.
  by_sight: Set<Text> = Set(),
  has_shown: Set<Text> = Set(),  // The sounds of the words that she has sounded out.
}

// Returns the words that she misses.
fn Pupil.read_aloud(edit self, words: [MadeUpWord]) -> Set<Text> {
  var missed = Set<Text>()
  for word in words {
    if @slips.has(word) {
      missed.add(word.written())
    } else if not @by_sight.has(word.written()) {
      if word.sounds().all(sound => @can_sound.has(sound)) {
        @has_shown.extend(word.sounds())
      } else {
        missed.add(word.written())
      }
    }
  }

  missed
}

fn Pupil.should_manage(self, word: MadeUpWord) -> Bool {
  @by_sight.has(word.written()) or word.sounds().all(sound => @credited.has(sound))
}

test "a child who follows the guide finishes every story, and keeps each sound that she has read" (
  library: Library,
  really_knows: List<Syllable>,
  said_to_know: List<Syllable>,
  slips: List<MadeUpWord>,
  share: Percent,
) {
  language = yoruba_language(share)
  books = List.filled_by(library.size, i => i).map(i => {
    text = library[i].map(word => word.written()).join(" ")
    Book { id: "{i}", story: Frozen.of(Story(language, "", text)) }
  })

  vocabulary = Map.of(library.flat_map(words => words), word => (word.written(), word))
  placed = knowing(sounds_of(said_to_know))
  var pupil = Pupil {
    can_sound: Set.of(list(sounds_of(really_knows))),
    credited: placed.sounds,
    slips,
  }

  var progress = Progress(), times_read = Map<Text, Int>()
  progress.teach(placed)

  // There are at most 16 readings. Each may lead to a check and a lesson for each of 11 sounds.
  for _ in 0..400 {
    match next_step(language, books, progress) {
      :out_of_stories => {
        expect times_read.size == library.size and times_read.all((_, times) => times <= 2)
        return
      }
      :story(book) => {
        words = library[book.id.to_int() else panic("an id is a position")]
        expect 100 * words.count(word => not pupil.should_manage(word)) <= share * words.size
        missed = pupil.read_aloud(words)
        progress.record_reading(book, missed, share)
        pupil.by_sight.retain(word => not missed.has(word))
        times_read.increment(book.id)
      }
      :check(check) => {
        words = check.words.map(word => vocabulary[word.text])
        expect 2 <= words.size <= 5 and words.all(word => word.sounds().has(check.sound))
        if progress.record_check(check, pupil.read_aloud(words)) is :lost {
          expect not pupil.has_shown.has(check.sound)
          _ = pupil.credited.swap_remove(check.sound)
        }
      }
      :teach(:sound(sound)) => {
        expect not pupil.credited.has(sound)
        progress.teach(knowing(sound))
        pupil.can_sound.add(sound)
        pupil.credited.add(sound)
      }
      :teach(:sight_word(word)) => {
        expect not pupil.by_sight.has(word)
        progress.teach(knowing("", word))
        pupil.by_sight.add(word)
      }
    }

    expect progress.knows.sounds == pupil.credited
  }

  panic("the guide went round in a circle")
}
