// Chooses what to teach a child who isn't ready for any of the stories that are left.
import ./knowledge { Knowledge, is_unreadable, is_within_share }
import ./language { Language, Stage }
import ./story { Book, Story, Word }

pub type Lesson = sound(Text) | sight_word(Text)

pub spec fn Lesson.is_in(self, language: Language) -> Bool {
  match self {
    :sound(sound) => language.alphabet.has_sound(sound)
    :sight_word(word) => language.sight_words.has(word)
  }
}

pub spec fn Lesson.is_new_to(self, knows: Knowledge) -> Bool {
  match self {
    :sound(sound) => not knows.sounds.has(sound)
    :sight_word(word) => not knows.sight_words.has(word)
  }
}

// It's new to her, and teaches all or part of one of the story's words that she can't read.
pub spec fn Lesson.leads_to(self, story: Story, knows: Knowledge) -> Bool {
  @is_new_to(knows) and any word in story.words { is_unreadable(word, knows) and @is_about(word) }
}

spec fn Lesson.is_about(self, word: Word) -> Bool {
  match self {
    :sound(sound) => word.sounds is some(sounds) and sounds.has(sound)
    :sight_word(text) => text == word.text
  }
}

// It's in the order, and she knows all that comes before it.
pub spec fn Lesson.skips_nothing(self, stages: [Stage], knows: Knowledge) -> Bool {
  any at, stage in stages {
    @skips_nothing_in(stage, knows) and every earlier in stages[..at] { knows.has_all_of(earlier) }
  }
}

spec fn Lesson.skips_nothing_in(self, stage: Stage, knows: Knowledge) -> Bool {
  match self {
    :sound(sound) => follows_only(sound, stage.sounds, knows.sounds)
    :sight_word(word) => follows_only(word, stage.sight_words, knows.sight_words)
      and every sound in stage.sounds { knows.sounds.has(sound) }
  }
}

spec fn follows_only(text: Str, listed: [Text], known: Set<Text>) -> Bool {
  any at, each in listed {
    each == text and every earlier in listed[..at] { known.has(earlier) }
  }
}

// The first thing in the order that she lacks.
fn next_in_order(stages: [Stage], knows: Knowledge) -> Lesson? {
  for stage in stages {
    if stage.sounds.first_where(sound => not knows.sounds.has(sound)) is some(sound) {
      return :sound(sound)
    }

    if stage.sight_words.first_where(word => not knows.sight_words.has(word)) is some(word) {
      return :sight_word(word)
    }
  }

  none
}

spec fn are_too_hard(waiting: [Book], language: Language, knows: Knowledge) -> Bool {
  not waiting.is_empty() and every book in waiting {
    book.story.follows(language)
      and not is_within_share(book.story, knows, language.max_unreadable_percent)
  }
}

// The editors' order comes first, even if no story needs it. But with no story `waiting`, she needs
// a new one and not a lesson.
pub fn choose(language: Language, waiting: [Book], knows: Knowledge) -> Lesson? {
  claim if result is some(lesson) { lesson.is_new_to(knows) }
  claim if result is some(lesson) and language.is_valid() { lesson.is_in(language) }
  claim if not waiting.is_empty() and any stage in language.stages { not knows.has_all_of(stage) } {
    result is some(lesson) and lesson.skips_nothing(language.stages, knows)
  }

  claim if result is some(lesson) and every stage in language.stages { knows.has_all_of(stage) } {
    any book in waiting { lesson.leads_to(book.story, knows) }
  }

  // There's always a lesson for stories that are too hard.
  claim if are_too_hard(waiting, language, knows) { result is not none }

  if waiting.is_empty() { return none }
  next_in_order(language.stages, knows) else most_useful(language, waiting, knows)
}

// The lessons that she needs for a story, each with the number of its words that need it. A sight
// word only needs to be taught whole.
fn needs(language: Language, story: Story, knows: Knowledge) -> Map<Lesson, Int> {
  claim every lesson, _ in result { lesson.leads_to(story, knows) }
  claim if story.can_be_taught_in(language) {
    every lesson, _ in result { lesson.is_in(language) }
  }

  claim if result.is_empty() {
    every word in story.words { not is_unreadable(word, knows) }
  }

  var uses = Map<Lesson, Int>()
  for word in story.words {
    if knows.can_read(word) { continue }
    if word.sounds is some(sounds) and not language.sight_words.has(word.text) {
      for sound in sounds {
        if not knows.sounds.has(sound) { uses.increment(:sound(sound)) }
      }
    } else {
      uses.increment(:sight_word(word.text))
    }
  }

  uses
}

// The lessons that would each be enough to make her ready for a story.
fn keys_to(language: Language, story: Story, knows: Knowledge) -> List<Lesson> {
  claim every lesson in result { lesson.leads_to(story, knows) }

  var unreadable = 0, gains = Map<Lesson, Int>()
  for word in story.words {
    invariant every lesson, _ in gains { lesson.leads_to(story, knows) }

    if knows.can_read(word) { continue }
    unreadable += 1
    if language.sight_words.has(word.text) { gains.increment(:sight_word(word.text)) }
    if word.sounds is some(sounds)
        and sounds.filter(sound => not knows.sounds.has(sound)) is [only] {
      gains.increment(:sound(only))
    }
  }

  allowed = knowledge.allowance(story.words, language.max_unreadable_percent)
  gains.filter((_, gain) => unreadable - gain <= allowed).keys()
}

// The lesson that opens the most of the `waiting` stories. If no one lesson opens any, it's for the
// story that needs the fewest: first its letters, commonest first, then its tone marks, and then
// its sight words. Any other tie goes by the order of the language's lists.
fn most_useful(language: Language, waiting: [Book], knows: Knowledge) -> Lesson? {
  claim if result is some(lesson) {
    lesson.is_in(language) and any book in waiting { lesson.leads_to(book.story, knows) }
  }

  claim if are_too_hard(waiting, language, knows) { result is not none }

  nearest = try waiting.min_by(book => needs(language, book.story, knows).size)
  uses = needs(language, nearest.story, knows)
  proof story.saved_story_can_be_taught(nearest.story, language)

  var opens = Map<Lesson, Int>()
  for book in waiting {
    invariant every key, _ in opens {
      any other in waiting { key.leads_to(other.story, knows) }
    }

    for lesson in keys_to(language, book.story, knows) { opens.increment(lesson) }
  }

  useful = syllabus(language).filter(((_, lesson)) => opens.has(lesson) or uses.has(lesson))
  prove every lesson, _ in uses {
    if lesson.is_in(language) { not useful.is_empty() }
  }

  prove if nearest.story.follows(language) and not uses.is_empty() { not useful.is_empty() }
  best = useful.min_by(
    ((rank, lesson)) => (-(opens.get(lesson) else 0), rank, -(uses.get(lesson) else 0))
  )
  best?.1
}

// Every lesson of the language, with its rank: letters, then tone marks, then sight words.
fn syllabus(language: Language) -> List<(Int, Lesson)> {
  claim every (_, lesson) in result { lesson.is_in(language) }
  claim every lesson: Lesson {
    if lesson.is_in(language) {
      any (_, listed) in result { listed == lesson }
    }
  }

  language.alphabet.letter_names().map(letter => (1, Lesson.sound(letter)))
    + language.alphabet.tone_names().map(tone => (2, Lesson.sound(tone)))
    + language.sight_words.map(word => (3, Lesson.sight_word(word)))
}
