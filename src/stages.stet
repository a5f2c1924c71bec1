// What a teaching order says of stories and children. Stages are numbered from 1, so the stages
// through number `n` are `stages[..n]`.
import ./knowledge { Knowledge, is_within_share }
import ./language { Language, Stage }
import ./story { Story, Word }

spec fn teach_sound(stages: [Stage], sound: Str) -> Bool {
  any stage in stages { stage.sounds.has(sound) }
}

spec fn teach_by_sight(stages: [Stage], word: Str) -> Bool {
  any stage in stages { stage.sight_words.has(word) }
}

// She knows all that's in these stages, and nothing else.
pub spec fn knows_just(knows: Knowledge, stages: [Stage]) -> Bool {
  every text: Text {
    knows.sounds.has(text) == teach_sound(stages, text)
      and knows.sight_words.has(text) == teach_by_sight(stages, text)
  }
}

pub fn taught_by(stages: [Stage]) -> Knowledge {
  claim knows_just(result, stages)

  var knows = Knowledge {}
  for stage in stages {
    knows.sounds.extend(stage.sounds)
    knows.sight_words.extend(stage.sight_words)
  }

  knows
}

// How many stages she wholly knows, counting from the first until one is incomplete.
pub fn of_child(stages: [Stage], knows: Knowledge) -> Size {
  claim result <= stages.size and every stage in stages[..result] { knows.has_all_of(stage) }
  claim if result < stages.size { not knows.has_all_of(stages[result]) }

  incomplete = stages.find_where(stage => {
    stage.sounds.any(sound => not knows.sounds.has(sound))
      or stage.sight_words.any(word => not knows.sight_words.has(word))
  })

  incomplete else stages.size
}

spec fn teach_word(stages: [Stage], word: Word) -> Bool {
  teach_by_sight(stages, word.text)
    or (word.sounds is some(sounds) and every sound in sounds { teach_sound(stages, sound) })
}

spec fn are_enough(stages: [Stage], words: [Word], share: Int) -> Bool {
  100 * words.count(word => not teach_word(stages, word)) <= share * words.size
}

// `stage` is the first that's enough for these running words, or none if no stage is.
pub spec fn is_stage_of(stage: Int?, words: [Word], language: Language) -> Bool {
  (stages, share) = (language.stages, language.max_unreadable_percent)
  (if stage is some(number) {
    1 <= number <= stages.size and are_enough(stages[..number], words, share)
  })
    and every other in 1..=stages.size {
      if are_enough(stages[..other], words, share) { stage is some(number) and number <= other }
    }
}

// The number of the first stage that lists each sound and each sight word.
data Timetable { sounds: Map<Text, Int>, sight_words: Map<Text, Int> }

spec fn is_taught_by(number: Int, text: Str, firsts: Map<Text, Int>) -> Bool {
  firsts.get(text) is some(first) and first <= number
}

spec fn Timetable.agrees_with(self, stages: [Stage], number: Int) -> Bool {
  0 <= number <= stages.size and every text: Text {
    is_taught_by(number, text, @sounds) == teach_sound(stages[..number], text)
      and is_taught_by(number, text, @sight_words) == teach_by_sight(stages[..number], text)
  }
}

fn Timetable.new(stages: [Stage]) -> Timetable {
  claim every number in 1..=stages.size { result.agrees_with(stages, number) }

  var timetable = Timetable { sounds: Map(), sight_words: Map() }
  for at, stage in stages {
    invariant every number in 0..=at { timetable.agrees_with(stages, number) }
    invariant every _, first in timetable.sounds { first <= at }
    invariant every _, first in timetable.sight_words { first <= at }

    add_new(edit timetable.sounds, stage.sounds, at + 1)
    add_new(edit timetable.sight_words, stage.sight_words, at + 1)
  }

  timetable
}

fn add_new(edit firsts: Map<Text, Int>, listed: [Text], number: Int) {
  claim every text: Text {
    firsts.get(text)
      == if listed.has(text) and not (old firsts).has(text) {
        some(number)
      } else {
        (old firsts).get(text)
      }
  }

  for text in listed { _ = firsts.get_or_insert(text, number) }
}

// This is later than any stage.
pub const past_the_last = Int.max_value()

// A word can be read once its last sound is taught, or it's taught by sight.
fn Timetable.stage_of(self, word: Word) -> Int {
  claim every number in 1..past_the_last {
    (result <= number)
      == (is_taught_by(number, word.text, @sight_words)
        or (word.sounds is some(sounds)
          and every sound in sounds { is_taught_by(number, sound, @sounds) }))
  }

  by_sight = @sight_words.get(word.text) else past_the_last
  sounds = word.sounds else return by_sight
  var by_sound = 1
  for sound in sounds {
    by_sound = max(by_sound, @sounds.get(sound) else past_the_last)
  }

  min(by_sight, by_sound)
}

// The first stage that brings a story of these running words within the share. Each word is only
// looked up once, since a new order has to do this for the whole library.
pub fn of_story(language: Language, words: [Word]) -> Int? {
  claim is_stage_of(result, words, language)

  if language.stages.is_empty() { return none }

  timetable = Timetable(language.stages)
  word_stages = words.map(word => timetable.stage_of(word))
  allowed = knowledge.allowance(words, language.max_unreadable_percent)
  for number in 1..language.stages.size + 1 {
    invariant every earlier in 1..number {
      not are_enough(language.stages[..earlier], words, language.max_unreadable_percent)
    }

    prove timetable.agrees_with(language.stages, number)
    prove every at, word in words {
      (word_stages[at] <= number) == teach_word(language.stages[..number], word)
    }

    if word_stages.count(needed => needed > number) <= allowed { return number }
  }

  none
}

// Every story at or below a child's stage is within the share for her.
pub proof fn her_stories_are_readable(language: Language, story: Story, knows: Knowledge) {
  require story.follows(language)
  claim if story.stage is some(number) and number <= of_child(language.stages, knows) {
    is_within_share(story, knows, language.max_unreadable_percent)
  }
}

// A child who knows just the stages through `number` is ready for their stories and no others. So
// no story's stage is higher than it need be.
pub proof fn no_stage_is_too_high(language: Language, story: Story, knows: Knowledge, number: Int) {
  require story.follows(language)
  require 1 <= number <= language.stages.size and knows_just(knows, language.stages[..number])
  claim is_within_share(story, knows, language.max_unreadable_percent)
    == (story.stage is some(stage) and stage <= number)
}
