// What a teaching order says of stories and children. Stages are numbered from 1, so the stages
// through number `n` are `stages[..n]`.
import ./knowledge { Knowledge }
import ./language { Language, Stage }
import ./story { Word }

// What a child knows if she has been taught just these stages.
pub fn taught_by(stages: [Stage]) -> Knowledge {
  var knows = Knowledge {}
  for stage in stages {
    knows.sounds.extend(stage.sounds)
    knows.sight_words.extend(stage.sight_words)
  }

  knows
}

// How many stages she wholly knows, counting from the first until one is incomplete.
pub fn of_child(stages: [Stage], knows: Knowledge) -> Size {
  incomplete = stages.find_where(stage => {
    stage.sounds.any(sound => not knows.sounds.has(sound))
      or stage.sight_words.any(word => not knows.sight_words.has(word))
  })

  incomplete else stages.size
}

// The number of the first stage that lists each sound and each sight word.
data Timetable { sounds: Map<Text, Int>, sight_words: Map<Text, Int> }

fn Timetable.new(stages: [Stage]) -> Timetable {
  var timetable = Timetable { sounds: Map(), sight_words: Map() }
  for at, stage in reverse stages {
    for sound in stage.sounds { timetable.sounds[sound] = at + 1 }
    for word in stage.sight_words { timetable.sight_words[word] = at + 1 }
  }

  timetable
}

// This is later than any stage.
pub const past_the_last = Int.max_value()

// A word can be read once its last sound is taught, or it's taught by sight.
fn Timetable.stage_of(self, word: Word) -> Int {
  by_sight = @sight_words.get(word.text) else past_the_last
  sounds = word.sounds else return by_sight
  var by_sound = 1
  for sound in sounds {
    by_sound = max(by_sound, @sounds.get(sound) else past_the_last)
  }

  min(by_sight, by_sound)
}

// The first stage that brings a story of these running words within the share. Each word is only
// looked up once, since a new order has to do this for the whole library.
pub fn of_story(language: Language, words: [Word]) -> Int? {
  if language.stages.is_empty() { return none }

  timetable = Timetable(language.stages)
  word_stages = words.map(word => timetable.stage_of(word))
  allowed = knowledge.allowance(words, language.max_unreadable_percent)
  for number in 1..language.stages.size + 1 {
    if word_stages.count(needed => needed > number) <= allowed { return number }
  }

  none
}
