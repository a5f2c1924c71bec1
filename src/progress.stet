// How far a child has come. Only this module changes it.
import server/store
import ./knowledge { Knowledge }

pub type Progress { pub readonly knows: Knowledge = Knowledge {} }

pub Progress is store.Row, Equal

pub fn Progress.new() -> Progress { Progress {} }

pub fn Progress.teach(edit self, lesson: Knowledge) {
  claim every sound: Text {
    @knows.sounds.has(sound) == (old @knows.sounds.has(sound) or lesson.sounds.has(sound))
  }

  @knows.sounds.add_all(lesson.sounds)
  @knows.sight_words.add_all(lesson.sight_words)
}

// Takes back what the adult recorded by mistake.
pub fn Progress.correct(edit self, mistaken: Knowledge) {
  @knows.sounds.retain(sound => not mistaken.sounds.has(sound))
  @knows.sight_words.retain(word => not mistaken.sight_words.has(word))
}
