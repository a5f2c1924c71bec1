// The languages, stories and children that the tests share.
import ./alphabet { Alphabet }
import ./knowledge { Knowledge }
import ./language { Language, Percent, Stage }
import ./progress { Progress }
import ./story { Book, Story }

pub fn list(spaced: Str) -> List<Text> { spaced.words().map(word => copy word) }

pub const yoruba_letters = "a b d e ẹ f g gb h i j k l m n o ọ p r s ṣ t u w y"

pub fn yoruba() -> Alphabet { Alphabet(list(yoruba_letters), list("◌̀ ◌́ ◌̄")) }

pub fn igbo() -> Alphabet {
  letters = "a b ch d e f g gb gh gw h i ị j k kp kw l m n ṅ nw ny o ọ p r s sh t u ụ v w y z"
  Alphabet(list(letters), list("◌̀ ◌́"))
}

pub fn hausa() -> Alphabet {
  Alphabet(list("a b ɓ c d ɗ e f g h i j k ƙ ƙw l m n o r s sh t ts u w y ʼy z ʼ"), [])
}

pub fn yoruba_language(max_unreadable_percent: Percent = 10) -> Language {
  sight_words = Set.of(list("àti ni victor"))
  Language { name: "Yorùbá", alphabet: yoruba(), sight_words, max_unreadable_percent }
}

pub fn knowing(sounds: Str, sight_words: Str = "") -> Knowledge {
  Knowledge { sounds: Set.of(list(sounds)), sight_words: Set.of(list(sight_words)) }
}

pub fn stage(sounds: Str, sight_words: Str = "") -> Stage {
  Stage { sounds: list(sounds), sight_words: list(sight_words) }
}

pub fn taught(sounds: Str, sight_words: Str = "") -> Progress {
  var progress = Progress()
  progress.teach(knowing(sounds, sight_words))
  progress
}

// Its id is its text, unless another is given.
pub fn book(text: Str, language: Language = yoruba_language(), id: Str? = none) -> Book {
  Book { id: id else text, story: Frozen.of(Story(language, "", text)) }
}

// She reads a Yoruba story. The share only decides whether her misses leave it unfinished.
pub fn read_story(edit progress: Progress, text: Str, missed: Str = "", share: Percent = 10) {
  progress.record_reading(book(text), Set.of(list(missed)), share)
}
