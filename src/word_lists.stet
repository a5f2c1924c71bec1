// Finds words in the stories for a short list about one sound: a check, or a lesson's examples.
import ./knowledge { Knowledge }
import ./story { Book, Word }

// A list is filled up to this many words.
pub const usual_size = 5

// The word has `sound`, and she knows all of its others.
spec fn hinges_on(word: Word, sound: Str, knows: Knowledge) -> Bool {
  word.sounds is some(sounds)
    and sounds.has(sound)
    and every other in sounds { other == sound or knows.sounds.has(other) }
}

// The stories' running words that have `sound`, and no other sound that's new to her.
pub fn words_for(sound: Str, books: [Book], knows: Knowledge) -> List<read Word> {
  claim every word in result { hinges_on(word, sound, knows) }
  claim every book in books {
    every word in book.story.words {
      if hinges_on(word, sound, knows) { result.has(word) }
    }
  }

  var found = List<read Word>()
  for book in books {
    for word in book.story.words {
      sounds = word.sounds else continue
      if sounds.has(sound) and sounds.all(other => other == sound or knows.sounds.has(other)) {
        found.push(word)
      }
    }
  }

  found
}

// A few short words to teach `sound` with.
pub fn examples(sound: Str, books: [Book], knows: Knowledge) -> List<Text> {
  var words = words_for(sound, books, knows), shortest = List<Text>()
  words.sort_by(word => word.length())
  for word in words {
    if shortest.size == usual_size { break }
    shortest.push_unique(word.text)
  }

  shortest
}
