// The route that shows editors where children run out of stories.
import error
import json { Json }
import server/http { Request, Staff }
import server/verbs { Verbs }
import ./access
import ./gaps { Gap, Survey }
import ./language { Language, LanguageCode }
import ./state { database }
import ./story { Book }

pub fn add_routes(edit router: http.Router<Text>) {
  // This looks at every child of the language, so it may take longer than other requests.
  router.with(http.Options { time_limit: 5m }, group => group.read("GET /gaps/:code", report))
}

type GapCount = Int where 1 <= it <= 100
data Wanted is http.Query { limit: GapCount = 20 }

data GapsReply is Json { children: Int, out_of_stories: Int, gap_count: Int, gaps: List<GapReply> }

data GapReply {
  children: Int,
  sounds: List<Text>,
  sight_words: List<Text>,
  next_sound: Text? = none,
  next_sight_word: Text? = none,
}

fn gap_reply(gap: Gap, language: Language, books: [Book]) -> GapReply {
  var reply = GapReply {
    children: gap.children,
    sounds: gap.knows.sounds.keys(),
    sight_words: gap.knows.sight_words.keys(),
  }

  match gap.way_on(language, books) {
    some(:sound(sound)) => reply.next_sound = sound
    some(:sight_word(word)) => reply.next_sight_word = word
    none => {}
  }

  reply
}

fn report(editor: Staff<Text>, request: Request, code: LanguageCode, wanted: Wanted) -> GapsReply {
  database.read(request, state => {
    (language, books) = (error.found(state.languages.get(code)), state.books(code))
    var survey = Survey()
    for row in state.children.all_with_key(it => it.language, code) {
      survey.add(language, books, access.progress_for_survey(editor, row.value()))
    }

    found = survey.largest_first()
    GapsReply {
      children: survey.children,
      out_of_stories: survey.run_out,
      gap_count: found.size,
      gaps: found.first_items(wanted.limit).map(gap => gap_reply(gap, language, books)),
    }
  })
}
