// The route that shows editors where children run out of stories.
import error
import json { Json }
import server/http { Request, Staff }
import server/verbs { Verbs }
import ./gaps { Gap, Survey }
import ./language { Language, LanguageCode }
import ./state { State, database }
import ./story { Book }
import ./surveys { survey_of }

pub fn add_routes(edit router: http.Router<Text>) {
  // This looks at every child of the language, so it may take longer than other requests.
  router.with(http.Options { time_limit: 5m }, group => group.read("GET /gaps/:code", report))
}

pub type GapCount = Int where 1 <= it <= 100
data Wanted is http.Query { limit: GapCount = 20 }

pub data GapsReply is Json {
  children: Int,
  out_of_stories: Int,
  gap_count: Int,
  gaps: List<GapReply>,
  stages: List<StageRow>,
  stories_without_stage: Int,
}

pub data StageRow { stage: Int, stories: Int, children: Int, out_of_stories: Int }

pub data GapReply {
  children: Int,
  sounds: List<Text>,
  sight_words: List<Text>,
  next_sound: Text? = none,
  next_sight_word: Text? = none,
}

fn gap_reply(gap: Gap, language: Language, books: [Book]) -> GapReply {
  var reply = GapReply {
    children: gap.children,
    sounds: gap.knows.sounds.keys(),
    sight_words: gap.knows.sight_words.keys(),
  }

  match gap.way_on(language, books) {
    some(:sound(sound)) => reply.next_sound = sound
    some(:sight_word(word)) => reply.next_sight_word = word
    none => {}
  }

  reply
}

fn stage_row(stage: Int, survey: Survey, books: [Book]) -> StageRow {
  StageRow {
    stage,
    stories: books.count(book => book.story.stage == stage),
    children: survey.children_at(stage),
    out_of_stories: survey.run_out_at(stage),
  }
}

fn survey_reply(survey: Survey, language: Language, books: [Book], limit: GapCount) -> GapsReply {
  GapsReply {
    children: survey.children,
    out_of_stories: survey.run_out,
    gap_count: survey.gap_count(),
    gaps: survey.largest(limit, language).map(gap => gap_reply(gap, language, books)),
    stages: List.filled_by(language.stages.size + 1, stage => stage_row(stage, survey, books)),
    stories_without_stage: books.count(book => book.story.stage is none),
  }
}

// privacy.stet proves that this doesn't depend on any child's name, so keep all the work here.
pub fn gaps_reply(state: State, editor: Staff<Text>, code: Str, limit: GapCount) -> GapsReply {
  (language, books) = (error.found(state.languages.get(code)), state.books(code))
  keys = state.children.all_with_key(it => it.language, code).keys()
  survey_reply(survey_of(state.children, keys, editor, language, books), language, books, limit)
}

fn report(editor: Staff<Text>, request: Request, code: LanguageCode, wanted: Wanted) -> GapsReply {
  database.read(request, state => gaps_reply(state, editor, code, wanted.limit))
}
