// The routes by which editors try out and publish stories, and everyone looks through them.
import error
import json { Json }
import server/http { Created, Reply, Request, Response, SignedIn, Staff }
import server/verbs { Verbs }
import ./alphabet { NotInAlphabet }
import ./knowledge
import ./language { Language, LanguageCode, StageNumber }
import ./refusals
import ./stages
import ./state { database }
import ./story { Story, WrongLength }

pub fn add_routes(edit router: http.Router<Text>) {
  router.write("POST /languages/:code/stories", publish)
  router.write("DELETE /languages/:code/stories/:id", withdraw)
  router.read("GET /languages/:code/stories", list)
  router.read("GET /languages/:code/stories/:id", show)

  // This is a `read`, so the compiler checks that it saves nothing.
  router.read("POST /languages/:code/drafts", try_draft)
}

type Title = Text where 1 <= it.char_count() <= 200 and not it.is_blank()
type StoryText = Text where it.size <= 16_000
data StoryForm is Json { title: Title, text: StoryText }

data StoryReply is Json { id: Text, title: Text, text: Text, word_count: Int, stage: Int? }

fn story_reply(id: Str, story: Story) -> StoryReply {
  StoryReply {
    id,
    title: story.title,
    text: story.text,
    word_count: story.words.size,
    stage: story.stage,
  }
}

// Drafts go through this too, so they get the same stage or the same refusal.
fn story_or_refusal(language: Language, title: Str, text: Str) -> Story {
  Story(language, title, text) catch e {
    match e {
      NotInAlphabet(problem) => fail refusals.not_in_alphabet(problem)
      WrongLength(_) => fail refusals.wrong_length()
    }
  }
}

fn publish(editor: Staff<Text>, request: Request, code: LanguageCode, form: StoryForm) -> Response {
  database.write(request, editor, (state, tx) => {
    story = story_or_refusal(error.found(state.languages.get(code)), form.title, form.text)
    id = tx.new_id()
    state.stories.insert((code, id), Frozen.of(story))
    Created(story_reply(id, story)).respond()
  })
}

data DraftForm is Json { text: StoryText, for_stage: StageNumber }

data DraftReply is Json {
  word_count: Int,
  stage: Int?,
  allowed: Int,
  unreadable: List<Text>,  // Each is listed as often as it's printed.
  new_sounds: List<Text>,
}

fn draft_reply(language: Language, form: DraftForm) -> DraftReply {
  // Whatever title it's published under, the text gets the same stage.
  claim every title: Text {
    if succeeds and story_or_refusal(language, title, form.text) returns published {
      result.stage == published.stage and result.word_count == published.words.size
    }
  }

  story = story_or_refusal(language, "", form.text)
  covered = language.stages_through(form.for_stage) else fail refusals.unknown_stage()
  knows = stages.taught_by(covered)
  unreadable = knows.unreadable_in(story.words)
  DraftReply {
    word_count: story.words.size,
    stage: story.stage,
    allowed: knowledge.allowance(story.words, language.max_unreadable_percent),
    unreadable: unreadable.map(word => word.text),
    new_sounds: language.alphabet.sounds().filter(sound => {
      not knows.sounds.has(sound) and unreadable.any(word => word.has_sound(sound))
    }),
  }
}

fn try_draft(_: Staff<Text>, request: Request, code: LanguageCode, form: DraftForm) -> DraftReply {
  database.read(request, state => draft_reply(error.found(state.languages.get(code)), form))
}

fn withdraw(editor: Staff<Text>, request: Request, code: LanguageCode, id: Str) -> Response {
  database.write(request, editor, (state, _) => {
    if not state.stories.has((code, id)) { fail error.not_found() }
    state.stories.remove((code, id))
    http.empty(204)
  })
}

data ListedStory is Json { id: Text, title: Text, word_count: Int, stage: Int? }
data StoriesReply is Json { stories: List<ListedStory> }

fn list(_: SignedIn<Text>, request: Request, code: LanguageCode) -> StoriesReply {
  database.read(request, state => {
    if not state.languages.has(code) { fail error.not_found() }
    stories = state.books(code).map(book => {
      story = book.story
      ListedStory {
        id: book.id,
        title: story.title,
        word_count: story.words.size,
        stage: story.stage,
      }
    })

    StoriesReply { stories }
  })
}

fn show(_: SignedIn<Text>, code: LanguageCode, id: Str) -> StoryReply {
  story_reply(id, error.found(database.state().stories.get((code, id))))
}
