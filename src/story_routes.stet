// The routes by which editors publish stories, and everyone looks through them.
import error
import json { Json }
import server/http { Created, Reply, Request, Response, SignedIn, Staff }
import server/verbs { Verbs }
import ./alphabet { NotInAlphabet }
import ./language { LanguageCode }
import ./refusals
import ./state { database }
import ./story { Story, WrongLength }

pub fn add_routes(edit router: http.Router<Text>) {
  router.write("POST /languages/:code/stories", publish)
  router.write("DELETE /languages/:code/stories/:id", withdraw)
  router.read("GET /languages/:code/stories", list)
  router.read("GET /languages/:code/stories/:id", show)
}

type Title = Text where 1 <= it.char_count() <= 200 and not it.is_blank()
type StoryText = Text where it.size <= 16_000
data StoryForm is Json { title: Title, text: StoryText }

data StoryReply is Json { id: Text, title: Text, text: Text, word_count: Int, stage: Int? }

fn story_reply(id: Str, story: Story) -> StoryReply {
  StoryReply {
    id,
    title: story.title,
    text: story.text,
    word_count: story.words.size,
    stage: story.stage,
  }
}

fn publish(editor: Staff<Text>, request: Request, code: LanguageCode, form: StoryForm) -> Response {
  database.write(request, editor, (state, tx) => {
    language = error.found(state.languages.get(code))
    story = Story(language, form.title, form.text) catch e {
      match e {
        NotInAlphabet(problem) => fail refusals.not_in_alphabet(problem)
        WrongLength(_) => fail error.new(422, "A story has 1 to 1,000 words.", "wrong_length")
      }
    }

    id = tx.new_id()
    state.stories.insert((code, id), Frozen.of(story))
    Created(story_reply(id, story)).respond()
  })
}

fn withdraw(editor: Staff<Text>, request: Request, code: LanguageCode, id: Str) -> Response {
  database.write(request, editor, (state, _) => {
    if not state.stories.has((code, id)) { fail error.not_found() }
    state.stories.remove((code, id))
    http.empty(204)
  })
}

data ListedStory is Json { id: Text, title: Text, word_count: Int, stage: Int? }
data StoriesReply is Json { stories: List<ListedStory> }

fn list(_: SignedIn<Text>, request: Request, code: LanguageCode) -> StoriesReply {
  database.read(request, state => {
    if not state.languages.has(code) { fail error.not_found() }
    stories = state.books(code).map(book => {
      story = book.story
      ListedStory {
        id: book.id,
        title: story.title,
        word_count: story.words.size,
        stage: story.stage,
      }
    })

    StoriesReply { stories }
  })
}

fn show(_: SignedIn<Text>, code: LanguageCode, id: Str) -> StoryReply {
  story_reply(id, error.found(database.state().stories.get((code, id))))
}
