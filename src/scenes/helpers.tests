// What the scenes share. A scene runs the real server on a simulated network, disk and clock.
//
// A method that's named after an HTTP method, such as `post_story`, returns the reply for the test
// to judge. One that's named after an action, such as `withdraw`, expects it to succeed. A list of
// words or sounds is written as one text, with spaces between them.
import json
import server/scenarios { Reply, TestClient, anonymous, as_user, kill, start }
import ../samples { list, yoruba_letters }

pub fn sign_up(name: Str) -> TestClient {
  as_user(name).with_login(anonymous().post("/join", "name={name}&password={name}+password", :form))
}

pub fn log_in(name: Str) -> TestClient {
  as_user(name)
    .with_login(anonymous().post("/login", "name={name}&password={name}+password", :form))
}

pub fn crash_and_restart() {
  kill()
  start([])
}

// The language as an editor sends it. A test names only the fields that it changes.
pub data Yoruba {
  letters: Text = yoruba_letters,
  tone_marks: Text = "◌̀ ◌́",
  sight_words: Text = "àti ni",
  breaks: Text = "",
  share: Int? = none,
  stages: List<Text> = [],  // Each is JSON.
}

// An empty list is left out, and so is a share that isn't given.
pub fn Yoruba.body(self) -> Text {
  var body = json.object().put("name", "Yorùbá").put("letters", list(@letters))
  if not @tone_marks.is_empty() { body = body.put("tone_marks", list(@tone_marks)) }
  if not @sight_words.is_empty() { body = body.put("sight_words", list(@sight_words)) }
  if not @breaks.is_empty() { body = body.put("breaks", list(@breaks)) }
  if @share is some(share) { body = body.put("max_unreadable_percent", share) }
  if not @stages.is_empty() { body = body.raw_list("stages", @stages) }
  body.finish()
}

pub fn letters_without(letter: Str) -> Text {
  list(yoruba_letters).filter(other => other != letter).join(" ")
}

// The chief editor, and the ids of the stories in Yoruba. A test names a story by its position.
pub data Press { editor: TestClient, stories: List<Text> }

// Supplies the language, and publishes a story for each text.
pub fn Press.new(texts: [Str] = [], language: Yoruba = Yoruba {}) -> Press {
  var press = Press { editor: log_in("chief"), stories: [] }
  expect press.put_language(language).status() == 201
  for text in texts { press.publish(text) }
  press
}

// The same press, with someone else sending the editor's requests.
pub fn Press.through(self, caller: TestClient) -> Press { Press { ..self, editor: caller } }

pub fn Press.get_language(self) -> Reply { @editor.get("/languages/yo") }

pub fn Press.put_language(self, language: Yoruba) -> Reply {
  @editor.put("/languages/yo", language.body())
}

pub fn Press.post_story(self, text: Str) -> Reply {
  body = json.object().put("title", "A story").put("text", text).finish()
  @editor.post("/languages/yo/stories", body)
}

pub fn Press.delete_story(self, story: Int) -> Reply {
  @editor.delete("/languages/yo/stories/{@stories[story]}")
}

pub fn Press.supply(self, language: Yoruba) { expect @put_language(language).status() == 200 }

pub fn Press.publish(edit self, text: Str) { @stories.push(@post_story(text).text_at("id")) }

pub fn Press.withdraw(self, story: Int) { expect @delete_story(story).status() == 204 }
