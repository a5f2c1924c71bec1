// What the scenes share. A scene runs the real server on a simulated network, disk and clock.
//
// A method that's named after an HTTP method, such as `post_story`, returns the reply for the test
// to judge. One that's named after an action, such as `withdraw`, expects it to succeed. A list of
// words or sounds is written as one text, with spaces between them.
import json
import server/scenarios { Reply, TestClient, anonymous, as_user, kill, start }
import ../samples { list, yoruba_letters }

// Everyone's password is their name and " password".
pub fn sign_up(name: Str) -> TestClient {
  form = "name={name.percent_encode()}&password={name.percent_encode()}+password"
  as_user(name).with_login(anonymous().post("/join", form, :form))
}

pub fn log_in(name: Str) -> TestClient {
  as_user(name)
    .with_login(anonymous().post("/login", "name={name}&password={name}+password", :form))
}

pub fn crash_and_restart() {
  kill()
  start([])
}

// The language as an editor sends it. A test names only the fields that it changes.
pub data Yoruba {
  letters: Text = yoruba_letters,
  tone_marks: Text = "◌̀ ◌́",
  sight_words: Text = "àti ni",
  breaks: Text = "",
  share: Int? = none,
  stages: List<Text> = [],  // Each is JSON.
}

// An empty list is left out, and so is a share that isn't given.
pub fn Yoruba.body(self) -> Text {
  var body = json.object().put("name", "Yorùbá").put("letters", list(@letters))
  if not @tone_marks.is_empty() { body = body.put("tone_marks", list(@tone_marks)) }
  if not @sight_words.is_empty() { body = body.put("sight_words", list(@sight_words)) }
  if not @breaks.is_empty() { body = body.put("breaks", list(@breaks)) }
  if @share is some(share) { body = body.put("max_unreadable_percent", share) }
  if not @stages.is_empty() { body = body.raw_list("stages", @stages) }
  body.finish()
}

// These can't spell "àti" or "ni", which can then only be taught by sight.
pub const few_letters = "a b e ẹ g gb m o ọ"

// Yoruba has no "v" or "c", so this sight word can't be spelled even with all of its letters.
pub const with_victor = Yoruba { sight_words: "àti victor" }

pub fn letters_without(letter: Str) -> Text {
  list(yoruba_letters).filter(other => other != letter).join(" ")
}

// The chief editor, and the ids of the stories in Yoruba. A test names a story by its position.
pub data Press { editor: TestClient, stories: List<Text> }

// Supplies the language, and publishes a story for each text.
pub fn Press.new(texts: [Str] = [], language: Yoruba = Yoruba {}) -> Press {
  var press = Press { editor: log_in("chief"), stories: [] }
  expect press.put_language(language).status() == 201
  for text in texts { press.publish(text) }
  press
}

pub const four_stages: List<Text> = [
  `{"sounds": ["b", "a", "◌̀", "◌́"]}`,
  `{"sounds": ["m", "ọ"], "sight_words": ["àti"]}`,
  `{"sounds": ["g", "i"]}`,
  `{"sounds": ["gb", "e"]}`,
]

// Its first three stories are at stages 4, 2 and 1, and no stage is enough for the last.
pub fn press_of_four_stages() -> Press {
  texts = ["Bàbá gbé ọmọ.", "Bàbá àti màmá.", "Àbá bàbá.", "Ajá dúdú."]
  Press(texts, Yoruba { stages: four_stages })
}

// The same press, with someone else sending the editor's requests.
pub fn Press.through(self, caller: TestClient) -> Press { Press { ..self, editor: caller } }

pub fn Press.get_language(self) -> Reply { @editor.get("/languages/yo") }

pub fn Press.put_language(self, language: Yoruba) -> Reply {
  @editor.put("/languages/yo", language.body())
}

pub fn Press.post_story(self, text: Str) -> Reply {
  body = json.object().put("title", "A story").put("text", text).finish()
  @editor.post("/languages/yo/stories", body)
}

pub fn Press.delete_story(self, story: Int) -> Reply {
  @editor.delete("/languages/yo/stories/{@stories[story]}")
}

pub fn Press.post_draft(self, text: Str, stage: Int, code: Str = "yo") -> Reply {
  body = json.object().put("text", text).put("for_stage", stage).finish()
  @editor.post("/languages/{code}/drafts", body)
}

pub fn Press.get_gaps(self, query: Str = "") -> Reply { @editor.get("/gaps/yo{query}") }

pub fn Press.supply(self, language: Yoruba) { expect @put_language(language).status() == 200 }

pub fn Press.publish(edit self, text: Str) { @stories.push(@post_story(text).text_at("id")) }

pub fn Press.withdraw(self, story: Int) { expect @delete_story(story).status() == 204 }

// The stage of each story, with "-" for one that's left out. The list and the story have to agree.
pub fn Press.story_stages(self) -> Text {
  listed = json.parse(@editor.get("/languages/yo/stories").body)
  var stages = List<Text>()
  for story in listed.at("stories").items() {
    shown = @editor.get("/languages/yo/stories/{story.at("id").text()}")
    if story.at("stage").opt_int() is some(stage) {
      expect shown.int_at("stage") == stage
      stages.push("{stage}")
    } else {
      expect not shown.body.contains("stage") and not story.json().contains("stage")
      stages.push("-")
    }
  }

  stages.join(" ")
}

// The body of a lesson, a correction or a stage.
pub fn lesson(sounds: Str, sight_words: Str = "") -> Text {
  json.object().put("sounds", list(sounds)).put("sight_words", list(sight_words)).finish()
}

pub fn post_child(adult: TestClient, name: Str, language: Str = "yo") -> Reply {
  adult.post("/children", json.object().put("name", name).put("language", language).finish())
}

// A child who learns Yoruba, and the adult who sends the requests about her.
pub data Pupil { press: Press, adult: TestClient, path: Text }

// The child whose `record` this is, with `adult` sending the requests about her.
pub fn pupil_in(record: Reply, press: Press, adult: TestClient) -> Pupil {
  Pupil { press, adult, path: "/children/{record.text_at("id")}" }
}

// Enrols her, and teaches her the sounds that she `knows`. Ann signs up if no adult is given.
pub fn Pupil.new(press: Press, knows: Str = "", adult: TestClient? = none) -> Pupil {
  her_adult = adult else sign_up("ann")
  pupil = pupil_in(post_child(her_adult, "{her_adult.name}'s child"), press, her_adult)
  if not knows.is_empty() { pupil.learn(knows) }
  pupil
}

pub fn pupil_at_stage(press: Press, stage: Int, adult: TestClient? = none) -> Pupil {
  pupil = Pupil(press, adult: adult)
  expect pupil.post_lesson("\{\"through_stage\": {stage}}").int_at("stage") == stage
  pupil
}

// The same child, with someone else sending her adult's requests.
pub fn Pupil.through(self, caller: TestClient) -> Pupil { Pupil { ..self, adult: caller } }

pub fn Pupil.get_record(self) -> Reply { @adult.get(@path) }

pub fn Pupil.get_next(self) -> Reply { @adult.get("{@path}/next") }

pub fn Pupil.post_lesson(self, body: Str) -> Reply { @adult.post("{@path}/lessons", body) }

pub fn Pupil.post_correction(self, body: Str) -> Reply { @adult.post("{@path}/corrections", body) }

pub fn Pupil.post_reading(self, story: Int, missed: Str = "") -> Reply {
  body = json.object().put("story", @press.stories[story]).put("missed", list(missed)).finish()
  @adult.post("{@path}/readings", body)
}

pub fn Pupil.post_check(self, sound: Str, words: Str, missed: Str = "") -> Reply {
  body = json.object().put("sound", sound).put("words", list(words)).put("missed", list(missed))
  @adult.post("{@path}/checks", body.finish())
}

pub fn Pupil.put_choice(self, id: Str) -> Reply {
  @adult.put("{@path}/choice", json.object().put("story", id).finish())
}

pub fn Pupil.delete_choice(self) -> Reply { @adult.delete("{@path}/choice") }

pub fn Pupil.learn(self, sounds: Str, sight_words: Str = "") {
  expect @post_lesson(lesson(sounds, sight_words)).status() == 200
}

pub fn Pupil.read(self, story: Int, missed: Str = "") {
  expect @post_reading(story, missed).status() == 200
}

// Her next step has to be this check. Returns the verdict.
pub fn Pupil.sit_check(self, sound: Str, words: Str, missed: Str = "") -> Text {
  check = json.object().put("step", "check").put("sound", sound).put("words", list(words))
  expect @get_next().body == check.finish()
  @post_check(sound, words, missed).text_at("verdict")
}

pub fn Pupil.miss_check(self, sound: Str, words: Str) -> Text {
  @sit_check(sound, words, missed: words)
}

pub fn Pupil.choose(self, story: Int) {
  reply = @put_choice(@press.stories[story])
  expect reply.status() == 200 and reply.text_at("chosen_story") == @press.stories[story]
  expect reply.body == @get_record().body
}

// The position of the story that she's offered.
pub fn Pupil.next_story(self) -> Int? { @press.stories.find(@get_next().text_at("story")) }

// The sound that she's to be taught.
pub fn Pupil.next_lesson(self) -> Text {
  step = @get_next()
  expect step.text_at("step") == "teach_sound"
  step.text_at("sound")
}

pub fn Pupil.is_out_of_stories(self) -> Bool {
  @get_next().body == `{"step":"out_of_stories","to_revise":[]}`
}

pub fn Pupil.is_offered(self, story: Int, chosen: Bool) -> Bool {
  step = @get_next()
  step.text_at("story") == @press.stories[story] and step.json_at("chosen") == "{chosen}"
}

// The position of the story that her record names, or none if it leaves that field out.
pub fn Pupil.chosen(self) -> Int? {
  record = @get_record()
  expect record.status() == 200
  if not record.body.contains("chosen_story") { return none }
  @press.stories.find(record.text_at("chosen_story")) else panic("her record names no known story")
}

// The words that her record and her next step both list, or none if both leave that field out.
pub fn Pupil.waits_for(self) -> Text? {
  lists = [@get_record(), @get_next()].map(reply => waiting_words(reply))
  expect lists[0] == lists[1]
  lists[0]
}

pub fn waiting_words(reply: Reply) -> Text? {
  expect reply.status() == 200
  if not reply.body.contains("choice_waits_for") { return none }
  json.decode<List<Text>>(reply.json_at("choice_waits_for")).join(" ")
}
