// These tests run the real server on a simulated network, disk and clock.
import json
import tasks
import server/access_test { Customer }
import server/request_search
import server/scenarios { Reply, TestClient, anonymous, as_user, day, kill, start, wait }
import server/two_worlds
import ./samples { list, yoruba_letters }
import ./scenes/helpers { lesson, log_in, sign_up }

pub fn with_server(scene: fn()) {
  scenarios.run(main, settings: ["ADMIN_NAME=chief", "ADMIN_PASSWORD=chief password"], scene)
}

const yoruba = """
  \{"name": "Yorùbá", "letters": ["a", "b", "e", "ẹ", "g", "gb", "m", "o", "ọ"],
   "tone_marks": ["◌̀", "◌́"], "sight_words": ["Àti", "ni"]}
  """

fn with_breaks(words: Str) -> Text {
  yoruba.replace("}", ", \"breaks\": {json.encode(list(words))}}")
}

fn publish(editor: TestClient, text: Str) -> Reply {
  editor.post(
    "/languages/yo/stories",
    json.object().put("title", "A story").put("text", text).finish(),
  )
}

// Supplies Yoruba and these stories. Returns the editor and the stories' ids.
fn open_press(texts: [Str]) -> (TestClient, List<Text>) {
  editor = log_in("chief")
  _ = editor.put("/languages/yo", yoruba)
  (editor, texts.map(text => publish(editor, text).text_at("id")))
}

// Returns the child's path.
fn enrol(adult: TestClient) -> Text {
  body = json.object().put("name", "{adult.name}'s child").put("language", "yo").finish()
  "/children/{adult.post("/children", body).text_at("id")}"
}

fn reading(story: Str, missed: Str = "") -> Text {
  json.object().put("story", story).put("missed", list(missed)).finish()
}

fn marked_check(sound: Str, words: Str, missed: Str = "") -> Text {
  json.object().put("sound", sound).put("words", list(words)).put("missed", list(missed)).finish()
}

// Ann's child, in a language with all of Yoruba's letters.
data Pupil { editor: TestClient, ann: TestClient, path: Text, stories: List<Text> }

fn Pupil.new(texts: [Str], knows: Str) -> Pupil {
  editor = log_in("chief")
  language = json.object()
    .put("name", "Yorùbá")
    .put("letters", list(yoruba_letters))
    .put("tone_marks", list("◌̀ ◌́"))
    .put("sight_words", list("ni"))
  expect editor.put("/languages/yo", language.finish()).status() == 201

  stories = texts.map(text => publish(editor, text).text_at("id"))
  ann = sign_up("ann")
  pupil = Pupil { editor, ann, path: enrol(ann), stories }
  pupil.learns(knows)
  pupil
}

fn Pupil.learns(self, sounds: Str, sight_words: Str = "") {
  expect @ann.post("{@path}/lessons", lesson(sounds, sight_words)).status() == 200
}

fn Pupil.reads(self, story: Int, missed: Str = "") {
  expect @ann.post("{@path}/readings", reading(@stories[story], missed)).status() == 200
}

fn Pupil.withdraw(self, story: Int) {
  expect @editor.delete("/languages/yo/stories/{@stories[story]}").status() == 204
}

fn Pupil.next(self) -> Reply { @ann.get("{@path}/next") }

// Her next step has to be this check. Returns the verdict.
fn Pupil.sits(self, sound: Str, words: Str, missed: Str) -> Text {
  check = json.object().put("step", "check").put("sound", sound).put("words", list(words))
  expect @ann.get("{@path}/next").body == check.finish()
  @ann.post("{@path}/checks", marked_check(sound, words, missed)).text_at("verdict")
}

fn Pupil.misses_all(self, sound: Str, words: Str) -> Text { @sits(sound, words, missed: words) }

fn Pupil.next_lesson(self) -> Text {
  step = @ann.get("{@path}/next")
  expect step.text_at("step") == "teach_sound"
  step.text_at("sound")
}

const four_stages: List<Text> = [
  `{"sounds": ["b", "a", "◌̀", "◌́"]}`,
  `{"sounds": ["m", "ọ"], "sight_words": ["àti"]}`,
  `{"sounds": ["g", "i"]}`,
  `{"sounds": ["gb", "e"]}`,
]

// Yoruba with all of its letters. Each of the `stages` is JSON.
fn with_stages(stages: [Text], share: Int = 10) -> Text {
  """
    \{"name": "Yorùbá", "letters": {json.encode(list(yoruba_letters))}, "tone_marks": ["◌̀", "◌́"],
     "sight_words": ["ni", "àti"], "max_unreadable_percent": {share}, "stages": [{stages.join(",")}]}
    """
}

// A language with a teaching order and four stories.
data Press { editor: TestClient, ann: TestClient, stories: List<Text> }

fn Press.new(stages: [Text] = four_stages, last_story: Str = "Ajá dúdú.") -> Press {
  editor = log_in("chief")
  expect editor.put("/languages/yo", with_stages(stages)).status() == 201
  texts = ["Bàbá gbé ọmọ.", "Bàbá àti màmá.", "Àbá bàbá.", last_story]
  Press {
    editor,
    ann: sign_up("ann"),
    stories: texts.map(text => publish(editor, text).text_at("id")),
  }
}

fn Press.supply(self, language: Str) -> Reply { @editor.put("/languages/yo", language) }

fn Press.new_pupil(self) -> Pupil {
  Pupil { editor: @editor, ann: @ann, path: enrol(@ann), stories: @stories }
}

fn Press.placed_at(self, stage: Int) -> Pupil {
  pupil = @new_pupil()
  expect pupil.is_taught("\{\"through_stage\": {stage}}").int_at("stage") == stage
  pupil
}

fn Pupil.is_taught(self, body: Str) -> Reply { @ann.post("{@path}/lessons", body) }

fn Pupil.record(self) -> Reply { @ann.get(@path) }

// The position of the story that she's offered.
fn Pupil.next_story(self) -> Int? { @stories.find(@ann.get("{@path}/next").text_at("story")) }

fn draft(text: Str, stage: Int) -> Text {
  json.object().put("text", text).put("for_stage", stage).finish()
}

const three_stages: List<Text> = [0, 1, 3].map(at => copy four_stages[at])

// Its stories are at stages 3, 2, 1 and 2, so with no choice they're offered as 2, 1, 3 and 0.
fn Press.of_three_stages() -> Press { Press(three_stages, last_story: "Ọba, ọmọ ọba.") }

fn choice(story: Str) -> Text { json.object().put("story", story).finish() }

fn Pupil.put_choice(self, id: Str) -> Reply { @ann.put("{@path}/choice", choice(id)) }

fn Pupil.clear_choice(self) -> Reply { @ann.delete("{@path}/choice") }

fn Pupil.choose(self, story: Int) {
  reply = @put_choice(@stories[story])
  expect reply.status() == 200 and reply.text_at("chosen_story") == @stories[story]
  expect reply.body == @record().body
}

// The position of the story that her record names, or none if it leaves that field out.
fn Pupil.chosen(self) -> Int? {
  record = @record()
  expect record.status() == 200
  if not record.body.contains("chosen_story") { return none }
  @stories.find(record.text_at("chosen_story")) else panic("her record names an unknown story")
}

test "making, replacing and clearing a choice change nothing else in her record" with scenarios {
  with_server(() => {
    pupil = Press.of_three_stages().placed_at(3)
    pupil.reads(3, missed: "ọba ọmọ")
    expect pupil.misses_all("ọ", "ọmọ ọba") == "lost" and pupil.chosen() is none
    before = pupil.record().body
    for (story, waits_for) in [(0, "ọmọ"), (3, "ọba ọmọ")] {
      pupil.choose(story)
      added = json.object()
        .put("chosen_story", pupil.stories[story])
        .put("choice_waits_for", list(waits_for))
      expect pupil.record().body == before.replace("}", added.finish().replace("\{", ","))
    }

    for _ in 0..2 {
      cleared = pupil.clear_choice()
      expect cleared.status() == 200 and cleared.body == before and pupil.record().body == before
    }
  })
}

test "only her adult chooses, and only among the stories of her language" with scenarios {
  with_server(() => {
    pupil = Press.of_three_stages().placed_at(3)
    _ = pupil.editor.put("/languages/ha", `{"name":"Hausa","letters":["a","b"]}`)
    hausa = pupil.editor.post("/languages/ha/stories", `{"title":"Baba","text":"Baba."}`)
    pupil.withdraw(1)
    pupil.choose(0)
    before = pupil.record().body
    for id in [hausa.text_at("id"), pupil.stories[1], "nope", "", "\u{0}", "a".repeat(10_000)] {
      refused = pupil.put_choice(id)
      expect refused.status() == 422 and refused.text_at("error") == "unknown_story"
    }

    path = "{pupil.path}/choice"
    for body in [`{}`, `{"story":null}`] { expect pupil.ann.put(path, body).status() == 400 }
    for other in [sign_up("bo"), pupil.editor] {
      expect other.put(path, choice(pupil.stories[3])).status() == 404
      expect other.put(path, choice("nope")).status() == 404
      expect other.delete(path).status() == 404
    }

    expect pupil.record().body == before and pupil.chosen() == 0
  })
}

// Returns whether she has now finished the story.
fn Pupil.finishes(self, story: Int, missed: Str) -> Bool {
  @ann.post("{@path}/readings", reading(@stories[story], missed)).json_at("is_finished") == "true"
}

test "a choice ends when its story is marked, however the reading went" with scenarios {
  missed = each("", "gbé")
  with_server(() => {
    pupil = Press.of_three_stages().placed_at(3)
    pupil.choose(0)
    expect pupil.finishes(0, missed) == missed.is_empty()
    expect pupil.chosen() is none and pupil.next_story() == 2
  })
}

test "a choice outlasts another story, another child's reading and marks that are refused"
    with scenarios {
  with_server(() => {
    press = Press.of_three_stages()
    (pupil, classmate) = (press.placed_at(3), press.placed_at(3))
    pupil.choose(0)
    classmate.choose(0)
    classmate.reads(0)
    pupil.reads(2)
    expect pupil.ann.post("{pupil.path}/readings", reading(pupil.stories[0], "gbe")).status() == 422
    expect pupil.chosen() == 0 and classmate.chosen() is none
  })
}

test "a new choice and a reading of the old one are both kept if they come at once" with scenarios {
  with_server(() => {
    pupil = Press.of_three_stages().placed_at(3)
    pupil.choose(0)
    _ = simulate(only: [], () => tasks.map_index(2, i => {
      if i == 0 {
        pupil.put_choice(pupil.stories[3])
      } else {
        pupil.ann.post("{pupil.path}/readings", reading(pupil.stories[0], "gbé"))
      }
    }))

    expect pupil.chosen() == 3 and pupil.record().json_at("stumbles") == `["gbé"]`
  })
}

test "a choice ends for good when its story is withdrawn" with scenarios {
  with_server(() => {
    pupil = Press.of_three_stages().placed_at(3)
    pupil.choose(0)
    pupil.withdraw(0)
    expect pupil.chosen() is none and pupil.next_story() == 2

    expect publish(pupil.editor, "Bàbá gbé ọmọ.").status() == 201
    expect pupil.chosen() is none and pupil.next_story() == 2
  })
}

test "a story that's withdrawn as it's chosen isn't left as her choice" with scenarios {
  with_server(() => {
    pupil = Press.of_three_stages().placed_at(3)
    pupil.choose(3)
    id = pupil.stories[0]
    statuses = simulate(only: [], () => tasks.map_index(2, i => {
      reply = if i == 0 {
        pupil.put_choice(id)
      } else {
        pupil.editor.delete("/languages/yo/stories/{id}")
      }

      reply.status()
    }))

    expect statuses == [200, 204] or statuses == [422, 204]
    expect if statuses[0] == 200 { pupil.chosen() is none } else { pupil.chosen() == 3 }
  })
}

test "whatever fails, an acknowledged choice is kept" with scenarios {
  with_server(() => {
    pupil = Pupil(["baba", "aba"], knows: "a b")
    pupil.choose(0)
    put = simulate(() => pupil.put_choice(pupil.stories[1]))
    expect pupil.chosen() == 1 or (pupil.chosen() == 0 and put.end is not :status(200))
  })
}

fn Pupil.is_offered(self, story: Int, chosen: Bool) -> Bool {
  step = @ann.get("{@path}/next")
  step.text_at("story") == @stories[story] and step.json_at("chosen") == "{chosen}"
}

fn Pupil.is_out_of_stories(self) -> Bool {
  @ann.get("{@path}/next").body == `{"step":"out_of_stories","to_revise":[]}`
}

test "the chosen story is offered until she reads it, even across a restart" with scenarios {
  with_server(() => {
    pupil = Press.of_three_stages().placed_at(3)
    expect pupil.is_offered(2, chosen: false)
    pupil.choose(0)
    for _ in 0..2 { expect pupil.is_offered(0, chosen: true) }

    kill()
    start([])
    expect pupil.is_offered(0, chosen: true)
    pupil.reads(0)
    expect pupil.chosen() is none and pupil.is_offered(2, chosen: false)
  })
}

test "the latest choice is offered until it's cleared" with scenarios {
  with_server(() => {
    pupil = Press.of_three_stages().placed_at(3)
    pupil.choose(0)
    pupil.choose(3)
    pupil.reads(2)
    expect pupil.is_offered(3, chosen: true)
    expect pupil.clear_choice().status() == 200 and pupil.is_offered(1, chosen: false)
    expect pupil.clear_choice().status() == 200
  })
}

test "a finished story can be chosen, stays finished and leaves her in her gap" with scenarios {
  with_server(() => {
    pupil = Press.of_three_stages().placed_at(3)
    for story in 0..4 { pupil.reads(story) }
    report = pupil.editor.get("/gaps/yo")
    expect pupil.is_out_of_stories() and report.int_at("out_of_stories") == 1

    pupil.choose(2)
    expect pupil.is_offered(2, chosen: true)
    expect pupil.editor.get("/gaps/yo").body == report.body
    expect pupil.finishes(2, missed: "àbá") and pupil.is_out_of_stories()
  })
}

test "checks come before the chosen story" with scenarios {
  with_server(() => {
    pupil = Press.of_three_stages().placed_at(3)
    pupil.choose(0)
    pupil.reads(3, missed: "ọba ọmọ")
    for sound in list("ọ a b m") {
      words = json.decode<List<Text>>(pupil.ann.get("{pupil.path}/next").json_at("words"))
      expect pupil.sits(sound, words.join(" "), missed: "") == "known"
    }

    expect pupil.is_offered(0, chosen: true)
  })
}

test "a lost sound comes before the chosen story, even if the story doesn't have it"
    with scenarios {
  with_server(() => {
    pupil = Press.of_three_stages().placed_at(3)
    pupil.choose(2)
    pupil.reads(3, missed: "ọba ọmọ")
    expect pupil.misses_all("ọ", "ọmọ ọba") == "lost"
    pupil.reads(1)  // This clears the other suspects.
    expect pupil.next_lesson() == "ọ"
    pupil.learns("ọ")
    expect pupil.is_offered(2, chosen: true)
  })
}

test "a choice that's over the share waits until she can read it" with scenarios {
  with_server(() => {
    pupil = Press.of_three_stages().placed_at(1)
    pupil.choose(0)
    expect pupil.is_offered(2, chosen: false)
    pupil.reads(2)
    expect pupil.next_lesson() == "m" and pupil.chosen() == 0
    _ = pupil.is_taught(`{"through_stage": 3}`)
    expect pupil.is_offered(0, chosen: true)
  })
}

test "a chosen story follows the present share and her present sounds" with scenarios {
  with_server(() => {
    press = Press.of_three_stages()
    pupil = press.placed_at(3)
    for story in 0..4 { pupil.reads(story) }
    pupil.choose(0)
    _ = pupil.ann.post("{pupil.path}/corrections", lesson("gb"))
    expect pupil.next().body
      == `{"step":"out_of_stories","to_revise":[],"choice_waits_for":["gbé"]}`
    expect pupil.chosen() == 0
    _ = press.supply(with_stages(three_stages, share: 34))
    expect pupil.is_offered(0, chosen: true) and pupil.waits_for() is none
  })
}

// The words that her record and her next step both list, or none if both leave that field out.
fn Pupil.waits_for(self) -> Text? {
  lists = [@record(), @next()].map(reply => waiting_words(reply))
  expect lists[0] == lists[1]
  lists[0]
}

fn waiting_words(reply: Reply) -> Text? {
  expect reply.status() == 200
  if not reply.body.contains("choice_waits_for") { return none }
  json.decode<List<Text>>(reply.json_at("choice_waits_for")).join(" ")
}

test "a choice that's over the share lists the words that it waits for" with scenarios {
  with_server(() => {
    pupil = Press.of_three_stages().placed_at(1)
    expect pupil.waits_for() is none
    pupil.choose(3)
    expect pupil.waits_for() == "ọba ọmọ"
    pupil.choose(0)
    expect pupil.waits_for() == "gbé ọmọ" and pupil.is_offered(2, chosen: false)
    expect waiting_words(pupil.is_taught(`{"through_stage": 2}`)) == "gbé"
    expect pupil.waits_for() == "gbé"
    _ = pupil.is_taught(`{"through_stage": 3}`)
    expect pupil.waits_for() is none and pupil.is_offered(0, chosen: true)
  })
}

test "a child who has run out is told of the sight word that would open her choice" with scenarios {
  with_server(() => {
    pupil = Press.of_three_stages().placed_at(3)
    for story in 0..4 { pupil.reads(story) }
    pupil.reads(1, missed: "àti")
    pupil.choose(1)
    expect pupil.next().text_at("step") == "out_of_stories" and pupil.waits_for() == "àti"
    pupil.learns("", sight_words: "àti")
    expect pupil.is_offered(1, chosen: true) and pupil.waits_for() is none
  })
}

test "checks and lessons list those words too, until the choice ends" with scenarios {
  is_withdrawn = each(false, true)
  with_server(() => {
    pupil = Press.of_three_stages().placed_at(2)
    pupil.choose(0)
    pupil.reads(3, missed: "ọba ọmọ")
    expect pupil.next().text_at("step") == "check" and pupil.waits_for() == "gbé"
    _ = pupil.ann.post("{pupil.path}/checks", marked_check("ọ", "ọmọ ọba", "ọmọ ọba"))
    pupil.reads(1)  // This clears the other suspects.
    expect pupil.next_lesson() == "ọ" and pupil.waits_for() == "gbé ọmọ"

    if is_withdrawn { pupil.withdraw(0) } else { _ = pupil.clear_choice() }
    expect pupil.waits_for() is none
  })
}

test "the chief appoints and dismisses editors, and nobody else does" with scenarios {
  with_server(() => {
    (chief, _) = open_press([])
    (ann, bo) = (sign_up("ann"), sign_up("bo"))
    expect ann.put("/editors/ann", "").status() == 403
    expect chief.put("/editors/nobody", "").status() == 404
    expect chief.put("/editors/ann", "").status() == 204
    expect publish(ann, "baba").status() == 201

    expect ann.put("/editors/bo", "").status() == 403 and publish(bo, "baba").status() == 403
    expect ann.delete("/editors/chief").status() == 403
    expect chief.delete("/editors/chief").status() == 403
    expect chief.delete("/editors/ann").status() == 204
    expect publish(ann, "baba").status() == 403
  })
}

test "anyone who has joined can be appointed and dismissed, whatever their name" with scenarios {
  with_server(() => {
    (chief, _) = open_press([])
    for name in ["ada@example.com", "Ade@School", "a+b@example.com", "Ọlá Sa’adu", "a%40b?#"] {
      login = json.object().put("name", name).put("password", "a long password").finish()
      member = as_user(name).with_login(anonymous().post("/join", login))
      path = "/editors/{name.percent_encode()}"
      expect chief.put(path.replace("%40", "@"), "").status() == 204
      expect publish(member, "baba").status() == 201
      expect chief.delete(path).status() == 204
      expect publish(member, "baba").status() == 403
    }

    expect chief.put("/editors/nobody@example.com", "").status() == 404

    // A path couldn't name these.
    for name in ["a/b@example.com", ".."] {
      expect anonymous().post("/join", "name={name}&password=a+long+password", :form).status()
        == 400
    }
  })
}

fn restart_with_chief(name: Str) {
  start(["ADMIN_NAME={name}", "ADMIN_PASSWORD={name} password"])
}

fn new_chief(name: Str) -> TestClient {
  restart_with_chief(name)
  log_in(name)
}

test "a new chief dismisses the last, whose children and editors stay" with scenarios {
  with_server(() => {
    (chief, _) = open_press([])
    (child, ann) = (enrol(chief), sign_up("ann"))
    expect chief.put("/editors/ann", "").status() == 204

    second = new_chief("second")
    for caller in [chief, second] {
      expect caller.delete("/editors/second").status() == 403
      expect caller.put("/editors/second", "").status() == 403
    }

    expect ann.delete("/editors/chief").status() == 403
    expect second.delete("/editors/chief").status() == 204
    for restarts in [false, true] {
      if restarts { restart_with_chief("chief") }
      expect chief.put("/languages/yo", yoruba).status() == 403
      expect chief.put("/editors/ann", "").status() == 403 and chief.get(child).status() == 200
      expect ann.put("/languages/yo", yoruba).status() == 200
      expect second.put("/editors/ann", "").status() == 204
    }
  })
}

test "when two chiefs dismiss each other at once, the later one stays" with scenarios {
  with_server(() => {
    chiefs = [log_in("chief"), new_chief("second")]
    statuses = simulate(
      only: [],
      () => tasks.map_index(2, i => chiefs[i].delete("/editors/{chiefs[1 - i].name}").status()),
    )
    expect statuses == [403, 204]
    expect standing_of(chiefs[0]) is :adult and standing_of(chiefs[1]) is :chief
  })
}

test "a new chief can dismiss the last even if one before them has left" with scenarios {
  with_server(() => {
    (first, second) = (log_in("chief"), new_chief("second"))
    expect first.delete("/me").status() == 204
    expect new_chief("third").delete("/editors/second").status() == 204
    expect standing_of(second) is :adult
  })
}

type Standing = adult | editor | chief

// Each pair picks the caller, and then the person who is named.
type StaffChange = add_chief | restart_as(u8) | appoint(u8, u8) | dismiss(u8, u8)
type StaffChanges = List<StaffChange> where it.size <= 8

// Everyone, in the order that they came, with the standing that each should have.
data Roster { people: List<TestClient>, standings: List<Standing> }

fn Roster.give(edit self, standing: Standing, caller_pick: u8, named_pick: u8) {
  (caller, named) = (caller_pick % @people.size, named_pick % @people.size)
  is_allowed = @standings[caller] is :chief and (@standings[named] is not :chief or named < caller)
  method = if standing is :editor { "PUT" } else { "DELETE" }
  reply = @people[caller].call(method, "/editors/{@people[named].name}", "")
  expect reply.status() == if is_allowed { 204 } else { 403 }
  if is_allowed { @standings[named] = standing }
}

fn Roster.apply(edit self, change: StaffChange) {
  match change {
    :add_chief => {
      @people.push(new_chief("chief{@people.size}"))
      @standings.push(:chief)
    }
    :restart_as(pick) => restart_with_chief(@people[pick % @people.size].name)
    :appoint(caller, named) => @give(:editor, caller, named)
    :dismiss(caller, named) => @give(:adult, caller, named)
  }
}

// The press has no language and no such member, so 404 shows that the caller was let in.
fn standing_of(person: TestClient) -> Standing {
  match (person.get("/gaps/yo").status(), person.put("/editors/nobody", "").status()) {
    (403, 403) => :adult
    (404, 403) => :editor
    (404, 404) => :chief
    else => panic("there's no such standing")
  }
}

test "only a chief changes anyone's standing, and never their own or a later chief's" (
  changes: StaffChanges,
) with scenarios {
  set_time_limit(120s)

  with_server(() => {
    var roster = Roster { people: [log_in("chief"), sign_up("ann")], standings: [:chief, :adult] }
    for _ in 0..2 { roster.apply(:add_chief) }
    for change in changes {
      roster.apply(change)
      expect roster.people.map(person => standing_of(person)) == roster.standings
    }
  })
}

test "a new password ends the old sessions" with scenarios {
  with_server(() => {
    ann = sign_up("ann")
    wrong = ann.put("/me/password", `{"old_password":"a guess","new_password":"something else"}`)
    expect wrong.status() == 403
    changed =
      ann.put("/me/password", `{"old_password":"ann password","new_password":"something else"}`)
    expect ann.get("/children").status() == 401
    expect as_user("ann").with_login(changed).get("/children").status() == 200
  })
}

test "an old session needs the password to delete the account" with scenarios {
  with_server(() => {
    ann = sign_up("ann")
    wait(day)
    expect ann.delete("/me").status() == 403
    expect ann.call("DELETE", "/me", `{"password":"ann password"}`).status() == 204
  })
}

// The stories are published before any adult comes, since they belong to none of them.
fn with_press(scene: fn()) {
  with_server(() => {
    _ = open_press(["ọmọ àti baba aba", "ọmọ mọ"])
    scene()
  })
}

fn enrol_as(adult: TestClient, name: Str) -> Reply {
  adult.post("/children", json.object().put("name", name).put("language", "yo").finish())
}

test "nobody else can tell what a child is called, not even from the gap that she's in"
    with scenarios {
  set_time_limit(5m)

  two_worlds.run(with_press, worlds => {
    (ann, bo, editor) = (sign_up("ann"), sign_up("bo"), log_in("chief"))
    _ = bo.post("/children/{enrol_as(bo, "Bisi").text_at("id")}/lessons", lesson("a"))

    // In one world she has the same name as Bo's child, and in the other a shorter and earlier one.
    child = worlds.secretly_either(
      owner: ann,
      outsiders: [bo, editor, anonymous()],
      () => enrol_as(ann, "Bisi"),
      () => enrol_as(ann, "Ada"),
    )
    expect editor.get("/gaps/yo").int_at("gap_count") == 2
    for other in [bo, editor, anonymous()] {
      _ = other.post("/children/{child.text_at("id")}/checks", marked_check("a", "aba baba"))
    }

    worlds.also_get(["/gaps/yo?limit=1"])
  })
}

test "another adult can't tell that a child exists" with scenarios {
  set_time_limit(5m)

  two_worlds.run(with_press, worlds => {
    (ann, bo) = (sign_up("ann"), sign_up("bo"))
    story = bo.get("/languages/yo/stories").text_at("stories.0.id")
    child = worlds.secretly(owner: ann, outsiders: [bo, anonymous()], () => enrol_as(ann, "Bisi"))
    path = "/children/{child.text_at("id")}"
    expect bo.post("{path}/lessons", lesson("a")).status() == 404
    expect bo.post("{path}/corrections", lesson("a")).status() == 404
    expect bo.put("{path}/choice", choice(story)).status() == 404
    expect bo.delete("{path}/choice").status() == 404
    expect bo.post("{path}/readings", reading(story)).status() == 404
    expect bo.post("{path}/checks", marked_check("a", "aba baba")).status() == 404
  })
}

// A customer is one adult. The tests below find each route by themselves.
fn set_up_customer(name: Str) -> Customer {
  editor = log_in("chief")
  _ = editor.put("/languages/yo", with_breaks("ag|ba og|bo"))
  _ = editor.put("/languages/yo", with_stages([lesson("a b"), lesson("m ọ", "àti")], share: 20))
  _ = editor.post("/languages/yo/drafts", draft("gbe", 1))
  _ = publish(editor, "gbe")
  story = editor.get("/languages/yo/stories").text_at("stories.0.id")

  password = "{name} password"
  same_password = json.object().put("old_password", password).put("new_password", password).finish()
  _ = sign_up(name).put("/me/password", same_password)
  (adult, spare) = (log_in(name), log_in(name))
  child = enrol(adult)
  _ = adult.post("{child}/lessons", `{"through_stage": 1}`)
  _ = adult.post("{child}/lessons", lesson("a b e m ọ", "àti ni"))
  _ = adult.post("{child}/corrections", lesson("e", "ni"))
  _ = adult.post("{child}/readings", reading(story, "ọmọ baba aba"))
  _ = adult.post("{child}/checks", marked_check("a", "aba baba", "aba baba"))
  _ = adult.delete("{child}/choice")
  _ = adult.put("{child}/choice", choice(story))
  _ = adult.get("/languages/yo/letters?word=baba")
  Customer {
    people: [adult],
    leavers: [(spare, spare.new_request("POST", "/logout", ""))],
    staff: [editor],
    staff_only: ["PUT POST DELETE /languages/*", "/gaps/*", "/editors/*"],
  }
}

test "each route keeps adults apart" with scenarios {
  set_time_limit(5m)

  // The press's languages and stories are for everyone.
  access_test.run(with_press, set_up_customer, [:shared("GET /languages/*")])
}

// This fails if a generated request breaks a rule in state.stet, causes a panic or gets a 500.
test "no sequence of requests breaks a rule" (seed: request_search.Seed) with scenarios {
  request_search.run(with_press, seed, set_up_customer)
}
