// These tests run the real server on a simulated network, disk and clock.
import json
import tasks
import server/access_test { Customer }
import server/request_search
import server/scenarios { Reply, TestClient, anonymous, as_user, day, kill, start, wait }
import server/two_worlds
import ./samples { list, yoruba_letters }
import ./scenes/helpers { lesson, log_in, sign_up }

pub fn with_server(scene: fn()) {
  scenarios.run(main, settings: ["ADMIN_NAME=chief", "ADMIN_PASSWORD=chief password"], scene)
}

const yoruba = """
  \{"name": "Yorùbá", "letters": ["a", "b", "e", "ẹ", "g", "gb", "m", "o", "ọ"],
   "tone_marks": ["◌̀", "◌́"], "sight_words": ["Àti", "ni"]}
  """

fn with_breaks(words: Str) -> Text {
  yoruba.replace("}", ", \"breaks\": {json.encode(list(words))}}")
}

fn publish(editor: TestClient, text: Str) -> Reply {
  editor.post(
    "/languages/yo/stories",
    json.object().put("title", "A story").put("text", text).finish(),
  )
}

// Supplies Yoruba and these stories. Returns the editor and the stories' ids.
fn open_press(texts: [Str]) -> (TestClient, List<Text>) {
  editor = log_in("chief")
  _ = editor.put("/languages/yo", yoruba)
  (editor, texts.map(text => publish(editor, text).text_at("id")))
}

// Returns the child's path.
fn enrol(adult: TestClient) -> Text {
  body = json.object().put("name", "{adult.name}'s child").put("language", "yo").finish()
  "/children/{adult.post("/children", body).text_at("id")}"
}

fn reading(story: Str, missed: Str = "") -> Text {
  json.object().put("story", story).put("missed", list(missed)).finish()
}

fn marked_check(sound: Str, words: Str, missed: Str = "") -> Text {
  json.object().put("sound", sound).put("words", list(words)).put("missed", list(missed)).finish()
}

// Yoruba with all of its letters. Each of the `stages` is JSON.
fn with_stages(stages: [Text], share: Int = 10) -> Text {
  """
    \{"name": "Yorùbá", "letters": {json.encode(list(yoruba_letters))}, "tone_marks": ["◌̀", "◌́"],
     "sight_words": ["ni", "àti"], "max_unreadable_percent": {share}, "stages": [{stages.join(",")}]}
    """
}

fn draft(text: Str, stage: Int) -> Text {
  json.object().put("text", text).put("for_stage", stage).finish()
}

fn choice(story: Str) -> Text { json.object().put("story", story).finish() }

// The stories are published before any adult comes, since they belong to none of them.
fn with_press(scene: fn()) {
  with_server(() => {
    _ = open_press(["ọmọ àti baba aba", "ọmọ mọ"])
    scene()
  })
}

fn enrol_as(adult: TestClient, name: Str) -> Reply {
  adult.post("/children", json.object().put("name", name).put("language", "yo").finish())
}

test "nobody else can tell what a child is called, not even from the gap that she's in"
    with scenarios {
  set_time_limit(5m)

  two_worlds.run(with_press, worlds => {
    (ann, bo, editor) = (sign_up("ann"), sign_up("bo"), log_in("chief"))
    _ = bo.post("/children/{enrol_as(bo, "Bisi").text_at("id")}/lessons", lesson("a"))

    // In one world she has the same name as Bo's child, and in the other a shorter and earlier one.
    child = worlds.secretly_either(
      owner: ann,
      outsiders: [bo, editor, anonymous()],
      () => enrol_as(ann, "Bisi"),
      () => enrol_as(ann, "Ada"),
    )
    expect editor.get("/gaps/yo").int_at("gap_count") == 2
    for other in [bo, editor, anonymous()] {
      _ = other.post("/children/{child.text_at("id")}/checks", marked_check("a", "aba baba"))
    }

    worlds.also_get(["/gaps/yo?limit=1"])
  })
}

test "another adult can't tell that a child exists" with scenarios {
  set_time_limit(5m)

  two_worlds.run(with_press, worlds => {
    (ann, bo) = (sign_up("ann"), sign_up("bo"))
    story = bo.get("/languages/yo/stories").text_at("stories.0.id")
    child = worlds.secretly(owner: ann, outsiders: [bo, anonymous()], () => enrol_as(ann, "Bisi"))
    path = "/children/{child.text_at("id")}"
    expect bo.post("{path}/lessons", lesson("a")).status() == 404
    expect bo.post("{path}/corrections", lesson("a")).status() == 404
    expect bo.put("{path}/choice", choice(story)).status() == 404
    expect bo.delete("{path}/choice").status() == 404
    expect bo.post("{path}/readings", reading(story)).status() == 404
    expect bo.post("{path}/checks", marked_check("a", "aba baba")).status() == 404
  })
}

// A customer is one adult. The tests below find each route by themselves.
fn set_up_customer(name: Str) -> Customer {
  editor = log_in("chief")
  _ = editor.put("/languages/yo", with_breaks("ag|ba og|bo"))
  _ = editor.put("/languages/yo", with_stages([lesson("a b"), lesson("m ọ", "àti")], share: 20))
  _ = editor.post("/languages/yo/drafts", draft("gbe", 1))
  _ = publish(editor, "gbe")
  story = editor.get("/languages/yo/stories").text_at("stories.0.id")

  password = "{name} password"
  same_password = json.object().put("old_password", password).put("new_password", password).finish()
  _ = sign_up(name).put("/me/password", same_password)
  (adult, spare) = (log_in(name), log_in(name))
  child = enrol(adult)
  _ = adult.post("{child}/lessons", `{"through_stage": 1}`)
  _ = adult.post("{child}/lessons", lesson("a b e m ọ", "àti ni"))
  _ = adult.post("{child}/corrections", lesson("e", "ni"))
  _ = adult.post("{child}/readings", reading(story, "ọmọ baba aba"))
  _ = adult.post("{child}/checks", marked_check("a", "aba baba", "aba baba"))
  _ = adult.delete("{child}/choice")
  _ = adult.put("{child}/choice", choice(story))
  _ = adult.get("/languages/yo/letters?word=baba")
  Customer {
    people: [adult],
    leavers: [(spare, spare.new_request("POST", "/logout", ""))],
    staff: [editor],
    staff_only: ["PUT POST DELETE /languages/*", "/gaps/*", "/editors/*"],
  }
}

test "each route keeps adults apart" with scenarios {
  set_time_limit(5m)

  // The press's languages and stories are for everyone.
  access_test.run(with_press, set_up_customer, [:shared("GET /languages/*")])
}

// This fails if a generated request breaks a rule in state.stet, causes a panic or gets a 500.
test "no sequence of requests breaks a rule" (seed: request_search.Seed) with scenarios {
  request_search.run(with_press, seed, set_up_customer)
}
