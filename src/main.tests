// These tests run the real server on a simulated network, disk and clock.
import json
import tasks
import server/access_test { Customer }
import server/request_search
import server/scenarios { Reply, TestClient, anonymous, as_user, day, kill, start, wait }
import server/two_worlds
import ./samples { list, yoruba_letters }
import ./scenes/helpers { lesson, log_in, sign_up }

pub fn with_server(scene: fn()) {
  scenarios.run(main, settings: ["ADMIN_NAME=chief", "ADMIN_PASSWORD=chief password"], scene)
}

const yoruba = """
  \{"name": "Yorùbá", "letters": ["a", "b", "e", "ẹ", "g", "gb", "m", "o", "ọ"],
   "tone_marks": ["◌̀", "◌́"], "sight_words": ["Àti", "ni"]}
  """

fn with_breaks(words: Str) -> Text {
  yoruba.replace("}", ", \"breaks\": {json.encode(list(words))}}")
}

fn publish(editor: TestClient, text: Str) -> Reply {
  editor.post(
    "/languages/yo/stories",
    json.object().put("title", "A story").put("text", text).finish(),
  )
}

// Supplies Yoruba and these stories. Returns the editor and the stories' ids.
fn open_press(texts: [Str]) -> (TestClient, List<Text>) {
  editor = log_in("chief")
  _ = editor.put("/languages/yo", yoruba)
  (editor, texts.map(text => publish(editor, text).text_at("id")))
}

// Returns the child's path.
fn enrol(adult: TestClient) -> Text {
  body = json.object().put("name", "{adult.name}'s child").put("language", "yo").finish()
  "/children/{adult.post("/children", body).text_at("id")}"
}

fn reading(story: Str, missed: Str = "") -> Text {
  json.object().put("story", story).put("missed", list(missed)).finish()
}

fn marked_check(sound: Str, words: Str, missed: Str = "") -> Text {
  json.object().put("sound", sound).put("words", list(words)).put("missed", list(missed)).finish()
}

// Yoruba with all of its letters. Each of the `stages` is JSON.
fn with_stages(stages: [Text], share: Int = 10) -> Text {
  """
    \{"name": "Yorùbá", "letters": {json.encode(list(yoruba_letters))}, "tone_marks": ["◌̀", "◌́"],
     "sight_words": ["ni", "àti"], "max_unreadable_percent": {share}, "stages": [{stages.join(",")}]}
    """
}

fn draft(text: Str, stage: Int) -> Text {
  json.object().put("text", text).put("for_stage", stage).finish()
}

fn choice(story: Str) -> Text { json.object().put("story", story).finish() }

test "the chief appoints and dismisses editors, and nobody else does" with scenarios {
  with_server(() => {
    (chief, _) = open_press([])
    (ann, bo) = (sign_up("ann"), sign_up("bo"))
    expect ann.put("/editors/ann", "").status() == 403
    expect chief.put("/editors/nobody", "").status() == 404
    expect chief.put("/editors/ann", "").status() == 204
    expect publish(ann, "baba").status() == 201

    expect ann.put("/editors/bo", "").status() == 403 and publish(bo, "baba").status() == 403
    expect ann.delete("/editors/chief").status() == 403
    expect chief.delete("/editors/chief").status() == 403
    expect chief.delete("/editors/ann").status() == 204
    expect publish(ann, "baba").status() == 403
  })
}

test "anyone who has joined can be appointed and dismissed, whatever their name" with scenarios {
  with_server(() => {
    (chief, _) = open_press([])
    for name in ["ada@example.com", "Ade@School", "a+b@example.com", "Ọlá Sa’adu", "a%40b?#"] {
      login = json.object().put("name", name).put("password", "a long password").finish()
      member = as_user(name).with_login(anonymous().post("/join", login))
      path = "/editors/{name.percent_encode()}"
      expect chief.put(path.replace("%40", "@"), "").status() == 204
      expect publish(member, "baba").status() == 201
      expect chief.delete(path).status() == 204
      expect publish(member, "baba").status() == 403
    }

    expect chief.put("/editors/nobody@example.com", "").status() == 404

    // A path couldn't name these.
    for name in ["a/b@example.com", ".."] {
      expect anonymous().post("/join", "name={name}&password=a+long+password", :form).status()
        == 400
    }
  })
}

fn restart_with_chief(name: Str) {
  start(["ADMIN_NAME={name}", "ADMIN_PASSWORD={name} password"])
}

fn new_chief(name: Str) -> TestClient {
  restart_with_chief(name)
  log_in(name)
}

test "a new chief dismisses the last, whose children and editors stay" with scenarios {
  with_server(() => {
    (chief, _) = open_press([])
    (child, ann) = (enrol(chief), sign_up("ann"))
    expect chief.put("/editors/ann", "").status() == 204

    second = new_chief("second")
    for caller in [chief, second] {
      expect caller.delete("/editors/second").status() == 403
      expect caller.put("/editors/second", "").status() == 403
    }

    expect ann.delete("/editors/chief").status() == 403
    expect second.delete("/editors/chief").status() == 204
    for restarts in [false, true] {
      if restarts { restart_with_chief("chief") }
      expect chief.put("/languages/yo", yoruba).status() == 403
      expect chief.put("/editors/ann", "").status() == 403 and chief.get(child).status() == 200
      expect ann.put("/languages/yo", yoruba).status() == 200
      expect second.put("/editors/ann", "").status() == 204
    }
  })
}

test "when two chiefs dismiss each other at once, the later one stays" with scenarios {
  with_server(() => {
    chiefs = [log_in("chief"), new_chief("second")]
    statuses = simulate(
      only: [],
      () => tasks.map_index(2, i => chiefs[i].delete("/editors/{chiefs[1 - i].name}").status()),
    )
    expect statuses == [403, 204]
    expect standing_of(chiefs[0]) is :adult and standing_of(chiefs[1]) is :chief
  })
}

test "a new chief can dismiss the last even if one before them has left" with scenarios {
  with_server(() => {
    (first, second) = (log_in("chief"), new_chief("second"))
    expect first.delete("/me").status() == 204
    expect new_chief("third").delete("/editors/second").status() == 204
    expect standing_of(second) is :adult
  })
}

type Standing = adult | editor | chief

// Each pair picks the caller, and then the person who is named.
type StaffChange = add_chief | restart_as(u8) | appoint(u8, u8) | dismiss(u8, u8)
type StaffChanges = List<StaffChange> where it.size <= 8

// Everyone, in the order that they came, with the standing that each should have.
data Roster { people: List<TestClient>, standings: List<Standing> }

fn Roster.give(edit self, standing: Standing, caller_pick: u8, named_pick: u8) {
  (caller, named) = (caller_pick % @people.size, named_pick % @people.size)
  is_allowed = @standings[caller] is :chief and (@standings[named] is not :chief or named < caller)
  method = if standing is :editor { "PUT" } else { "DELETE" }
  reply = @people[caller].call(method, "/editors/{@people[named].name}", "")
  expect reply.status() == if is_allowed { 204 } else { 403 }
  if is_allowed { @standings[named] = standing }
}

fn Roster.apply(edit self, change: StaffChange) {
  match change {
    :add_chief => {
      @people.push(new_chief("chief{@people.size}"))
      @standings.push(:chief)
    }
    :restart_as(pick) => restart_with_chief(@people[pick % @people.size].name)
    :appoint(caller, named) => @give(:editor, caller, named)
    :dismiss(caller, named) => @give(:adult, caller, named)
  }
}

// The press has no language and no such member, so 404 shows that the caller was let in.
fn standing_of(person: TestClient) -> Standing {
  match (person.get("/gaps/yo").status(), person.put("/editors/nobody", "").status()) {
    (403, 403) => :adult
    (404, 403) => :editor
    (404, 404) => :chief
    else => panic("there's no such standing")
  }
}

test "only a chief changes anyone's standing, and never their own or a later chief's" (
  changes: StaffChanges,
) with scenarios {
  set_time_limit(120s)

  with_server(() => {
    var roster = Roster { people: [log_in("chief"), sign_up("ann")], standings: [:chief, :adult] }
    for _ in 0..2 { roster.apply(:add_chief) }
    for change in changes {
      roster.apply(change)
      expect roster.people.map(person => standing_of(person)) == roster.standings
    }
  })
}

test "a new password ends the old sessions" with scenarios {
  with_server(() => {
    ann = sign_up("ann")
    wrong = ann.put("/me/password", `{"old_password":"a guess","new_password":"something else"}`)
    expect wrong.status() == 403
    changed =
      ann.put("/me/password", `{"old_password":"ann password","new_password":"something else"}`)
    expect ann.get("/children").status() == 401
    expect as_user("ann").with_login(changed).get("/children").status() == 200
  })
}

test "an old session needs the password to delete the account" with scenarios {
  with_server(() => {
    ann = sign_up("ann")
    wait(day)
    expect ann.delete("/me").status() == 403
    expect ann.call("DELETE", "/me", `{"password":"ann password"}`).status() == 204
  })
}

// The stories are published before any adult comes, since they belong to none of them.
fn with_press(scene: fn()) {
  with_server(() => {
    _ = open_press(["ọmọ àti baba aba", "ọmọ mọ"])
    scene()
  })
}

fn enrol_as(adult: TestClient, name: Str) -> Reply {
  adult.post("/children", json.object().put("name", name).put("language", "yo").finish())
}

test "nobody else can tell what a child is called, not even from the gap that she's in"
    with scenarios {
  set_time_limit(5m)

  two_worlds.run(with_press, worlds => {
    (ann, bo, editor) = (sign_up("ann"), sign_up("bo"), log_in("chief"))
    _ = bo.post("/children/{enrol_as(bo, "Bisi").text_at("id")}/lessons", lesson("a"))

    // In one world she has the same name as Bo's child, and in the other a shorter and earlier one.
    child = worlds.secretly_either(
      owner: ann,
      outsiders: [bo, editor, anonymous()],
      () => enrol_as(ann, "Bisi"),
      () => enrol_as(ann, "Ada"),
    )
    expect editor.get("/gaps/yo").int_at("gap_count") == 2
    for other in [bo, editor, anonymous()] {
      _ = other.post("/children/{child.text_at("id")}/checks", marked_check("a", "aba baba"))
    }

    worlds.also_get(["/gaps/yo?limit=1"])
  })
}

test "another adult can't tell that a child exists" with scenarios {
  set_time_limit(5m)

  two_worlds.run(with_press, worlds => {
    (ann, bo) = (sign_up("ann"), sign_up("bo"))
    story = bo.get("/languages/yo/stories").text_at("stories.0.id")
    child = worlds.secretly(owner: ann, outsiders: [bo, anonymous()], () => enrol_as(ann, "Bisi"))
    path = "/children/{child.text_at("id")}"
    expect bo.post("{path}/lessons", lesson("a")).status() == 404
    expect bo.post("{path}/corrections", lesson("a")).status() == 404
    expect bo.put("{path}/choice", choice(story)).status() == 404
    expect bo.delete("{path}/choice").status() == 404
    expect bo.post("{path}/readings", reading(story)).status() == 404
    expect bo.post("{path}/checks", marked_check("a", "aba baba")).status() == 404
  })
}

// A customer is one adult. The tests below find each route by themselves.
fn set_up_customer(name: Str) -> Customer {
  editor = log_in("chief")
  _ = editor.put("/languages/yo", with_breaks("ag|ba og|bo"))
  _ = editor.put("/languages/yo", with_stages([lesson("a b"), lesson("m ọ", "àti")], share: 20))
  _ = editor.post("/languages/yo/drafts", draft("gbe", 1))
  _ = publish(editor, "gbe")
  story = editor.get("/languages/yo/stories").text_at("stories.0.id")

  password = "{name} password"
  same_password = json.object().put("old_password", password).put("new_password", password).finish()
  _ = sign_up(name).put("/me/password", same_password)
  (adult, spare) = (log_in(name), log_in(name))
  child = enrol(adult)
  _ = adult.post("{child}/lessons", `{"through_stage": 1}`)
  _ = adult.post("{child}/lessons", lesson("a b e m ọ", "àti ni"))
  _ = adult.post("{child}/corrections", lesson("e", "ni"))
  _ = adult.post("{child}/readings", reading(story, "ọmọ baba aba"))
  _ = adult.post("{child}/checks", marked_check("a", "aba baba", "aba baba"))
  _ = adult.delete("{child}/choice")
  _ = adult.put("{child}/choice", choice(story))
  _ = adult.get("/languages/yo/letters?word=baba")
  Customer {
    people: [adult],
    leavers: [(spare, spare.new_request("POST", "/logout", ""))],
    staff: [editor],
    staff_only: ["PUT POST DELETE /languages/*", "/gaps/*", "/editors/*"],
  }
}

test "each route keeps adults apart" with scenarios {
  set_time_limit(5m)

  // The press's languages and stories are for everyone.
  access_test.run(with_press, set_up_customer, [:shared("GET /languages/*")])
}

// This fails if a generated request breaks a rule in state.stet, causes a panic or gets a 500.
test "no sequence of requests breaks a rule" (seed: request_search.Seed) with scenarios {
  request_search.run(with_press, seed, set_up_customer)
}
