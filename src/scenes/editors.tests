// Appointing and dismissing editors, and replacing a chief.
import tasks
import server/scenarios { TestClient, anonymous, start }
import ../main { with_server }
import ./helpers { Press, Pupil, Yoruba, log_in, sign_up, with_victor }

with scenarios

test "the chief appoints and dismisses editors, and nobody else does" {
  with_server(() => {
    press = Press()
    chief = press.editor
    (ann, bo) = (sign_up("ann"), sign_up("bo"))
    expect ann.put("/editors/ann", "").status() == 403
    expect chief.put("/editors/nobody", "").status() == 404
    expect chief.put("/editors/ann", "").status() == 204
    expect press.through(ann).post_story("baba").status() == 201

    expect ann.put("/editors/bo", "").status() == 403
    expect press.through(bo).post_story("baba").status() == 403
    expect ann.delete("/editors/chief").status() == 403
    expect chief.delete("/editors/chief").status() == 403
    expect chief.delete("/editors/ann").status() == 204
    expect press.through(ann).post_story("baba").status() == 403
  })
}

test "anyone who has joined can be appointed and dismissed, whatever their name" {
  with_server(() => {
    press = Press()
    chief = press.editor
    for name in ["ada@example.com", "Ade@School", "a+b@example.com", "Ọlá Sa’adu", "a%40b?#"] {
      member = sign_up(name)
      path = "/editors/{name.percent_encode()}"
      expect chief.put(path.replace("%40", "@"), "").status() == 204
      expect press.through(member).post_story("baba").status() == 201
      expect chief.delete(path).status() == 204
      expect press.through(member).post_story("baba").status() == 403
    }

    expect chief.put("/editors/nobody@example.com", "").status() == 404

    // A path couldn't name these.
    for name in ["a/b@example.com", ".."] {
      expect anonymous().post("/join", "name={name}&password=a+long+password", :form).status()
        == 400
    }
  })
}

test "names that only look alike are different accounts" {
  with_server(() => {
    press = Press([], with_victor)
    (straight, curly) = (sign_up("Sa'adatu"), sign_up("Sa’adatu"))
    expect press.editor.put("/editors/{curly.name.percent_encode()}", "").status() == 204
    expect press.editor.delete("/editors/{straight.name.percent_encode()}").status() == 204
    expect press.through(curly).post_story("baba").status() == 201
    expect press.through(straight).post_story("baba").status() == 403
  })
}

fn restart_with_chief(name: Str) {
  start(["ADMIN_NAME={name}", "ADMIN_PASSWORD={name} password"])
}

fn new_chief(name: Str) -> TestClient {
  restart_with_chief(name)
  log_in(name)
}

test "a new chief dismisses the last, whose children and editors stay" {
  with_server(() => {
    press = Press()
    chief = press.editor
    (pupil, ann) = (Pupil(press, adult: chief), sign_up("ann"))
    expect chief.put("/editors/ann", "").status() == 204

    second = new_chief("second")
    for caller in [chief, second] {
      expect caller.delete("/editors/second").status() == 403
      expect caller.put("/editors/second", "").status() == 403
    }

    expect ann.delete("/editors/chief").status() == 403
    expect second.delete("/editors/chief").status() == 204
    for restarts in [false, true] {
      if restarts { restart_with_chief("chief") }
      expect press.put_language(Yoruba {}).status() == 403
      expect chief.put("/editors/ann", "").status() == 403 and pupil.get_record().status() == 200
      expect press.through(ann).put_language(Yoruba {}).status() == 200
      expect second.put("/editors/ann", "").status() == 204
    }
  })
}

test "when two chiefs dismiss each other at once, the later one stays" {
  with_server(() => {
    chiefs = [log_in("chief"), new_chief("second")]
    statuses = simulate(
      only: [],
      () => tasks.map_index(2, i => chiefs[i].delete("/editors/{chiefs[1 - i].name}").status()),
    )
    expect statuses == [403, 204]
    expect standing_of(chiefs[0]) is :adult and standing_of(chiefs[1]) is :chief
  })
}

test "a new chief can dismiss the last even if one before them has left" {
  with_server(() => {
    (first, second) = (log_in("chief"), new_chief("second"))
    expect first.delete("/me").status() == 204
    expect new_chief("third").delete("/editors/second").status() == 204
    expect standing_of(second) is :adult
  })
}

type Standing = adult | editor | chief

// Each pair picks the caller, and then the person who is named.
type StaffChange = add_chief | restart_as(u8) | appoint(u8, u8) | dismiss(u8, u8)
type StaffChanges = List<StaffChange> where it.size <= 8

// Everyone, in the order that they came, with the standing that each should have.
data Roster { people: List<TestClient>, standings: List<Standing> }

fn Roster.give(edit self, standing: Standing, caller_pick: u8, named_pick: u8) {
  (caller, named) = (caller_pick % @people.size, named_pick % @people.size)
  is_allowed = @standings[caller] is :chief and (@standings[named] is not :chief or named < caller)
  method = if standing is :editor { "PUT" } else { "DELETE" }
  reply = @people[caller].call(method, "/editors/{@people[named].name}", "")
  expect reply.status() == if is_allowed { 204 } else { 403 }
  if is_allowed { @standings[named] = standing }
}

fn Roster.apply(edit self, change: StaffChange) {
  match change {
    :add_chief => {
      @people.push(new_chief("chief{@people.size}"))
      @standings.push(:chief)
    }
    :restart_as(pick) => restart_with_chief(@people[pick % @people.size].name)
    :appoint(caller, named) => @give(:editor, caller, named)
    :dismiss(caller, named) => @give(:adult, caller, named)
  }
}

// The press has no language and no such member, so 404 shows that the caller was let in.
fn standing_of(person: TestClient) -> Standing {
  match (person.get("/gaps/yo").status(), person.put("/editors/nobody", "").status()) {
    (403, 403) => :adult
    (404, 403) => :editor
    (404, 404) => :chief
    else => panic("there's no such standing")
  }
}

test "only a chief changes anyone's standing, and never their own or a later chief's" (
  changes: StaffChanges,
) {
  set_time_limit(120s)

  with_server(() => {
    var roster = Roster { people: [log_in("chief"), sign_up("ann")], standings: [:chief, :adult] }
    for _ in 0..2 { roster.apply(:add_chief) }
    for change in changes {
      roster.apply(change)
      expect roster.people.map(person => standing_of(person)) == roster.standings
    }
  })
}
