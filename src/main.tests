// The tests that try every route: who may send each request, what it gives away, and whether it can
// break a rule. The scenes about each subject are in scenes/.
import json
import server/access_test { Customer }
import server/request_search
import server/scenarios { anonymous }
import server/two_worlds
import ./scenes/helpers {
  Press, Pupil, Yoruba, few_letters, lesson, log_in, post_child, pupil_in, sign_up,
}

with scenarios

// Every scene starts with this. It's here since only this file can name `main`.
pub fn with_server(scene: fn()) {
  scenarios.run(main, settings: ["ADMIN_NAME=chief", "ADMIN_PASSWORD=chief password"], scene)
}

// The stories are published before any adult comes, since they belong to none of them.
fn with_press(scene: fn()) {
  with_server(() => {
    _ = Press(["ọmọ àti baba aba", "ọmọ mọ"], Yoruba { letters: few_letters })
    scene()
  })
}

// The press that `with_press` has set up, with its first story.
fn find_press() -> Press {
  editor = log_in("chief")
  Press { editor, stories: [editor.get("/languages/yo/stories").text_at("stories.0.id")] }
}

test "nobody else can tell what a child is called, not even from the gap that she's in" {
  set_time_limit(5m)

  two_worlds.run(with_press, worlds => {
    (ann, bo, press) = (sign_up("ann"), sign_up("bo"), find_press())
    pupil_in(post_child(bo, "Bisi"), press, bo).learn("a")

    // In one world she has the same name as Bo's child, and in the other a shorter and earlier one.
    outsiders = [bo, press.editor, anonymous()]
    child = worlds.secretly_either(
      owner: ann,
      outsiders: outsiders,
      () => post_child(ann, "Bisi"),
      () => post_child(ann, "Ada"),
    )
    expect press.get_gaps().int_at("gap_count") == 2
    for other in outsiders {
      _ = pupil_in(child, press, other).post_check("a", "aba baba")
    }

    worlds.also_get(["/gaps/yo?limit=1"])
  })
}

test "another adult can't tell that a child exists" {
  set_time_limit(5m)

  two_worlds.run(with_press, worlds => {
    (ann, bo, press) = (sign_up("ann"), sign_up("bo"), find_press())
    child = worlds.secretly(owner: ann, outsiders: [bo, anonymous()], () => post_child(ann, "Bisi"))
    hidden = pupil_in(child, press, bo)
    expect hidden.post_lesson(lesson("a")).status() == 404
    expect hidden.post_correction(lesson("a")).status() == 404
    expect hidden.put_choice(press.stories[0]).status() == 404
    expect hidden.delete_choice().status() == 404
    expect hidden.post_reading(0).status() == 404
    expect hidden.post_check("a", "aba baba").status() == 404
  })
}

// A customer is one adult. The tests below find each route by themselves.
fn set_up_customer(name: Str) -> Customer {
  press = find_press()
  _ = press.put_language(Yoruba { letters: few_letters, breaks: "ag|ba og|bo" })
  _ = press.put_language(Yoruba { stages: [lesson("a b"), lesson("m ọ", "àti")], share: 20 })
  _ = press.post_draft("gbe", 1)
  _ = press.post_story("gbe")

  password = "{name} password"
  same_password = json.object().put("old_password", password).put("new_password", password).finish()
  _ = sign_up(name).put("/me/password", same_password)
  (adult, spare) = (log_in(name), log_in(name))
  pupil = Pupil(press, adult: adult)
  _ = pupil.post_lesson(`{"through_stage": 1}`)
  _ = pupil.post_lesson(lesson("a b e m ọ", "àti ni"))
  _ = pupil.post_correction(lesson("e", "ni"))
  _ = pupil.post_reading(0, missed: "ọmọ baba aba")
  _ = pupil.post_check("a", "aba baba", missed: "aba baba")
  _ = pupil.delete_choice()
  _ = pupil.put_choice(press.stories[0])
  _ = adult.get("/languages/yo/letters?word=baba")
  Customer {
    people: [adult],
    leavers: [(spare, spare.new_request("POST", "/logout", ""))],
    staff: [press.editor],
    staff_only: ["PUT POST DELETE /languages/*", "/gaps/*", "/editors/*"],
  }
}

test "each route keeps adults apart" {
  set_time_limit(5m)

  // The press's languages and stories are for everyone.
  access_test.run(with_press, set_up_customer, [:shared("GET /languages/*")])
}

// This fails if a generated request breaks a rule in state.stet, causes a panic or gets a 500.
test "no sequence of requests breaks a rule" (seed: request_search.Seed) {
  request_search.run(with_press, seed, set_up_customer)
}
