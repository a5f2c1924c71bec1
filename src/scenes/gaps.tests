// The report that shows editors where children run out of stories.
import server/scenarios
import ../main { with_server }
import ../samples { list }
import ./helpers {
  Press, Pupil, post_child, press_of_four_stages, pupil_at_stage, sign_up, with_victor,
}

with scenarios

test "editors see where children run out, until a new story fills the gap" {
  with_server(() => {
    var press = Press(["baba", "mama"])
    _ = press.editor.put("/languages/ha", `{"name":"Hausa","letters":["a"]}`)
    for name in ["ann", "bo"] {
      adult = sign_up(name)
      expect press.through(adult).get_gaps().status() == 403
      _ = post_child(adult, "Amina", language: "ha")
      Pupil(press, knows: "b a", adult: adult).read(0)
    }

    gap = `{"children":2,"sounds":["a","b"],"sight_words":[],"next_sound":"m"}`
    expect press.get_gaps().body
      == `{"children":2,"out_of_stories":2,"gap_count":1,"gaps":[`
        + gap
        + `],"stages":`
        + `[{"stage":0,"stories":0,"children":2,"out_of_stories":2}],"stories_without_stage":2}`

    press.publish("aba")
    expect press.get_gaps().body
      == `{"children":2,"out_of_stories":0,"gap_count":0,"gaps":[],"stages":`
        + `[{"stage":0,"stories":0,"children":2,"out_of_stories":0}],"stories_without_stage":3}`
    expect press.editor.get("/gaps/ig").status() == 404
  })
}

test "the gap report counts the stories and children at each stage" {
  with_server(() => {
    (press, ann) = (press_of_four_stages(), sign_up("ann"))
    _ = [Pupil(press, adult: ann), pupil_at_stage(press, 1, ann), pupil_at_stage(press, 3, ann)]
    pupil_at_stage(press, 1, ann).read(2)
    for query in ["", "?limit=1"] {
      report = press.get_gaps(query)
      rows = List.filled_by(report.int_at("stages.size"), at => {
        list("stage stories children out_of_stories")
          .map(name => report.json_at("stages.{at}.{name}"))
          .join(" ")
      })

      expect rows == ["0 0 1 1", "1 1 2 1", "2 1 0 0", "3 0 1 0", "4 1 0 0"]
      expect report.int_at("stories_without_stage") == 1
    }

    report = press.get_gaps()
    expect report.int_at("gaps.size") == 2
    expect report.text_at("gaps.0.next_sound") == "b" and report.text_at("gaps.1.next_sound") == "m"
  })
}

test "the report's limit is 1 to 100" {
  with_server(() => {
    press = Press(["Baba, Victor."], with_victor)
    _ = Pupil(press, knows: "a b")
    for (limit, status) in [(0, 400), (1, 200), (100, 200), (101, 400)] {
      expect press.get_gaps("?limit={limit}").status() == status
    }
  })
}
