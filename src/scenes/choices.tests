// The story that an adult chooses for a child: making and ending the choice, when it's offered, and
// what it waits for.
import json
import tasks
import server/scenarios
import ../main { with_server }
import ../samples { list }
import ./helpers {
  Press, Pupil, Yoruba, crash_and_restart, four_stages, lesson, pupil_at_stage, sign_up,
  waiting_words,
}

with scenarios

const three_stages: List<Text> = [0, 1, 3].map(at => copy four_stages[at])

// Its stories are at stages 3, 2, 1 and 2, so with no choice they're offered as 2, 1, 3 and 0.
fn press_of_three_stages() -> Press {
  texts = ["Bàbá gbé ọmọ.", "Bàbá àti màmá.", "Àbá bàbá.", "Ọba, ọmọ ọba."]
  Press(texts, Yoruba { stages: three_stages })
}

test "making, replacing and clearing a choice change nothing else in her record" {
  with_server(() => {
    pupil = pupil_at_stage(press_of_three_stages(), 3)
    pupil.read(3, missed: "ọba ọmọ")
    expect pupil.miss_check("ọ", "ọmọ ọba") == "lost" and pupil.chosen() is none
    before = pupil.get_record().body
    for (story, waits_for) in [(0, "ọmọ"), (3, "ọba ọmọ")] {
      pupil.choose(story)
      added = json.object()
        .put("chosen_story", pupil.press.stories[story])
        .put("choice_waits_for", list(waits_for))
      expect pupil.get_record().body == before.replace("}", added.finish().replace("\{", ","))
    }

    for _ in 0..2 {
      cleared = pupil.delete_choice()
      expect cleared.status() == 200
        and cleared.body == before
        and pupil.get_record().body == before
    }
  })
}

test "only her adult chooses, and only among the stories of her language" {
  with_server(() => {
    press = press_of_three_stages()
    pupil = pupil_at_stage(press, 3)
    _ = press.editor.put("/languages/ha", `{"name":"Hausa","letters":["a","b"]}`)
    hausa = press.editor.post("/languages/ha/stories", `{"title":"Baba","text":"Baba."}`)
    press.withdraw(1)
    pupil.choose(0)
    before = pupil.get_record().body
    for id in [hausa.text_at("id"), press.stories[1], "nope", "", "\u{0}", "a".repeat(10_000)] {
      refused = pupil.put_choice(id)
      expect refused.status() == 422 and refused.text_at("error") == "unknown_story"
    }

    for body in [`{}`, `{"story":null}`] {
      expect pupil.adult.put("{pupil.path}/choice", body).status() == 400
    }

    for other in [sign_up("bo"), press.editor] {
      expect pupil.through(other).put_choice(press.stories[3]).status() == 404
      expect pupil.through(other).put_choice("nope").status() == 404
      expect pupil.through(other).delete_choice().status() == 404
    }

    expect pupil.get_record().body == before and pupil.chosen() == 0
  })
}

test "a choice ends when its story is marked, however the reading went" {
  missed = each("", "gbé")
  with_server(() => {
    pupil = pupil_at_stage(press_of_three_stages(), 3)
    pupil.choose(0)
    expect pupil.post_reading(0, missed).json_at("is_finished") == "{missed.is_empty()}"
    expect pupil.chosen() is none and pupil.next_story() == 2
  })
}

test "a choice outlasts another story, another child's reading and marks that are refused" {
  with_server(() => {
    press = press_of_three_stages()
    pupil = pupil_at_stage(press, 3)
    classmate = pupil_at_stage(press, 3, pupil.adult)
    pupil.choose(0)
    classmate.choose(0)
    classmate.read(0)
    pupil.read(2)
    expect pupil.post_reading(0, missed: "gbe").status() == 422
    expect pupil.chosen() == 0 and classmate.chosen() is none
  })
}

test "a new choice and a reading of the old one are both kept if they come at once" {
  with_server(() => {
    pupil = pupil_at_stage(press_of_three_stages(), 3)
    pupil.choose(0)
    _ = simulate(only: [], () => tasks.map_index(2, i => {
      if i == 0 { pupil.put_choice(pupil.press.stories[3]) } else { pupil.post_reading(0, "gbé") }
    }))

    expect pupil.chosen() == 3 and pupil.get_record().json_at("stumbles") == `["gbé"]`
  })
}

test "a choice ends for good when its story is withdrawn" {
  with_server(() => {
    pupil = pupil_at_stage(press_of_three_stages(), 3)
    pupil.choose(0)
    pupil.press.withdraw(0)
    expect pupil.chosen() is none and pupil.next_story() == 2

    expect pupil.press.post_story("Bàbá gbé ọmọ.").status() == 201
    expect pupil.chosen() is none and pupil.next_story() == 2
  })
}

test "a story that's withdrawn as it's chosen isn't left as her choice" {
  with_server(() => {
    pupil = pupil_at_stage(press_of_three_stages(), 3)
    pupil.choose(3)
    id = pupil.press.stories[0]
    statuses = simulate(only: [], () => tasks.map_index(2, i => {
      reply = if i == 0 { pupil.put_choice(id) } else { pupil.press.delete_story(0) }
      reply.status()
    }))

    expect statuses == [200, 204] or statuses == [422, 204]
    expect if statuses[0] == 200 { pupil.chosen() is none } else { pupil.chosen() == 3 }
  })
}

test "whatever fails, an acknowledged choice is kept" {
  with_server(() => {
    pupil = Pupil(Press(["baba", "aba"]), knows: "a b")
    pupil.choose(0)
    put = simulate(() => pupil.put_choice(pupil.press.stories[1]))
    expect pupil.chosen() == 1 or (pupil.chosen() == 0 and put.end is not :status(200))
  })
}

test "the chosen story is offered until she reads it, even across a restart" {
  with_server(() => {
    pupil = pupil_at_stage(press_of_three_stages(), 3)
    expect pupil.is_offered(2, chosen: false)
    pupil.choose(0)
    for _ in 0..2 { expect pupil.is_offered(0, chosen: true) }

    crash_and_restart()
    expect pupil.is_offered(0, chosen: true)
    pupil.read(0)
    expect pupil.chosen() is none and pupil.is_offered(2, chosen: false)
  })
}

test "the latest choice is offered until it's cleared" {
  with_server(() => {
    pupil = pupil_at_stage(press_of_three_stages(), 3)
    pupil.choose(0)
    pupil.choose(3)
    pupil.read(2)
    expect pupil.is_offered(3, chosen: true)
    expect pupil.delete_choice().status() == 200 and pupil.is_offered(1, chosen: false)
    expect pupil.delete_choice().status() == 200
  })
}

test "a finished story can be chosen, stays finished and leaves her in her gap" {
  with_server(() => {
    pupil = pupil_at_stage(press_of_three_stages(), 3)
    for story in 0..4 { pupil.read(story) }
    report = pupil.press.get_gaps()
    expect pupil.is_out_of_stories() and report.int_at("out_of_stories") == 1

    pupil.choose(2)
    expect pupil.is_offered(2, chosen: true)
    expect pupil.press.get_gaps().body == report.body
    expect pupil.post_reading(2, missed: "àbá").json_at("is_finished") == "true"
    expect pupil.is_out_of_stories()
  })
}

test "checks come before the chosen story" {
  with_server(() => {
    pupil = pupil_at_stage(press_of_three_stages(), 3)
    pupil.choose(0)
    pupil.read(3, missed: "ọba ọmọ")
    for sound in list("ọ a b m") {
      words = json.decode<List<Text>>(pupil.get_next().json_at("words"))
      expect pupil.sit_check(sound, words.join(" ")) == "known"
    }

    expect pupil.is_offered(0, chosen: true)
  })
}

test "a lost sound comes before the chosen story, even if the story doesn't have it" {
  with_server(() => {
    pupil = pupil_at_stage(press_of_three_stages(), 3)
    pupil.choose(2)
    pupil.read(3, missed: "ọba ọmọ")
    expect pupil.miss_check("ọ", "ọmọ ọba") == "lost"
    pupil.read(1)  // This clears the other suspects.
    expect pupil.next_lesson() == "ọ"
    pupil.learn("ọ")
    expect pupil.is_offered(2, chosen: true)
  })
}

test "a choice that's over the share waits until she can read it" {
  with_server(() => {
    pupil = pupil_at_stage(press_of_three_stages(), 1)
    pupil.choose(0)
    expect pupil.is_offered(2, chosen: false)
    pupil.read(2)
    expect pupil.next_lesson() == "m" and pupil.chosen() == 0
    _ = pupil.post_lesson(`{"through_stage": 3}`)
    expect pupil.is_offered(0, chosen: true)
  })
}

test "a chosen story follows the present share and her present sounds" {
  with_server(() => {
    press = press_of_three_stages()
    pupil = pupil_at_stage(press, 3)
    for story in 0..4 { pupil.read(story) }
    pupil.choose(0)
    _ = pupil.post_correction(lesson("gb"))
    expect pupil.get_next().body
      == `{"step":"out_of_stories","to_revise":[],"choice_waits_for":["gbé"]}`
    expect pupil.chosen() == 0
    press.supply(Yoruba { stages: three_stages, share: 34 })
    expect pupil.is_offered(0, chosen: true) and pupil.waits_for() is none
  })
}

test "a choice that's over the share lists the words that it waits for" {
  with_server(() => {
    pupil = pupil_at_stage(press_of_three_stages(), 1)
    expect pupil.waits_for() is none
    pupil.choose(3)
    expect pupil.waits_for() == "ọba ọmọ"
    pupil.choose(0)
    expect pupil.waits_for() == "gbé ọmọ" and pupil.is_offered(2, chosen: false)
    expect waiting_words(pupil.post_lesson(`{"through_stage": 2}`)) == "gbé"
    expect pupil.waits_for() == "gbé"
    _ = pupil.post_lesson(`{"through_stage": 3}`)
    expect pupil.waits_for() is none and pupil.is_offered(0, chosen: true)
  })
}

test "a child who has run out is told of the sight word that would open her choice" {
  with_server(() => {
    pupil = pupil_at_stage(press_of_three_stages(), 3)
    for story in 0..4 { pupil.read(story) }
    pupil.read(1, missed: "àti")
    pupil.choose(1)
    expect pupil.get_next().text_at("step") == "out_of_stories" and pupil.waits_for() == "àti"
    pupil.learn("", sight_words: "àti")
    expect pupil.is_offered(1, chosen: true) and pupil.waits_for() is none
  })
}

test "checks and lessons list those words too, until the choice ends" {
  is_withdrawn = each(false, true)
  with_server(() => {
    pupil = pupil_at_stage(press_of_three_stages(), 2)
    pupil.choose(0)
    pupil.read(3, missed: "ọba ọmọ")
    expect pupil.get_next().text_at("step") == "check" and pupil.waits_for() == "gbé"
    _ = pupil.post_check("ọ", "ọmọ ọba", missed: "ọmọ ọba")
    pupil.read(1)  // This clears the other suspects.
    expect pupil.next_lesson() == "ọ" and pupil.waits_for() == "gbé ọmọ"

    if is_withdrawn { pupil.press.withdraw(0) } else { _ = pupil.delete_choice() }
    expect pupil.waits_for() is none
  })
}
