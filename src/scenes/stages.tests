// A language's teaching order, and the stages that it gives to stories and children.
import json
import tasks
import server/scenarios
import ../main { with_server }
import ../samples { list }
import ./helpers {
  Pupil, Yoruba, crash_and_restart, four_stages, lesson, letters_without, log_in,
  press_of_four_stages, pupil_at_stage, sign_up,
}

with scenarios

test "a language's stages keep the editors' order, and can be sent back" {
  with_server(() => {
    press = press_of_four_stages()
    typed = [lesson("GB \u{301} o\u{323}"), `{"sight_words": ["Àti.", "ni"]}`]
    supplied = press.put_language(Yoruba { stages: typed })
    expect supplied.json_at("stages") == "[{lesson("gb ◌́ ọ")},{lesson("", "àti ni")}]"
    expect press.through(sign_up("ann")).get_language().body == supplied.body
    expect press.editor.put("/languages/yo", supplied.body).body == supplied.body
  })
}

test "a bad stage is refused, and leaves the language as it was" {
  with_server(() => {
    press = press_of_four_stages()
    before = press.get_language().body
    for (fifth, code) in [
      (`{"sounds": ["GB"]}`, "bad_stages"),
      (`{"sight_words": ["Àti"]}`, "bad_stages"),
      (`{}`, "bad_stages"),
      (`{"sounds": ["d", "D"]}`, "bad_stages"),
      (`{"sight_words": ["ni", "Ni."]}`, "bad_stages"),
      (`{"sounds": ["c"]}`, "unknown_sound"),
      (`{"sight_words": ["bàbá"]}`, "unknown_sight_word"),
      (`{"sight_words": ["ni ni"]}`, "not_one_word"),
    ] {
      refused = press.put_language(Yoruba { stages: four_stages + [fifth] })
      expect refused.status() == 422 and refused.text_at("error") == code
    }

    without_gb = press.put_language(Yoruba { letters: letters_without("gb"), stages: four_stages })
    expect without_gb.status() == 422 and without_gb.text_at("error") == "unknown_sound"
    expect press.get_language().body == before
  })
}

test "a language has up to 100 stages, in which a letter may also be a sight word" {
  (count, status) = each((100, 201), (101, 400))
  words = List.filled_by(count - 1, at => "a".repeat(at + 1))
  stages = [lesson("a")] + words.map(word => lesson("", word))
  language = Yoruba { sight_words: words.join(" "), stages }
  with_server(() => {
    expect log_in("chief").put("/languages/yo", language.body()).status() == status
  })
}

test "a story has its stage when it's published, listed or fetched" {
  with_server(() => {
    press = press_of_four_stages()
    expect press.through(sign_up("ann")).story_stages() == "4 2 1 -"
    expect press.post_story("Igi ọba.").int_at("stage") == 3
    expect not press.post_story("Ẹja.").body.contains("stage")
  })
}

test "stages follow the present language, even across a restart" {
  restarts = each(false, true)
  with_server(() => {
    press = press_of_four_stages()
    pupil = pupil_at_stage(press, 1)
    sounds = pupil.get_record().json_at("sounds")
    press.supply(Yoruba { stages: four_stages, share: 34 })
    expect press.story_stages() == "2 2 1 -"

    press.supply(Yoruba { stages: [1, 0, 2, 3].map(at => copy four_stages[at]) })
    if restarts { crash_and_restart() }
    expect press.story_stages() == "4 2 2 -"
    record = pupil.get_record()
    expect record.json_at("sounds") == sounds and record.int_at("stage") == 0
    expect pupil.next_story() == 2

    without = Yoruba {}
    expect not without.body().contains("stages")
    expect press.put_language(without).json_at("stages") == "[]"
    expect press.story_stages() == "- - - -"
  })
}

test "a story that's published while the order changes gets its stage from the new one" {
  with_server(() => {
    (press, reordered) = (press_of_four_stages(), Yoruba { stages: [lesson("g i")] })
    _ = simulate(only: [], () => tasks.map_index(2, i => {
      if i == 0 { press.post_story("igi") } else { press.put_language(reordered) }
    }))

    expect press.story_stages() == "- - - - 1"
  })
}

test "a child's stage counts from the first, and she can't be placed at one that isn't there" {
  with_server(() => {
    pupil = Pupil(press_of_four_stages())
    before = pupil.post_lesson(lesson("m ọ", "àti"))
    expect before.int_at("stage") == 0
    for body in [
      `{"through_stage": 5, "sounds": ["b"]}`,
      `{"through_stage": 0}`,
      `{"through_stage": -1}`,
      `{"through_stage": 18446744073709551617}`,
    ] {
      refused = pupil.post_lesson(body)
      expect refused.status() == 422 and refused.text_at("error") == "unknown_stage"
    }

    expect pupil.post_lesson(`{"through_stage": 1.5}`).status() == 400
    expect pupil.post_lesson(`{"through_stage": "1"}`).status() == 400
    expect pupil.post_lesson(`{"through_stage": 1, "sounds": ["c"]}`).status() == 422
    expect pupil.post_correction(`{"through_stage": 2}`).status() == 400
    expect pupil.get_record().body == before.body
    expect pupil.post_lesson(`{"through_stage": 1}`).int_at("stage") == 2
  })
}

test "placing a child leaves out a sound that she has lost, unless it's named" {
  with_server(() => {
    var press = press_of_four_stages()
    press.publish("Ọba, ọmọ ọba.")
    pupil = pupil_at_stage(press, 2)
    pupil.read(4, missed: "ọba ọmọ")
    expect pupil.miss_check("ọ", "ọmọ ọba") == "lost" and pupil.get_record().int_at("stage") == 1

    placed = pupil.post_lesson(`{"through_stage": 3}`)
    expect placed.json_at("sounds") == json.encode(list("a b g i m ◌̀ ◌́"))
    expect placed.json_at("to_teach_again") == `["ọ"]` and placed.int_at("stage") == 1

    named = pupil.post_lesson(`{"through_stage": 3, "sounds": ["ọ"]}`)
    expect named.json_at("to_teach_again") == "[]" and named.int_at("stage") == 3
  })
}
