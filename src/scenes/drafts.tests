// Trying a text against a stage before it's published.
import server/scenarios
import ../main { with_server }
import ./helpers { Yoruba, four_stages, press_of_four_stages, sign_up }

with scenarios

test "a draft shows what's too hard for a stage, and isn't saved" {
  with_server(() => {
    press = press_of_four_stages()
    hard = press.post_draft("Bàbá gba igi, gba ẹja.", 3)
    expect hard.status() == 200
    expect hard.body
      == `{"word_count":5,"allowed":0,"unreadable":["gba","gba","ẹja"],"new_sounds":["ẹ","gb","j"]}`
    expect press.post_draft("bàbá ".repeat(9) + "gbé", 1).body
      == `{"word_count":10,"stage":1,"allowed":1,"unreadable":["gbé"],"new_sounds":["e","gb"]}`
    expect press.post_draft("bàbá ".repeat(8) + "gbé", 1).body
      == `{"word_count":9,"stage":4,"allowed":0,"unreadable":["gbé"],"new_sounds":["e","gb"]}`
    expect press.story_stages() == "4 2 1 -"
  })
}

test "a draft's sight word adds its sounds only if it's unreadable and can be split" {
  with_server(() => {
    press = press_of_four_stages()
    press.supply(Yoruba { sight_words: "victor àti", stages: four_stages })
    expect press.post_draft("Victor àti bàbá", 1).body
      == `{"word_count":3,"allowed":0,"unreadable":["victor","àti"],"new_sounds":["i","t"]}`
    expect press.post_draft("Victor àti bàbá", 2).body
      == `{"word_count":3,"allowed":0,"unreadable":["victor"],"new_sounds":[]}`
  })
}

test "a draft is refused as its story would be, and needs a stage and an editor" {
  with_server(() => {
    press = press_of_four_stages()
    for (text, code) in [
      ("Bàbá & màmá", "not_in_alphabet"),
      ("...", "wrong_length"),
      ("a ".repeat(1_001), "wrong_length"),
    ] {
      for stage in [1, 5] {
        refused = press.post_draft(text, stage)
        expect refused.status() == 422 and refused.text_at("error") == code
        expect refused.body == press.post_story(text).body
      }
    }

    too_large = press.post_draft("a".repeat(16_001), 1)
    expect too_large.status() == 400
    expect too_large.body == press.post_story("a".repeat(16_001)).body
    for stage in [-1, 0, 5] {
      refused = press.post_draft("Bàbá", stage)
      expect refused.status() == 422 and refused.text_at("error") == "unknown_stage"
    }

    expect press.editor.post("/languages/yo/drafts", `{"text": "Bàbá"}`).status() == 400
    expect press.post_draft("Bàbá", 1, code: "ha").status() == 404
    expect press.through(sign_up("ann")).post_draft("Bàbá", 1).status() == 403
  })
}
