// Marking the words that a child missed in a story.
import server/scenarios
import ../main { with_server }
import ../samples { list, yoruba_letters }
import ./helpers { Press, Pupil, Yoruba, with_victor }

with scenarios

test "an adult marks the words that a child missed, with their dots and tones" {
  with_server(() => {
    pupil = Pupil(Press(["Ọmọ gbé ẹ̀bà."]))
    for typed in ["omo", "gbe", "ẹbà", "baba"] {
      expect pupil.post_reading(0, missed: typed).text_at("error") == "not_shown"
    }

    unknown = pupil.adult.post("{pupil.path}/readings", `{"story":"nothing","missed":[]}`)
    expect unknown.text_at("error") == "unknown_story"
    marked = pupil.post_reading(0, missed: "E\u{300}\u{323}bà. gbé gbé")
    expect marked.json_at("is_finished") == "false"
    expect marked.json_at("missed.0") == `{"word":"gbé","sounds":["gb","e","◌́"]}`
    expect pupil.get_record().json_at("stumbles") == `["gbé","ẹ̀bà"]`

    // Now that she's meant to know the sounds of "gbé", missing it casts doubt on them.
    pupil.learn("gb e ◌́")
    expect pupil.post_reading(0, missed: "gbé").json_at("suspected") == `["e","gb","◌́"]`
    expect pupil.get_record().json_at("suspected") == pupil.get_record().json_at("sounds")
  })
}

// This runs many times, each with a different fault: a crash, a power loss, a full disk or a failed
// sync. A reading that was recorded twice would finish the story.
test "whatever fails, an acknowledged reading is kept and a retry doesn't count twice" {
  with_server(() => {
    pupil = Pupil(Press(["ọmọ"]))
    retrying = pupil.through(pupil.adult.with_header("idempotency-key", "monday"))
    first = simulate(() => retrying.post_reading(0, missed: "ọmọ"))
    if first.end is :status(200) { expect pupil.get_record().json_at("stumbles") == `["ọmọ"]` }

    expect retrying.post_reading(0, missed: "ọmọ").json_at("is_finished") == "false"
    expect pupil.get_record().json_at("stumbles") == `["ọmọ"]`
  })
}

test "her sounds and suspects are listed in the present alphabet's order" {
  with_server(() => {
    press = Press(["Gbé"], with_victor)
    pupil = Pupil(press, knows: "◌́ gb e")
    expect pupil.post_reading(0, missed: "gbé").json_at("suspected") == `["e","gb","◌́"]`
    expect pupil.next_story() == 0 and pupil.get_next().json_at("to_revise") == `["e","gb","◌́"]`

    press.supply(Yoruba { ..with_victor, letters: list(yoruba_letters).reversed().join(" ") })
    (record, reordered) = (pupil.get_record(), `["gb","e","◌́"]`)
    expect pupil.get_next().json_at("to_revise") == reordered
    expect record.json_at("sounds") == reordered and record.json_at("suspected") == reordered
  })
}

test "a missed sight word that can't be spelled casts no doubt, and is taught again" {
  with_server(() => {
    pupil = Pupil(Press(["Baba, Victor."], with_victor))
    pupil.learn("a b", sight_words: "victor")
    expect pupil.post_reading(0, missed: "Victor").body
      == `{"is_finished":false,"missed":[{"word":"victor"}],"suspected":[]}`
    expect pupil.get_next().body == `{"step":"teach_sight_word","to_revise":[],"word":"victor"}`
    expect pupil.press.get_gaps().json_at("gaps")
      == `[{"children":1,"sounds":["a","b"],"sight_words":[],"next_sight_word":"victor"}]`
  })
}
