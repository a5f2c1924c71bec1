// Checking a suspected sound, and what its verdict does.
import json
import tasks
import server/scenarios
import ../main { with_server }
import ../samples { list }
import ./helpers { Press, Pupil, crash_and_restart, lesson }

with scenarios

// She has just missed the only word with "ọ" in a story.
fn suspected_of_underdot() -> Pupil {
  pupil = Pupil(Press(["Baba mama ọba mo", "Ọmọ bọ mọ", "Mama mo"]), knows: "a b m o ọ")
  pupil.read(0, missed: "ọba")
  pupil
}

test "a suspected sound is checked before the next story" {
  with_server(() => {
    expect suspected_of_underdot().get_next().body
      == `{"step":"check","sound":"ọ","words":["bọ","mọ","ọba","ọmọ"]}`
  })
}

test "she keeps a sound that she reads in any word of its check" {
  (missed, verdict) = each(("", "known"), ("mọ", "revise"), ("bọ mọ ọba", "revise"))
  with_server(() => {
    pupil = suspected_of_underdot()
    expect pupil.post_check("Ọ", "ọmọ Ọba mọ bọ", missed).text_at("verdict") == verdict
    expect pupil.get_record().json_at("sounds") == `["a","b","m","o","ọ"]`
    expect pupil.get_next().text_at("step") == "story"
  })
}

test "a sound that she misses in every word of its check is taught again" {
  with_server(() => {
    pupil = suspected_of_underdot()
    expect pupil.miss_check("ọ", "bọ mọ ọba ọmọ") == "lost"
    expect pupil.get_record().json_at("sounds") == `["a","b","m","o"]`
    expect pupil.get_record().json_at("to_teach_again") == `["ọ"]`
    expect pupil.next_lesson() == "ọ"

    // The adult can teach it now, or put it off and go on without it.
    (route, next_story) = each(("lessons", "Ọmọ bọ mọ"), ("corrections", "Mama mo"))
    _ = pupil.adult.post("{pupil.path}/{route}", lesson("ọ"))
    expect pupil.get_next().text_at("text") == next_story
  })
}

test "a check counts only for the list that she's due to read" {
  with_server(() => {
    var pupil = suspected_of_underdot()
    before = pupil.get_record().body
    expect pupil.post_check("ọ", "ọba", missed: "ọba").status() == 409
    expect pupil.post_check("b", "bọ ọba baba").status() == 409
    expect pupil.post_check("ọ", "bọ mọ ọba ọmọ", missed: "mo").status() == 422

    pupil.press.publish("ọ")
    expect pupil.post_check("ọ", "bọ mọ ọba ọmọ").status() == 409
    expect pupil.get_record().body == before
  })
}

test "when a check is marked twice at once, only one counts" {
  with_server(() => {
    pupil = suspected_of_underdot()
    words = "bọ mọ ọba ọmọ"
    statuses = simulate(only: [], () => tasks.map_index(2, i => {
      pupil.post_check("ọ", words, missed: if i == 0 { "" } else { words }).status()
    }))

    expect statuses.sorted() == [200, 409]
    expect pupil.get_record().int_at("sounds.size") == if statuses[0] == 200 { 5 } else { 4 }
  })
}

test "a word that she wasn't taught to read is in no check, and isn't held against her" {
  with_server(() => {
    var pupil = Pupil(Press(["ama ".repeat(9) + "ọba", "ama baba"]), knows: "a m b")
    pupil.read(0)
    expect pupil.post_reading(1, missed: "baba").json_at("suspected") == `["b"]`
    expect pupil.get_next().text_at("step") == "story"
    expect pupil.post_check("b", "ọba baba", missed: "ọba baba").status() == 409

    // Now there are two fair words. She misses both, but has yet to miss "ọba".
    pupil.press.publish("aba")
    expect pupil.miss_check("b", "aba baba") == "revise"
    expect pupil.get_record().json_at("sounds") == `["a","b","m"]`
  })
}

test "she keeps a letter that she can still read in a withdrawn story" {
  with_server(() => {
    pupil = Pupil(Press(["baba", "bo", "bo obo"]), knows: "a b o")
    pupil.read(0)
    pupil.read(1)
    pupil.press.withdraw(0)
    pupil.read(2, missed: "bo obo")
    expect pupil.sit_check("b", "bo baba obo", missed: "bo obo") == "revise"
    expect pupil.miss_check("o", "bo obo") == "lost"
    expect pupil.next_lesson() == "o"
  })
}

test "trouble with two other letters doesn't cost her one that she still reads" {
  with_server(() => {
    pupil = Pupil(Press(["bimimi bo", "be obo ebe bob bemi"]), knows: "b e i m o")
    pupil.read(0)
    pupil.read(1, missed: "be obo ebe bob bemi")
    expect pupil.sit_check("b", "bo bimimi be obo ebe", missed: "bo be obo ebe") == "revise"
  })
}

test "only the three latest words in which she read a sound are on record" {
  with_server(() => {
    pupil = Pupil(Press(["ba be bi bo", "bu ub"]), knows: "a b e i o u")
    pupil.read(0)
    pupil.press.withdraw(0)
    pupil.read(1, missed: "bu ub")
    expect pupil.miss_check("b", "bo bi be bu ub") == "lost"
  })
}

test "a word that she was told saves a sound only once, even across a restart" {
  restarts = each(false, true)
  with_server(() => {
    pupil = Pupil(Press(["ba ọmọ", "ba bọ aba ọba"]), knows: "a b")
    pupil.read(0)
    pupil.learn("ọ")
    pupil.read(1, missed: "bọ ọba")
    expect pupil.miss_check("ọ", "bọ ọba") == "revise"
    if restarts { crash_and_restart() }

    pupil.read(1, missed: "bọ ọba")
    expect pupil.miss_check("ọ", "bọ ọba") == "lost"
    expect pupil.next_lesson() == "ọ"
  })
}

// She sounded out "ni" and then learned it by sight. She has just missed a whole check of "n".
fn saved_by_sight_word() -> Pupil {
  pupil = Pupil(Press(["ni", "ba aba na ana"]), knows: "a b i n")
  pupil.read(0)
  pupil.learn("", sight_words: "ni")
  pupil.read(1, missed: "na ana")
  expect pupil.miss_check("n", "na ana") == "revise"
  pupil
}

test "a word that she now knows by sight isn't asked, and saves a sound only once" {
  with_server(() => {
    pupil = saved_by_sight_word()
    pupil.read(1, missed: "na ana")
    expect pupil.miss_check("n", "na ana") == "lost"
  })
}

test "a sound can be saved again once she has sounded out a word with it" {
  with_server(() => {
    var pupil = saved_by_sight_word()
    pupil.press.publish("nab")
    pupil.read(2)
    for verdict in ["revise", "lost"] {
      pupil.read(1, missed: "na ana")
      expect pupil.miss_check("n", "nab na ana") == verdict
    }
  })
}

test "tone marks that trouble her are checked before the letters under them" {
  with_server(() => {
    press = Press(["dé dà bá mọ́ fò lù ba me lo fu mọ"])
    pupil = Pupil(press, knows: "a b d e f l m o ọ u ◌̀ ◌́")
    pupil.read(0, missed: "dé dà bá mọ́ fò lù")
    expect pupil.miss_check("◌̀", "fò lù dà") == "lost"
    expect pupil.miss_check("◌́", "mọ́ dé bá") == "lost"
    expect pupil.next_lesson() == "◌̀"
    expect pupil.get_record().json_at("sounds") == json.encode(list("a b d e f l m o ọ u"))
  })
}

test "a suspected sound that can't have a check is named for her adult to revise" {
  with_server(() => {
    var pupil = Pupil(Press(["ba gbe", "gbe gbe gbe"]), knows: "a b e gb")
    for (story, to_revise) in [(0, ""), (1, "e gb"), (0, "e gb"), (1, "e gb")] {
      expect pupil.next_story() == story
      expect pupil.get_next().json_at("to_revise") == json.encode(list(to_revise))
      pupil.read(story, missed: "gbe")
    }

    expect pupil.get_next().body == `{"step":"out_of_stories","to_revise":["e","gb"]}`
    expect pupil.get_record().json_at("sounds") == `["a","b","e","gb"]`
    expect pupil.get_record().json_at("suspected") == `["e","gb"]`

    pupil.press.publish("gba")
    expect pupil.sit_check("gb", "gba gbe") == "known"
    offer = pupil.get_next()
    expect offer.text_at("text") == "gba" and offer.json_at("to_revise") == `["e"]`
  })
}
