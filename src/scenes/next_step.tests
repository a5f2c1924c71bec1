// The story or the lesson that a child is given next.
import server/scenarios
import ../main { with_server }
import ../samples { list, yoruba_letters }
import ./helpers {
  Press, Pupil, Yoruba, few_letters, press_of_four_stages, pupil_at_stage, with_victor,
}

with scenarios

test "a beginner is taught what the first story needs, and is then offered it" {
  with_server(() => {
    pupil = Pupil(Press(["Ọmọ àti ọmọ"], Yoruba { letters: few_letters }))
    expect pupil.get_next().body
      == `{"step":"teach_sound","to_revise":[],"sound":"m","examples":[]}`
    pupil.learn("m")
    expect pupil.get_next().body
      == `{"step":"teach_sound","to_revise":[],"sound":"ọ","examples":["ọmọ"]}`
    pupil.learn("ọ")
    expect pupil.get_next().body == `{"step":"teach_sight_word","to_revise":[],"word":"àti"}`
    pupil.learn("", sight_words: "àti")
    expect pupil.next_story() == 0
  })
}

test "the offered story follows the language's share and its alphabet" {
  with_server(() => {
    press = Press(["Mama, mama, mama, ọmọ.", "Baba, aba."])
    pupil = Pupil(press, knows: "a b m")
    expect pupil.next_story() == 1

    // With "ba" as a letter, she no longer knows the second story's letters.
    press.supply(Yoruba { letters: "ba {yoruba_letters}", share: 25 })
    offer = pupil.get_next()
    expect offer.text_at("step") == "story" and offer.text_at("text") == "Mama, mama, mama, ọmọ."
    expect offer.int_at("word_count") == 4 and offer.json_at("unreadable") == `["ọmọ"]`

    press.withdraw(1)
    expect pupil.post_reading(0, missed: "ọmọ").json_at("is_finished") == "true"
    expect pupil.is_out_of_stories()
  })
}

test "a child who does each step is taught in the editors' order, and reads as soon as she can" {
  with_server(() => {
    pupil = Pupil(press_of_four_stages())
    for (sounds, sight_words, story) in [
      ("b a ◌̀ ◌́", "", 2),
      ("m ọ", "àti", 1),
      ("g i gb e", "", 0),
      ("d j u", "", 3),
    ] {
      for sound in list(sounds) {
        expect pupil.next_lesson() == sound
        pupil.learn(sound)
      }

      for word in list(sight_words) {
        expect pupil.get_next().text_at("word") == word
        pupil.learn("", sight_words: word)
      }

      expect pupil.next_story() == story
      pupil.read(story)
    }

    expect pupil.is_out_of_stories()
  })
}

test "the story of the lowest stage is offered first, unless another has her stumbles" {
  with_server(() => {
    var press = press_of_four_stages()
    pupil = pupil_at_stage(press, 4)
    for story in [2, 1, 0] {
      expect pupil.next_story() == story
      pupil.read(story)
    }

    press.publish("Gbé e, gba bébà.")
    classmate = pupil_at_stage(press, 4, pupil.adult)
    classmate.read(4, missed: "gbé")
    expect classmate.next_story() == 0
  })
}

test "an offer lists an unreadable word each time that it's printed, and a stumble once" {
  with_server(() => {
    press = Press(["Ọba, baba, ọba, aba.", "baba ọba"], Yoruba { ..with_victor, share: 50 })
    pupil = Pupil(press, knows: "a b")
    pupil.read(1, missed: "ọba")
    offer = pupil.get_next()
    expect offer.text_at("story") == press.stories[0] and offer.text_at("title") == "A story"
    expect offer.int_at("word_count") == 4 and offer.json_at("unreadable") == `["ọba","ọba"]`
    expect offer.json_at("stumbles") == `["ọba"]` and offer.json_at("to_revise") == "[]"
  })
}
