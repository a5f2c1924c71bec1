// Supplying a language, and replacing its alphabet.
import tasks
import server/scenarios { anonymous }
import ../main { with_server }
import ../samples { yoruba_letters }
import ./helpers { Press, Pupil, Yoruba, crash_and_restart, letters_without, log_in, sign_up }

with scenarios

test "an editor supplies a language, which survives a crash" {
  with_server(() => {
    (editor, yoruba) = (log_in("chief"), Yoruba { sight_words: "Àti ni" }.body())
    expect anonymous().put("/languages/yo", yoruba).status() == 401
    expect sign_up("ann").put("/languages/yo", yoruba).status() == 403
    added = editor.put("/languages/yo", yoruba)
    expect added.status() == 201 and added.int_at("max_unreadable_percent") == 10

    crash_and_restart()
    expect editor.get("/languages").json_at("languages") == `[{"code":"yo","name":"Yorùbá"}]`
    shown = editor.get("/languages/yo")
    expect shown.body == added.body and shown.json_at("sight_words") == `["àti","ni"]`
    expect editor.put("/languages/yo", shown.body).status() == 200
    expect editor.get("/languages/ha").status() == 404
  })
}

test "a bad alphabet or sight word is refused, and quoted" {
  with_server(() => {
    editor = log_in("chief")
    twice = editor.put("/languages/yo", `{"name":"Y","letters":["gb","GB"]}`)
    expect twice.status() == 422 and twice.text_at("message") == "“GB” is listed twice."
    phrase = editor.put("/languages/yo", `{"name":"Y","letters":["a"],"sight_words":["a a"]}`)
    expect phrase.status() == 422 and phrase.text_at("error") == "not_one_word"
    expect editor.get("/languages/yo").status() == 404
  })
}

test "anyone who's signed in can see how a word splits" {
  with_server(() => {
    _ = Press()
    ann = sign_up("ann")
    split = ann.get("/languages/yo/letters?word={"Ẹ̀gbà".percent_encode()}")
    expect split.json_at("letters") == `["ẹ̀","gb","à"]`
    expect split.json_at("sounds") == `["ẹ","◌̀","gb","a"]`

    refused = ann.get("/languages/yo/letters?word={"bạba".percent_encode()}")
    expect refused.status() == 422
    expect refused.text_at("message") == "“bạba” has “ạ” (U+1EA1), which isn't in the alphabet."
  })
}

test "an alphabet can't lose a letter or a tone mark that a story needs" {
  with_server(() => {
    press = Press(["ọmọ", "bàbá"])
    refused = press.put_language(Yoruba { tone_marks: "◌́" })
    expect refused.status() == 409 and refused.text_at("story") == press.stories[1]
    expect press.get_language().int_at("tone_marks.size") == 2
    expect press.put_language(Yoruba { letters: letters_without("ẹ") }).status() == 200
  })
}

test "a story and an alphabet that's without its letter aren't both accepted" {
  with_server(() => {
    (press, smaller) = (Press(), Yoruba { letters: letters_without("ẹ") })
    statuses = simulate(only: [], () => tasks.map_index(2, i => {
      reply = if i == 0 { press.post_story("ẹ") } else { press.put_language(smaller) }
      reply.status()
    }))

    expect statuses == [201, 409] or statuses == [422, 200]
  })
}

const with_pair = Yoruba { letters: "ba {yoruba_letters}" }

test "a story that's published while the alphabet changes is split by the new one" {
  with_server(() => {
    press = Press()
    pupil = Pupil(press, knows: "a b")
    statuses = simulate(only: [], () => tasks.map_index(2, i => {
      reply = if i == 0 { press.post_story("baba") } else { press.put_language(with_pair) }
      reply.status()
    }))

    expect statuses == [201, 200] and pupil.next_lesson() == "ba"
  })
}

test "whatever fails, an alphabet and its stories change together" {
  with_server(() => {
    press = Press(["baba", "aba"])
    pupil = Pupil(press, knows: "a b")
    put = simulate(() => press.put_language(with_pair))

    has_pair = press.get_language().text_at("letters.0") == "ba"
    if put.end is :status(200) { expect has_pair }
    expect pupil.get_next().text_at("step") == if has_pair { "teach_sound" } else { "story" }
  })
}
