// Breaks, which keep two letters from being read as a pair, in plain and joined words.
import json
import server/scenarios { TestClient }
import ../main { with_server }
import ../samples { yoruba_letters }
import ./helpers { Press, Pupil, Yoruba, letters_without, log_in, with_victor }

with scenarios

// Without the break, "ọ̀nà" would start with the letter "ọn".
const with_nasal_vowel = Yoruba { ..with_victor, letters: "{yoruba_letters} ọn", breaks: "ọ̀|nà" }

fn sounds_of(client: TestClient, word: Str, code: Str = "yo") -> Text {
  split = client.get("/languages/{code}/letters?word={word.percent_encode()}")
  json.decode<List<Text>>(split.json_at("sounds")).join(" ")
}

test "an editor can say that two letters of a word aren't a pair" {
  with_server(() => {
    press = Press(["Agba"])
    pupil = Pupil(press, knows: "a b g")
    expect pupil.next_lesson() == "gb"

    expect press.put_language(Yoruba { breaks: "agba" }).text_at("error") == "bad_break"
    expect press.put_language(Yoruba { breaks: "Ag|ba" }).json_at("breaks") == `["ag|ba"]`
    split = pupil.adult.get("/languages/yo/letters?word=agba")
    expect split.json_at("letters") == `["a","g","b","a"]`
    expect pupil.next_story() == 0
  })
}

test "a break applies to each part of a joined word, unless the whole word has its own" {
  with_server(() => {
    press = Press([], with_nasal_vowel)
    expect sounds_of(press.editor, "Ojú-ọ̀nà") == "o j u ◌́ ọ ◌̀ n a"
    expect sounds_of(press.editor, "l'ọ̀nà") == "l ọ ◌̀ n a"
    expect sounds_of(press.editor, "ìbọn-ọ̀nà") == "i ◌̀ b ọn ọ n a"
    expect sounds_of(press.editor, "ojúọ̀nà") == "o j u ◌́ ọn ◌̀ a"

    refused = press.post_story("Ọ̀nà-ca")
    expect refused.text_at("word") == "ọ̀nà-ca" and refused.text_at("letter") == "c"

    press.supply(Yoruba { ..with_nasal_vowel, breaks: "ọ̀|nà o|jú-ọ̀nà" })
    expect sounds_of(press.editor, "ojú-ọ̀nà") == "o j u ◌́ ọn ◌̀ a"
    expect sounds_of(press.editor, "ojú-ọ̀nà-oko") == "o j u ◌́ ọ ◌̀ n a k"
  })
}

test "an apostrophe that's a letter doesn't begin a new part of a word" {
  with_server(() => {
    editor = log_in("chief")
    hausa = `{"name":"Hausa","letters":["a","b","h","s","sh","'"],"breaks":["s|ha"]}`
    _ = editor.put("/languages/ha", hausa)
    expect sounds_of(editor, "ba-sha", "ha") == "b a s h"
    expect sounds_of(editor, "ba'sha", "ha") == "b a ' sh"
  })
}

test "she's taught the letter that a joined word needs before it's offered" {
  with_server(() => {
    pupil = Pupil(Press(["Ojú-ọ̀nà"], with_nasal_vowel), knows: "{letters_without("n")} ọn ◌̀ ◌́")
    expect pupil.next_lesson() == "n"
    pupil.learn("n")
    expect pupil.next_story() == 0
  })
}

test "a language that's sent without its breaks loses them, and its stories are split afresh" {
  with_server(() => {
    press = Press(["Ọ̀nà bàbá."], with_nasal_vowel)
    pupil = Pupil(press, knows: "{letters_without("n")} ọn ◌̀ ◌́")
    expect pupil.next_lesson() == "n"

    supplied = press.put_language(Yoruba { ..with_nasal_vowel, breaks: "" })
    expect supplied.status() == 200 and supplied.json_at("breaks") == "[]"
    expect pupil.next_story() == 0 and pupil.get_next().json_at("unreadable") == "[]"
  })
}
