// Enrolling a child, and recording her lessons and corrections.
import json
import tasks
import server/scenarios
import ../main { with_server }
import ../samples { list }
import ./helpers { Press, Pupil, Yoruba, lesson, post_child, sign_up, with_victor }

with scenarios

test "only the adult who enrolled a child sees her or removes her" {
  with_server(() => {
    pupil = Pupil(Press())
    for other in [sign_up("bo"), pupil.press.editor] {
      expect other.get(pupil.path).status() == 404 and other.delete(pupil.path).status() == 404
      expect pupil.through(other).get_next().status() == 404
      expect other.get("/children").int_at("children.size") == 0
    }

    ann = pupil.adult
    expect ann.get("/children").text_at("children.0.name") == "ann's child"
    expect ann.delete(pupil.path).status() == 204 and pupil.get_record().status() == 404
    expect post_child(ann, "Bisi", language: "ha").status() == 422
  })
}

test "an adult records what was taught, and can take back a mistake" {
  with_server(() => {
    pupil = Pupil(Press())
    taught = pupil.post_lesson(lesson("\u{301} GB o\u{323} a", "Àti ni"))
    expect taught.json_at("sounds") == `["a","gb","ọ","◌́"]`

    // Nothing of a lesson is saved if part of it is refused.
    expect pupil.post_lesson(lesson("b c")).text_at("error") == "unknown_sound"
    expect pupil.post_lesson(lesson("b", "ati")).text_at("error") == "unknown_sight_word"
    expect pupil.get_record().body == taught.body

    corrected = pupil.post_correction(lesson("gb", "ni"))
    expect corrected.json_at("sounds") == `["a","ọ","◌́"]`
    expect corrected.json_at("sight_words") == `["àti"]`
  })
}

test "lessons that are recorded at the same time are all kept" {
  with_server(() => {
    (pupil, sounds) = (Pupil(Press()), list("a b e"))
    _ = simulate(only: [], () => tasks.map_index(3, i => pupil.post_lesson(lesson(sounds[i]))))
    expect pupil.get_record().json_at("sounds") == `["a","b","e"]`
  })
}

test "she keeps a sight word that's no longer listed, until a correction takes it back" {
  with_server(() => {
    pupil = Pupil(Press(["Àti"], with_victor))
    pupil.learn("", sight_words: "àti")
    pupil.press.supply(Yoruba { sight_words: "" })
    expect pupil.get_record().json_at("sight_words") == `["àti"]`
    expect pupil.next_story() == 0 and pupil.get_next().json_at("unreadable") == "[]"

    corrected = pupil.post_correction(lesson("", "àti"))
    expect corrected.status() == 200 and corrected.json_at("sight_words") == "[]"
    refused = pupil.post_lesson(lesson("", "àti"))
    expect refused.status() == 422 and refused.text_at("error") == "unknown_sight_word"
  })
}

test "two words are refused wherever an adult sends one, and her record stays as it was" {
  with_server(() => {
    press = Press(["ba ba"], with_victor)
    pupil = Pupil(press, knows: "a b")
    before = pupil.get_record().body
    reading = json.object().put("story", press.stories[0]).texts("missed", ["ba ba"]).finish()
    for refused in [
      pupil.post_lesson(`{"sight_words": ["ba ba"]}`),
      pupil.post_correction(`{"sight_words": ["ba ba"]}`),
      pupil.adult.post("{pupil.path}/readings", reading),
      pupil.adult.get("/languages/yo/letters?word=ba%20ba"),
    ] {
      expect refused.status() == 422 and refused.text_at("error") == "not_one_word"
      expect refused.text_at("text") == "ba ba"
    }

    expect pupil.get_record().body == before
  })
}
