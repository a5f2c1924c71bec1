// Enrolling a child, and recording her lessons and corrections.
import tasks
import server/scenarios
import ../main { with_server }
import ../samples { list }
import ./helpers { Press, Pupil, lesson, post_child, sign_up }

with scenarios

test "only the adult who enrolled a child sees her or removes her" {
  with_server(() => {
    pupil = Pupil(Press())
    for other in [sign_up("bo"), pupil.press.editor] {
      expect other.get(pupil.path).status() == 404 and other.delete(pupil.path).status() == 404
      expect pupil.through(other).get_next().status() == 404
      expect other.get("/children").int_at("children.size") == 0
    }

    ann = pupil.adult
    expect ann.get("/children").text_at("children.0.name") == "ann's child"
    expect ann.delete(pupil.path).status() == 204 and pupil.get_record().status() == 404
    expect post_child(ann, "Bisi", language: "ha").status() == 422
  })
}

test "an adult records what was taught, and can take back a mistake" {
  with_server(() => {
    pupil = Pupil(Press())
    taught = pupil.post_lesson(lesson("\u{301} GB o\u{323} a", "Àti ni"))
    expect taught.json_at("sounds") == `["a","gb","ọ","◌́"]`

    // Nothing of a lesson is saved if part of it is refused.
    expect pupil.post_lesson(lesson("b c")).text_at("error") == "unknown_sound"
    expect pupil.post_lesson(lesson("b", "ati")).text_at("error") == "unknown_sight_word"
    expect pupil.get_record().body == taught.body

    corrected = pupil.post_correction(lesson("gb", "ni"))
    expect corrected.json_at("sounds") == `["a","ọ","◌́"]`
    expect corrected.json_at("sight_words") == `["àti"]`
  })
}

test "lessons that are recorded at the same time are all kept" {
  with_server(() => {
    (pupil, sounds) = (Pupil(Press()), list("a b e"))
    _ = simulate(only: [], () => tasks.map_index(3, i => pupil.post_lesson(lesson(sounds[i]))))
    expect pupil.get_record().json_at("sounds") == `["a","b","e"]`
  })
}
