// Publishing and withdrawing stories.
import server/scenarios
import ../main { with_server }
import ./helpers { Press, sign_up }

with scenarios

test "an editor publishes and withdraws stories, which keep their order and their text" {
  with_server(() => {
    press = Press(["Ọmọ, o\u{323}mo\u{323}!", "Bàbá", "gbe"])
    (ann, ids) = (sign_up("ann"), press.stories)
    expect press.through(ann).post_story("ọmọ").status() == 403
    expect ann.get("/languages/yo/stories/{ids[0]}").text_at("text") == "Ọmọ, o\u{323}mo\u{323}!"

    press.withdraw(1)
    expect press.delete_story(1).status() == 404
    listed = ann.get("/languages/yo/stories")
    expect listed.int_at("stories.size") == 2 and listed.int_at("stories.0.word_count") == 2
    expect listed.text_at("stories.0.id") == ids[0] and listed.text_at("stories.1.id") == ids[2]
  })
}

test "a story with a mark that the alphabet lacks is refused" {
  with_server(() => {
    press = Press()
    refused = press.post_story("Ọmọ bǎbá")
    expect refused.status() == 422 and refused.text_at("word") == "bǎbá"
    expect press.post_story("Bàbá & màmá @ ilé # % * /").text_at("letter") == "&"
    expect press.post_story("?").text_at("error") == "wrong_length"
    expect press.editor.get("/languages/yo/stories").int_at("stories.size") == 0
  })
}
