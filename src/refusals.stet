// The wording of the routes' refusals. Only a plain 404 and the limits in `State.rules` are worded
// elsewhere.
import error
import json
import server/http
import ./alphabet { BadAlphabet, NotInAlphabet }
import ./language { BadBreak }

pub fn not_a_chief() -> error.Error { error.forbidden("Only the chief editor can do that.") }

pub fn unknown_language() -> error.Error {
  error.new(422, "The press doesn't have that language.", "unknown_language")
}

pub fn unknown_stage() -> error.Error {
  error.new(422, "This language has no such stage.", "unknown_stage")
}

pub fn unknown_story() -> error.Error {
  error.new(422, "Her language has no such story.", "unknown_story")
}

pub fn wrong_length() -> error.Error {
  error.new(422, "A story has 1 to 1,000 words.", "wrong_length")
}

pub fn stale_check() -> error.Error {
  error.conflict(
    "That isn't her current list for this sound. Ask for her next step again.",
    "stale_check",
  )
}

// The refusals from here on quote what's at fault, so that the caller can find and mend it. What's
// quoted goes in the reply, and never in the log.
fn about(take refusal: error.Error, sentence: Literal, text: Str) -> error.Error {
  error.with_sentence(refusal, sentence, [("text", text)])
}

pub fn bad_alphabet(problem: BadAlphabet) -> error.Error {
  refusal = error.new(422, code: "bad_alphabet")
  match problem {
    :not_a_letter(text) => about(refusal, `“{text}” can't be a letter.`, text)
    :not_a_tone_mark(text) => about(refusal, `“{text}” isn't one combining mark.`, text)
    :has_tone(text) => about(refusal, `The letter “{text}” has a tone mark in it.`, text)
    :repeated(text) => about(refusal, `“{text}” is listed twice.`, text)
  }
}

pub fn bad_break(problem: BadBreak) -> error.Error {
  refusal = error.new(422, code: "bad_break")
  match problem {
    :malformed(text) => about(refusal, `“{text}” isn't one word with a bar inside it.`, text)
    :repeated(text) => about(refusal, `“{text}” is listed twice.`, text)
  }
}

pub fn empty_stage(number: Int) -> error.Error {
  about(
    error.new(422, code: "bad_stages"),
    `Stage {text} has no sounds or sight words.`,
    "{number}",
  )
}

pub fn repeated_in_stages(text: Str) -> error.Error {
  about(error.new(422, code: "bad_stages"), `“{text}” is listed twice in the stages.`, text)
}

pub fn not_one_word(typed: Str) -> error.Error {
  about(error.new(422, code: "not_one_word"), `“{text}” isn't one word.`, typed)
}

pub fn unknown_sound(typed: Str) -> error.Error {
  about(
    error.new(422, code: "unknown_sound"),
    `“{text}” isn't a letter or a tone mark of this language.`,
    typed,
  )
}

pub fn unknown_sight_word(word: Str) -> error.Error {
  about(
    error.new(422, code: "unknown_sight_word"),
    `“{text}” isn't a sight word of this language.`,
    word,
  )
}

pub fn not_shown(word: Str) -> error.Error {
  about(
    error.new(422, code: "not_shown"),
    `“{text}” isn't among the words that she read. Check its dots and tone marks.`,
    word,
  )
}

// The code points tell apart marks that look alike, and show what's invisible.
pub fn not_in_alphabet(problem: NotInAlphabet) -> error.Error {
  code_points = problem.letter.char_list().map(c => "U+{Int(c).hex(4).upper_ascii()}").join(" ")
  error.with_sentence(
    error.new(422, code: "not_in_alphabet"),
    `“{word}” has “{letter}” ({code_points}), which isn't in the alphabet.`,
    [("code_points", code_points), ("letter", problem.letter), ("word", problem.word)],
  )
}

pub fn needed_by_story(story_id: Str, problem: NotInAlphabet) -> error.Error {
  error.with_sentence(
    error.conflict(code: "needed_by_story"),
    `Story {story} has “{word}”, whose “{letter}” wouldn't be in the alphabet.`,
    [("story", story_id), ("letter", problem.letter), ("word", problem.word)],
  )
}

pub fn story_too_long(story_id: Str) -> error.Error {
  error.with_sentence(
    error.conflict(code: "story_too_long"),
    `Story {story} has over 1,000 words and signs, so it has to be withdrawn first.`,
    [("story", story_id)],
  )
}

// Makes the response for every failure. Each quoted value is also a field of its own.
pub fn respond(request: http.Request, failure: error.Error) -> http.Response {
  (sentence, values) = failure.sentence() else return http.coded_errors(request, failure)
  var message = sentence, body = json.object().put("error", failure.client_code())
  for (name, value) in values {
    message = message.replace("\{{name}}", value)
    body = body.put(name, value)
  }

  http.json(failure.status, body.put("message", message).finish())
}
