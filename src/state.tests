// These tests break each rule in `State.rules` on purpose. The routes never do, so nothing else
// would notice if a rule were weakened or removed.

import server/members
import ./alphabet { Alphabet }
import ./samples { list }

const yoruba = Language {
  name: "Yorùbá",
  alphabet: Alphabet(["a"], []),
  max_unreadable_percent: 10,
}

fn add_story(edit state: State, number: Int) {
  story = Story(yoruba, "A", "a") catch _ { panic("the story is in the alphabet") }
  state.stories.put(("yo", "{number}"), Frozen.of(story))
}

fn add_child(edit state: State, adult: Str, number: Int) {
  state.children.put((adult, "{number}"), Private(adult, Child { name: "Bisi", language: "yo" }))
}

// Returns whether the rules let `user_id` make this edit. Only "editor" is an editor.
fn is_allowed(user_id: Str, make_edit: fn(edit State)) -> Bool {
  var before = State {}
  before.languages.put("yo", yoruba)
  add_story(edit before, 0)
  add_child(edit before, "ann", 0)

  role = if user_id == "editor" { editor_role } else { 0 }
  var after = copy before, tx = saved_state.fake_tx(user_id, Moment.epoch(), role)
  make_edit(edit after)
  saved_state.run_rules(before, after, edit tx)
  tx.broken_rule is none
}

test "only editors change a language" {
  expect is_allowed("editor", state => state.languages.put("ha", yoruba))
  expect not is_allowed("ann", state => state.languages.put("ha", yoruba))
  expect not is_allowed("", state => state.languages.put("yo", Language { ..yoruba, name: "x" }))
}

test "only a chief appoints or dismisses anyone" {
  (role, is_chief) = each((0, false), (1, false), (2, true), (3, true))
  var tx = saved_state.fake_tx("caller", Moment.epoch(), role)
  ann = members.add_account(edit tx, "ann", members.no_password(), database)
  members.set_role(edit tx, ann.id, each(0, editor_role), members.allowed_by_app(), database)
  saved_state.run_rules(State {}, State {}, edit tx)
  expect (tx.broken_rule is none) == is_chief
}

test "a language is never removed" {
  expect not is_allowed("editor", state => state.languages.remove("yo"))
}

test "the press has at most 1,000 languages" {
  expect is_allowed("editor", state => for i in 1..1_000 { state.languages.put("{i}", yoruba) })
  expect not is_allowed("editor", state => for i in 0..1_000 { state.languages.put("{i}", yoruba) })
}

test "only editors publish and withdraw stories" {
  expect is_allowed("editor", state => state.stories.remove(("yo", "0")))
  expect not is_allowed("ann", state => state.stories.remove(("yo", "0")))
  expect not is_allowed("ann", state => add_story(edit state, 1))
}

test "a story may be split again, but its title and text never change" {
  changed = Language { ..yoruba, alphabet: Alphabet(["b"], []), sight_words: Set.of(list("a")) }
  (title, text) = (each("A", "B"), each("a", "a a"))
  story = Frozen.of(Story(changed, title, text))
  expect is_allowed("editor", state => state.stories.put(("yo", "0"), story))
    == (title == "A" and text == "a")
}

test "a language has at most 500 stories" {
  expect is_allowed("editor", state => for i in 1..500 { add_story(edit state, i) })
  expect not is_allowed("editor", state => for i in 1..501 { add_story(edit state, i) })
}

test "only her own adult changes a child's record" {
  expect is_allowed("ann", state => state.children.remove(("ann", "0")))
  other = each("bo", "editor", "")
  expect not is_allowed(other, state => state.children.remove(("ann", "0")))
  expect not is_allowed(other, state => add_child(edit state, "ann", 1))

  for_ann = Private("ann", Child { name: "Bisi", language: "yo" })
  expect not is_allowed(other, state => state.children.insert((other, "1"), for_ann))
}

test "an adult has at most 500 children" {
  expect is_allowed("ann", state => for i in 1..500 { add_child(edit state, "ann", i) })
  expect not is_allowed("ann", state => for i in 1..501 { add_child(edit state, "ann", i) })

  // If Ann's child counted against Bo, the refusal would give her away.
  expect is_allowed("bo", state => for i in 0..500 { add_child(edit state, "bo", i) })
}

test "a removed member's children are deleted, and nobody else's are" {
  var state = State {}, tx = saved_state.fake_tx("ann", Moment.epoch())
  for adult in ["ann", "bo"] { add_child(edit state, adult, 0) }
  state.remove_member(edit tx, "ann")
  expect state.children.size() == 1 and state.children.has(("bo", "0"))
}
