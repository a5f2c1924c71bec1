// Proves that a child's record stays private. Nothing calls this code.
import server/http { Response, Staff }
import ./access { Adult }
import ./child_routes { ChildForm, ChoiceForm, KnowledgeForm, LessonForm }
import ./gap_routes { GapCount }
import ./guide_routes
import ./reading_routes { CheckForm, ReadingForm }
import ./state { Child, State }
import ./surveys { progress_under }

// A refusal could give as much away as a reply.
type Outcome<T, E> = replied(T) | refused(E)

fn outcome<T, E>(answer: fn() -> T fails E) -> Outcome<T, E> {
  :replied(answer() catch failure { return :refused(failure) })
}

// Giving any child another name or another choice makes no difference to any gap report.
pub fn gaps_hide_names_and_choices(
  edit state: State,
  editor: Staff<Text>,
  code: Str,
  limit: GapCount,
  adult: Adult,
  id: Str,
  other_name: Text,
  other_choice: Text?,
) -> ProofOnly<Bool> fails nothing {
  claim result

  var child = adult.child(state, id) catch _ { return proof_only(true) }
  before = outcome(() => gap_routes.gaps_reply(state, editor, code, limit))
  was = copy state
  child.name = other_name
  child.chosen_id = other_choice
  adult.save(edit state, id, child)

  // The report finds the same children in the same order, with the same progress.
  keys_before = was.children.all_with_key(it => it.language, code).keys()
  keys = state.children.all_with_key(it => it.language, code).keys()
  spec rows_before = was.children.rows_with(it => it.language, code)
  spec rows = state.children.rows_with(it => it.language, code)
  prove every key: (Text, Text) { rows.has(key) == rows_before.has(key) }
  prove every key in keys_before { rows.has(key) }
  prove every key in keys { rows_before.has(key) }
  prove every key in keys_before { keys.has(key) }
  prove every key in keys { keys_before.has(key) }
  proof same_members_sorted(keys_before, keys, (a, b) => a < b)
  prove keys_before == keys
  prove identical(
    progress_under(was.children, keys, editor),
    progress_under(state.children, keys, editor),
  )

  after = outcome(() => gap_routes.gaps_reply(state, editor, code, limit))
  proof_only(identical(before, after))
}

// Every route under /children. Add a case for each new one.
pub type Route =
  | enrol(ChildForm)
  | list
  | show
  | remove
  | teach(LessonForm)
  | correct(KnowledgeForm)
  | choose(ChoiceForm)
  | clear_choice
  | next
  | mark_reading(ReadingForm)
  | mark_check(CheckForm)

// allow(lost-edit): a write is tried on a copy, since only its reply is compared.
fn reply_to(take state: State, adult: Adult, route: Route, id: Str) -> Response {
  match route {
    :enrol(form) => http.json_of(201, child_routes.add_child(edit state, adult, id, form))
    :list => http.json_of(200, child_routes.children_of(state, adult))
    :show => http.json_of(200, child_routes.record_of(state, adult, id))
    :remove => child_routes.remove_child(edit state, adult, id)
    :teach(form) => http.json_of(200, child_routes.teach_child(edit state, adult, id, form))
    :correct(form) => http.json_of(200, child_routes.correct_child(edit state, adult, id, form))
    :choose(form) => http.json_of(200, child_routes.choose_story(edit state, adult, id, form))
    :clear_choice => http.json_of(200, child_routes.clear_choice(edit state, adult, id))
    :next => http.json_of(200, guide_routes.next_for(state, adult, id))
    :mark_reading(form) =>
      http.json_of(200, reading_routes.mark_reading(edit state, adult, id, form))
    :mark_check(form) => http.json_of(200, reading_routes.mark_check(edit state, adult, id, form))
  }
}

// Enrolling a child, or changing anything in her record, makes no difference to what any other
// adult is told, whichever id they ask for.
pub fn routes_hide_others_children(
  edit state: State,
  asker: Adult,
  route: Route,
  asked_id: Str,
  owner: Adult,
  id: Str,
  child: Child,
) -> ProofOnly<Bool> fails nothing {
  claim result

  if asker.id() == owner.id() { return proof_only(true) }
  before = outcome(() => reply_to(copy state, asker, route, asked_id))
  was = copy state
  owner.save(edit state, id, child)

  // The asker's own children are the same.
  keys_before = was.children.keys_in(:under(asker.id()))
  keys = state.children.keys_in(:under(asker.id()))
  prove every key in keys_before { keys.has(key) }
  prove every key in keys { keys_before.has(key) }
  proof same_members_sorted(keys_before, keys, (a, b) => a < b)
  prove every key in keys { identical(was.children.row(key), state.children.row(key)) }
  prove identical(
    was.children.row((asker.id(), asked_id)),
    state.children.row((asker.id(), asked_id)),
  )

  after = outcome(() => reply_to(copy state, asker, route, asked_id))
  proof_only(identical(before, after))
}
