// Proves that a child's record stays private. Nothing calls this code.
import server/http { Staff }
import ./access { Adult }
import ./gap_routes { GapCount }
import ./state { State }
import ./surveys { progress_under }

// A refusal could give as much away as a reply.
type Outcome<T, E> = replied(T) | refused(E)

fn outcome<T, E>(answer: fn() -> T fails E) -> Outcome<T, E> {
  :replied(answer() catch failure { return :refused(failure) })
}

// Giving any child another name makes no difference to any gap report.
pub fn gaps_hide_names(
  edit state: State,
  editor: Staff<Text>,
  code: Str,
  limit: GapCount,
  adult: Adult,
  id: Str,
  other_name: Text,
) -> ProofOnly<Bool> fails nothing {
  claim result

  var child = adult.child(state, id) catch _ { return proof_only(true) }
  before = outcome(() => gap_routes.gaps_reply(state, editor, code, limit))
  was = copy state
  child.name = other_name
  adult.save(edit state, id, child)

  // The report finds the same children in the same order, with the same progress.
  keys_before = was.children.all_with_key(it => it.language, code).keys()
  keys = state.children.all_with_key(it => it.language, code).keys()
  spec rows_before = was.children.rows_with(it => it.language, code)
  spec rows = state.children.rows_with(it => it.language, code)
  prove every key: (Text, Text) { rows.has(key) == rows_before.has(key) }
  prove every key in keys_before { rows.has(key) }
  prove every key in keys { rows_before.has(key) }
  prove every key in keys_before { keys.has(key) }
  prove every key in keys { keys_before.has(key) }
  proof same_members_sorted(keys_before, keys, (a, b) => a < b)
  prove keys_before == keys
  prove identical(
    progress_under(was.children, keys, editor),
    progress_under(state.children, keys, editor),
  )

  after = outcome(() => gap_routes.gaps_reply(state, editor, code, limit))
  proof_only(identical(before, after))
}
