// The stored data, and the rules that every change to it follows.
import server/saved_state { Tx }
import server/store
import ./language { Language }

// Everyone who signs up has role 0, and can guide children.
pub const editor_role = 1

pub const max_languages = 1_000

pub type State {
  pub languages: store.Table<Text, Language> = store.Table(),  // by code
}

pub State is store.Tables

pub const database = saved_state.Database<State>.new()

pub State is saved_state.Stored {
  keeps_members = true

  // This runs after every change. If a rule is broken, nothing is saved.
  fn rules(before: State, after: State, edit tx: Tx) {
    // A new table won't compile until it's listed here.
    State { languages } = after

    is_editor = tx.role >= editor_role
    by_editors = languages.all_changes(before.languages, (_, _, _) => is_editor)
    tx.guard_rule("only editors change what the press supplies", by_editors)

    tx.guard_rule(
      "the press has at most 1,000 languages",
      languages.size() <= max_languages,
      message: "The press has too many languages.",
    )
  }
}
