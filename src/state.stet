// The stored data, and the rules that every change to it follows.
import server/private_rows { Private }
import server/saved_state { Tx }
import server/store
import ./language { Language }
import ./progress { Progress }
import ./story { Book, Story }

// Everyone who signs up has role 0, and can guide children.
pub const editor_role = 1

// A chief is an editor who appoints and dismisses the others. Each later chief has a higher role.
pub const chief_role = 2

pub const max_languages = 1_000
pub const max_stories = 500   // in each language
pub const max_children = 500  // for each adult

// A child who learns in two languages has two records.
pub data Child {
  name: Text,
  language: Text,
  progress: Progress = Progress(),
  chosen_id: Text? = none,  // That story may have been withdrawn, so ask `State.choice_of`.
}

pub data ChildIndexes { language: store.Index<Text> }

pub ChildIndexes is store.Indexes<(Text, Text), Private<Child>> {
  fn add_keys(edit self, _key: (Text, Text), stored: Private<Child>) {
    @language.add(stored.read_for_index(@language).language)
  }
}

pub type Children = store.Table<(Text, Text), Private<Child>, store.InMemory, ChildIndexes>

pub type State {
  pub languages: store.Table<Text, Language> = store.Table(),             // by code
  pub stories: store.Table<(Text, Text), Frozen<Story>> = store.Table(),  // by language and id
  // by adult and id
  pub children: store.Table<(Text, Text), Private<Child>, store.InMemory, ChildIndexes> =
    store.Table(),
}

pub State is store.Tables

pub const database = saved_state.Database<State>.new()

// Every story is split as its language's present alphabet, breaks and sight words say, and has the
// stage that its present order gives it.
// `State.rules` can't assume that the code which this names returns, so each part says `returns _`.
pub spec fn State.is_valid(self) -> Bool {
  (every code: Text {
    if @languages.row(code) is some(language) { language.is_valid() }
  })
    and every key: (Text, Text) {
      if @stories.row(key) is some(story) {
        @languages.row(key.0) is some(language) and story.follows(language)
      }
    }
}

pub proof fn new_state_is_valid() { claim State {}.is_valid() }

pub fn State.language_of(self, child: Child) -> Language {
  @languages.get(child.language) else panic("a language is never removed")
}

// The id of the story that her adult chose for her. An editor can't change her record, so this is
// where withdrawing the story ends the choice. That's final, since no id is used twice.
pub fn State.choice_of(self, child: Child) -> Text? {
  claim every id: Text {
    (result == id) == (child.chosen_id == id and @stories.row((child.language, id)) is not none)
  }

  id = try child.chosen_id
  if @stories.has((child.language, id)) { id } else { none }
}

// A language's stories, in the order that they were published.
pub fn State.books(self, code: Str) -> List<Book> {
  claim every book in result { @stories.row((code, book.id)) == some(book.story) }
  claim every id: Text {
    if @stories.row((code, id)) is not none {
      any book in result { book.id == id }
    }
  }

  claim if @is_valid() and @languages.row(code) is some(language) {
    every book in result { book.story.follows(language) }
  }

  @stories.all().under(code).to_list().map((((_, id), story)) => Book { id, story })
}

// Deletes the records of a removed member's children. The library calls it as that member.
pub fn State.remove_member(edit self, edit tx: Tx, _member_id: Str) {
  State { languages: _, stories: _, children: _ } = self  // A new table has to be listed here.
  _ = @children.remove_range(:under(tx.user_id))
}

pub State is saved_state.Stored {
  keeps_members = true

  // This runs after every change. If a rule is broken, nothing is saved.
  fn rules(before: State, after: State, edit tx: Tx) {
    // A new table won't compile until it's listed here.
    State { languages, stories, children } = after

    is_editor = tx.role >= editor_role
    by_editors = languages.all_changes(before.languages, (_, _, _) => is_editor)
      and stories.all_changes(before.stories, (_, _, _) => is_editor)
    tx.guard_rule("only editors change what the press supplies", by_editors)

    by_chief = tx.members.new_roles().is_empty() or tx.role >= chief_role
    tx.guard_rule("only a chief appoints or dismisses anyone", by_chief)

    none_removed = languages.all_changes(before.languages, (_, _, now) => now is not none)
    kept_languages =
      tx.keeps_rule("a language is never removed, since children's records name it", none_removed)
    proved require kept_languages

    // Children's records say that they've read it, and an Edition splits it before the change.
    none_edited = stories.all_changes(before.stories, (_, was, now) => {
      was is none or now is none or (was?.title == now?.title and was?.text == now?.text)
    })

    tx.guard_rule("a story's title and text never change", none_edited)

    tx.guard_rule(
      "the press has at most 1,000 languages",
      languages.size() <= max_languages,
      message: "The press has too many languages.",
    )

    tx.guard_rule(
      "a language has at most 500 stories",
      stories.all_changes(
        before.stories,
        ((code, _), _, _) => stories.count_under(code) <= max_stories,
      ),
      message: "This language has too many stories.",
    )

    by_her_adult = children.all_changes(before.children, ((adult, _), _, _) => adult == tx.user_id)
      and children.all_new_values(before.children, row => row.owner, owner => owner == tx.user_id)
    kept_owners = tx.keeps_rule("only her own adult changes a child's record", by_her_adult)
    proved require kept_owners

    tx.guard_rule(
      "an adult has at most 500 children",
      children.count_under(tx.user_id) <= max_children,
      message: "You have too many children enrolled.",
    )

    // This is proved and never run, since splitting a library again would hold up other writers.
    if not tx.skips_proof {
      proved require if before.is_valid() { after.is_valid() }
    }
  }
}
