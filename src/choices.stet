// Says why the story that her adult chose isn't offered yet. Once it's within the share,
// `offers.choose` puts it first.
import ./knowledge { is_unreadable, is_within_share }
import ./state { Child, State }

// There's a list just while her chosen story is over the share, and it has just the words of that
// story that she can't read.
pub spec fn explains_wait(state: State, child: Child, words: List<Text>?) -> Bool {
  knows = child.progress.knows
  if child.chosen_id is some(id)
      and state.stories.row((child.language, id)) is some(chosen)
      and state.languages.row(child.language) is some(language)
      and not is_within_share(chosen, knows, language.max_unreadable_percent) {
    words is some(listed) and every text: Text {
      listed.has(text)
        == any word in chosen.words { word.text == text and is_unreadable(word, knows) }
    }
  } else {
    words is none
  }
}

// The words that keep her chosen story over the share, or none if no choice is waiting. Each is
// listed once, where it's first printed.
pub fn waits_for(state: State, child: Child) -> List<Text>? {
  claim explains_wait(state, child, result)

  id = try state.choice_of(child)
  chosen = state.stories.get((child.language, id)) else panic("a choice names a published story")
  knows = child.progress.knows
  if knows.is_ready_for(chosen, state.language_of(child).max_unreadable_percent) { return none }
  Set.of(knows.unreadable_in(chosen.words).map(word => word.text)).keys()
}
