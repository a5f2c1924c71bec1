// Surveys the stored children one at a time, since copies of them all may not fit in memory.
import server/http { Staff }
import ./access
import ./gaps { Survey }
import ./language { Language }
import ./progress { Progress }
import ./state { Children }
import ./story { Book }

pub fn survey_of(
  children: Children,
  keys: [(Text, Text)],
  editor: Staff<Text>,
  language: Language,
  books: [Book],
) -> Survey {
  // Each child is added once, and nothing of hers is used but her progress.
  claim identical(some(result), surveyed(progress_under(children, keys, editor), language, books))

  var survey = Survey()
  for at, key in keys {
    invariant identical(
      some(survey),
      surveyed(progress_under(children, keys, editor)[..at], language, books),
    )

    stored = children.get(key) else panic("the key came from this table")
    survey.add(language, books, access.progress_for_survey(editor, stored))
  }

  survey
}

pub spec fn progress_under(
  children: Children,
  keys: [(Text, Text)],
  editor: Staff<Text>,
) -> [Progress?] {
  keys.map(key => progress_at(children, key, editor))
}

spec fn progress_at(children: Children, key: (Text, Text), editor: Staff<Text>) -> Progress? {
  access.progress_for_survey(editor, try children.row(key))
}

// `Survey.add` in a form that a claim can call. To a proof, it's none if that doesn't return.
fn with_child(survey: Survey, language: Language, books: [Book], progress: Progress) -> Survey? {
  var larger = copy survey
  larger.add(language, books, progress)
  larger
}

spec fn surveyed(progress: [Progress?], language: Language, books: [Book]) -> Survey? {
  if progress.is_empty() { return Survey() }
  with_child(
    try surveyed(progress[..progress.size - 1], language, books),
    language,
    books,
    try progress[progress.size - 1],
  )
}
