// The routes by which editors supply a language.
import json { Json }
import server/http { Request, Response, Staff }
import server/verbs { Verbs }
import ./language { Language, LanguageCode, Percent }
import ./state { database }

pub fn add_routes(edit router: http.Router<Text>) { router.write("PUT /languages/:code", supply) }

type LanguageName = Text where 1 <= it.char_count() <= 100 and not it.is_blank()

data LanguageForm is Json { name: LanguageName, max_unreadable_percent: Percent = 10 }

data LanguageReply is Json { code: Text, name: Text, max_unreadable_percent: Int }

fn language_reply(code: Str, language: Language) -> LanguageReply {
  LanguageReply {
    code,
    name: language.name,
    max_unreadable_percent: language.max_unreadable_percent,
  }
}

// Adds the language, or replaces it.
fn supply(
  editor: Staff<Text>,
  request: Request,
  code: LanguageCode,
  form: LanguageForm,
) -> Response {
  language = Language { name: form.name, max_unreadable_percent: form.max_unreadable_percent }
  database.write(request, editor, (state, _) => {
    status: u16 = if state.languages.has(code) { 200 } else { 201 }
    state.languages.put(code, language)
    http.json_of(status, language_reply(code, language))
  })
}
