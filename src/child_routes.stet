// The routes by which an adult keeps the records of the children whom they guide.
import error
import json { Json }
import server/http { Created, Reply, Request, Response, SignedIn }
import server/verbs { Verbs }
import ./access
import ./language { LanguageCode }
import ./state { Child, database }

pub fn add_routes(edit router: http.Router<Text>) {
  router.write("POST /children", enrol)
  router.read("GET /children", list)
  router.read("GET /children/:id", show)
  router.write("DELETE /children/:id", remove)
}

data ChildReply is Json { id: Text, name: Text, language: Text }

fn child_reply(id: Str, child: Child) -> ChildReply {
  ChildReply { id, name: child.name, language: child.language }
}

type ChildName = Text where 1 <= it.char_count() <= 100 and not it.is_blank()
data ChildForm is Json { name: ChildName, language: LanguageCode }

fn enrol(caller: SignedIn<Text>, request: Request, form: ChildForm) -> Response {
  database.write(request, caller, (state, tx) => {
    if not state.languages.has(form.language) {
      fail error.new(422, "The press doesn't have that language.", "unknown_language")
    }

    (id, child) = (tx.new_id(), Child { name: form.name, language: form.language })
    access.writer_for(tx).save(edit state, id, child)
    Created(child_reply(id, child)).respond()
  })
}

data ListedChild is Json { id: Text, name: Text, language: Text }
data ChildrenReply is Json { children: List<ListedChild> }

fn list(caller: SignedIn<Text>, request: Request) -> ChildrenReply {
  database.read(request, state => {
    adult = access.reader_for(caller)
    var children = List<ListedChild>()
    for row in state.children.all().under(adult.id()) {
      child = adult.open(row.value()) else panic("a child is kept under her adult's id")
      children.push(ListedChild { id: row.key().1, name: child.name, language: child.language })
    }

    ChildrenReply { children }
  })
}

fn show(caller: SignedIn<Text>, request: Request, id: Str) -> ChildReply {
  database.read(request, state => child_reply(id, access.reader_for(caller).child(state, id)))
}

fn remove(caller: SignedIn<Text>, request: Request, id: Str) -> Response {
  database.write(request, caller, (state, tx) => {
    adult = access.writer_for(tx)
    _ = adult.child(state, id)  // This fails unless the adult has such a child.
    state.children.remove((adult.id(), id))
    http.empty(204)
  })
}
