// The routes for the group's titles and their editors.
import error
import json { Json }
import server/http { Created, Reply, Request, Response, SignedIn, Staff }
import server/verbs { Verbs }
import ./access
import ./state { database, Seat, Title, TitleId, TitleName }

pub fn add_routes(edit router: http.Router<Text>) {
  router.write("POST /titles", create)
  router.read("GET /titles", list)
  router.read("GET /titles/:title/editors", list_editors)
  router.write("PUT /titles/:title/editors/:member", add_editor)
  router.write("DELETE /titles/:title/editors/:member", remove_editor)
}

data NewTitle is Json { id: TitleId, name: TitleName }

fn create(caller: Staff<Text>, request: Request, new: NewTitle) -> Response {
  database.write(request, caller, (state, _) => {
    if state.titles.has(new.id) { fail error.conflict("that id is in use", code: "taken") }
    state.titles.insert(new.id, Title { name: new.name })
    Created(new).respond()
  })
}

data TitleView is Json { id: Text, name: Text }
data Titles is Json { titles: List<TitleView> }

fn list(caller: SignedIn<Text>, request: Request) -> Titles {
  database.read(request, state => {
    access.require_insider(state, caller)
    Titles {
      titles: state.titles.all().map(row => TitleView { id: row.key(), name: row.value().name }),
    }
  })
}

data Editor is Json { id: Text, name: Text }
data Editors is Json { editors: List<Editor> }

fn list_editors(caller: SignedIn<Text>, request: Request, title: Str) -> Editors {
  seats = database.read(request, state => {
    access.require_auditor(state, caller, title)
    state.seats.all_with_key(it => it.title, title).keys()
  })

  accounts = database.members()
  editors = seats.map(((id, _)) => {
    member = accounts.get(id) else panic("accounts are never removed")
    Editor { id, name: member.name }
  })

  Editors { editors }
}

// Members are named by id, since a stranger could have signed up with a colleague's name.
fn add_editor(caller: Staff<Text>, request: Request, title: Str, member: Str) -> Response {
  database.write(request, caller, (state, tx) => {
    if not state.titles.has(title) or tx.members.get(member) is none { fail error.not_found() }
    if not state.edits(member, title) {
      state.seats.insert((member, title), Seat { since: tx.now })
    }

    http.empty(204)
  })
}

fn remove_editor(caller: Staff<Text>, request: Request, title: Str, member: Str) -> Response {
  database.write(request, caller, (state, tx) => {
    if not state.edits(member, title) { fail error.not_found() }
    state.seats.remove((member, title))
    tx.withhold_stored_responses(member)
    http.empty(204)
  })
}
