// The routes for the group's titles.
import error
import json { Json }
import server/http { Created, Reply, Request, Response, Staff }
import server/verbs { Verbs }
import ./state { database, Title, TitleId, TitleName }

pub fn add_routes(edit router: http.Router<Text>) { router.write("POST /titles", create) }

data NamedTitle is Json { id: TitleId, name: TitleName }

fn create(caller: Staff<Text>, request: Request, new: NamedTitle) -> Response {
  database.write(request, caller, (state, _) => {
    if state.titles.has(new.id) { fail error.conflict("that id is in use", code: "taken") }
    state.titles.insert(new.id, Title { name: new.name })
    Created(new).respond()
  })
}
