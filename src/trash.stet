// The routes for releasing files, and for a title's trash.
import error
import json { Json }
import server/http { Request, Response, SignedIn }
import server/jobs
import server/verbs { Verbs }
import ./access
import ./holding_views { HoldingView, Holdings, HoldingsQuery }
import ./library
import ./paths { Selection }
import ./state { database }

pub fn add_routes(edit router: http.Router<Text>) {
  router.write("POST /titles/:title/releases", release)
  router.read("GET /titles/:title/trash", list)
  router.write("POST /titles/:title/restores", restore)
  router.write("DELETE /titles/:title/trash", empty)
  router.background(() => {
    jobs.when_due(database, state => state.holdings.times(it => it.expires), library.expire)
  })
}

data ToRelease is Json { path: Selection }

fn release(caller: SignedIn<Text>, request: Request, title: Str, wanted: ToRelease) -> Response {
  database.write(request, caller, (state, tx) => {
    desk = access.desk_in(state, tx, title)
    http.json_of(200, library.release(edit state, edit tx, desk, wanted.path))
  })
}

fn list(caller: SignedIn<Text>, request: Request, title: Str, wanted: HoldingsQuery) -> Holdings {
  database.read(request, state => {
    desk = access.desk(state, caller, title)
    holding_views.page(library.trashed(state, desk, wanted.path), wanted)
  })
}

// These are ids and not paths, since the trash can have several files from one path.
type HoldingIds = List<Text> where 1 <= it.size <= 1_000
data ToRestore is Json { holdings: HoldingIds }
data Restored is Json { holdings: List<HoldingView> }

fn restore(caller: SignedIn<Text>, request: Request, title: Str, wanted: ToRestore) -> Response {
  database.write(request, caller, (state, tx) => {
    desk = access.desk_in(state, tx, title)
    restored = library.restore_all(edit state, edit tx, desk, wanted.holdings)
    holdings = restored.map(placed => holding_views.view(placed.id, placed.holding))
    http.json_of(200, Restored { holdings })
  })
}

// The path has no default, so that a typing mistake can't empty the whole trash.
data ToDelete is http.Query { path: Selection }

fn empty(caller: SignedIn<Text>, request: Request, title: Str, wanted: ToDelete) -> Response {
  // What follows an & would be ignored, though it may be the rest of the path.
  if request.target().cut('?').1 is some(query) and query.contains("&") {
    fail error.bad_request("send only the path, and write an & in it as %26")
  }

  database.write(request, caller, (state, tx) => {
    desk = access.desk_in(state, tx, title)
    http.json_of(200, library.empty_trash(edit state, edit tx, desk, wanted.path))
  })
}
