// The routes for the files that all the titles can see, adopt and trace.
import error
import json { Json }
import time { YearMonth }
import server/http { Request, Response, SignedIn }
import server/verbs { Verbs }
import ./access
import ./downloads
import ./holding { Holding }
import ./holding_views
import ./library
import ./limits { PageSize }
import ./paths { NewPath }
import ./placement
import ./state { State, database }

pub fn add_routes(edit router: http.Router<Text>) {
  router.read("GET /files", list)
  router.stream("GET /files/:file", download)
  router.read("GET /files/:file/holdings", history)
  router.write("POST /titles/:title/adoptions", adopt)
}

data PageQuery is http.Query { from: Text = "", limit: PageSize = 100 }
data HeldFile is Json { file: Text, size: Int, holders: List<Text> }
data Catalog is Json { files: List<HeldFile>, next: Text? }

fn list(caller: SignedIn<Text>, request: Request, wanted: PageQuery) -> Catalog {
  database.read(request, state => {
    access.require_insider(state, caller)
    page = state.contents.all().page(wanted.from, wanted.limit, (file, contents) => {
      if not library.is_held(state, file) { return none }
      var holders =
        state.holdings.all_with_key(it => it.held_file, file).map(row => row.value().title)
      holders.sort()
      holders.dedup()
      some(HeldFile { file, size: contents.blob.size, holders })
    })

    Catalog { files: page.items, next: page.next }
  })
}

fn download(caller: SignedIn<Text>, edit out: http.Stream, request: Request, file: Str) {
  contents = database.read(request, state => {
    access.require_insider(state, caller)
    if not library.is_held(state, file) { fail error.not_found() }
    library.contents(state, file)
  })

  downloads.send(request, contents, file, edit out)
}

data MonthPath is Json { month: YearMonth, path: Text }

// The last four fields are left out for another title's holding.
data PastHolding is Json {
  title: Text,
  since: Moment,
  released_at: Moment?,
  in_trash_until: Moment?,
  path: Text? = none,
  paths: List<MonthPath>? = none,
  added_by: Text? = none,
  released_by: Text? = none,
}

data History is Json { holdings: List<PastHolding>, next: Text? }

// This works for a deleted file too, since a statement may name it.
fn history(caller: SignedIn<Text>, request: Request, file: Str, wanted: PageQuery) -> History {
  database.read(request, state => {
    access.require_insider(state, caller)
    if state.holdings.count_by(it => it.file, file) == 0 { fail error.not_found() }
    rows = state.holdings.all_with_key(it => it.file, file)
    page = rows.page(wanted.from, wanted.limit, (id, holding) => {
      past_holding(state, id, holding, access.may_audit(state, caller, holding.title))
    })

    History { holdings: page.items, next: page.next }
  })
}

fn past_holding(state: State, id: Str, holding: Holding, shows_details: Bool) -> PastHolding {
  release = holding.release()
  shared = PastHolding {
    title: holding.title,
    since: holding.since,
    released_at: release?.at,
    in_trash_until: release?.until,
  }

  if not shows_details { return shared }
  PastHolding {
    ..shared,
    path: holding.path(),
    paths: placement.all(state, id, holding)
      .map(it => MonthPath { month: it.month, path: it.path }),
    added_by: holding.added_by,
    released_by: release?.by,
  }
}

data Adoption is Json { file: Text, path: NewPath }

fn adopt(caller: SignedIn<Text>, request: Request, title: Str, wanted: Adoption) -> Response {
  database.write(request, caller, (state, tx) => {
    desk = access.desk_in(state, tx, title)
    holding_views.placed_response(
      library.adopt(edit state, edit tx, desk, wanted.path, wanted.file)
    )
  })
}
