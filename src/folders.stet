// The routes for the files in a title's folders.
import error
import json { Json }
import server/attachments
import server/http { Request, Response, SignedIn }
import server/rules
import server/verbs { Verbs }
import ./access
import ./holding { Holding }
import ./library { Placed }
import ./paths { NewPath, Selection }
import ./state { database }

const max_file_bytes = 2 << 30

pub fn add_routes(edit router: http.Router<Text>) {
  // An upload waits up to 20 s for its title's old files to be deleted from the disk. It's woken
  // again and again meanwhile, so `cpu` has to be more than that, or it could be stopped with 500.
  router.with(http.Options { max_body: max_file_bytes, stream_body: true, cpu: 30s }, group => {
    group.write_stream("PUT /titles/:title/files/*", upload)
  })

  router.stream("GET /titles/:title/files/*", download)
  router.read("GET /titles/:title/holdings", list)
  router.write("POST /titles/:title/moves", move)
}

pub data HoldingView is Json {
  id: Text,
  path: Text,
  file: Text,
  size: Int,
  since: Moment,
  released_at: Moment?,
  in_trash_until: Moment?,
}

pub fn view(id: Str, holding: Holding) -> HoldingView {
  Holding { file, size, since, .. } = holding
  release = holding.release()
  HoldingView {
    id,
    path: holding.path(),
    file,
    size,
    since,
    released_at: release?.at,
    in_trash_until: release?.until,
  }
}

pub fn placed_response(placed: Placed) -> Response {
  http.json_of(if placed.is_new { 201 } else { 200 }, view(placed.id, placed.holding))
}

fn upload(
  caller: SignedIn<Text>,
  edit out: http.Stream,
  request: Request,
  title: Str,
  rest: http.Rest,
) {
  path = NewPath.of("/{rest.text}") else fail error.bad_request("that isn't a file's path")

  // A repeat under an idempotency key is answered without being stored, so it would repair nothing.
  // At a path that has a file no holding can begin, so it's safe to run it again.
  is_taken = database.read(request, state => {
    library.held_at(state, access.desk(state, caller, title), path) is not none
  })

  attachments.receive(
    request,
    if is_taken { rules.caller(caller).ignore_idempotency_key() } else { rules.caller(caller) },
    database.upload_folder(),
    max_file_bytes,
    edit out,
    database,
    (state, tx) => access.desk_in(state, tx, title).title,
    (state, tx, file) => {
      desk = access.desk_in(state, tx, title)
      placed_response(library.upload(edit state, edit tx, desk, path, file))
    },
  )
}

fn download(
  caller: SignedIn<Text>,
  edit out: http.Stream,
  request: Request,
  title: Str,
  rest: http.Rest,
) {
  (file, path) = database.read(request, state => {
    (_, holding) =
      error.found(library.held_at(state, access.desk(state, caller, title), "/{rest.text}"))
    (library.contents(state, holding.file), holding.path())
  })

  send(request, file, paths.file_name(path), edit out)
}

// An upload may replace `file` before it's opened, and then the new copy is sent.
pub fn send(request: Request, file: attachments.File, name: Str, edit out: http.Stream) {
  folder = database.upload_folder()
  var stored = copy file
  loop {
    attachments.send(request, folder, stored, "application/octet-stream", name, edit out) catch e {
      latest = copy (database.state().contents.get(file.sha256) else fail e)
      if latest == stored or out.status() != 0 { fail e }
      stored = latest
      continue
    }

    return
  }
}

pub type PageSize = Int where 1 <= it <= 1_000
pub data Wanted is http.Query { path: Selection = "/", from: Text = "", limit: PageSize = 100 }
data Holdings is Json { holdings: List<HoldingView>, next: Text? }

fn list(caller: SignedIn<Text>, request: Request, title: Str, wanted: Wanted) -> Holdings {
  database.read(request, state => {
    held = library.held(state, access.desk(state, caller, title), wanted.path)
    page = held.page(wanted.from, wanted.limit, (id, holding) => view(id, holding))
    Holdings { holdings: page.items, next: page.next }
  })
}

data ToMove is Json { from: Selection, to: Selection }

fn move(caller: SignedIn<Text>, request: Request, title: Str, wanted: ToMove) -> Response {
  database.write(request, caller, (state, tx) => {
    desk = access.desk_in(state, tx, title)
    http.json_of(200, library.move(edit state, edit tx, desk, wanted.from, wanted.to))
  })
}
