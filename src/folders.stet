// The routes for the files in a title's folders.
import error
import json { Json }
import server/attachments
import server/http { Request, Response, SignedIn }
import server/rules
import server/verbs { Verbs }
import ./access
import ./downloads
import ./holding_views { Holdings, HoldingsQuery }
import ./library
import ./paths { NewPath, Selection }
import ./state { database }

const max_file_bytes = 2 << 30

pub fn add_routes(edit router: http.Router<Text>) {
  // An upload waits up to 20 s for its title's old files to be deleted from the disk. It's woken
  // again and again meanwhile, so `cpu` has to be more than that, or it could be stopped with 500.
  router.with(http.Options { max_body: max_file_bytes, stream_body: true, cpu: 30s }, group => {
    group.write_stream("PUT /titles/:title/files/*", upload)
  })

  router.stream("GET /titles/:title/files/*", download)
  router.read("GET /titles/:title/holdings", list)
  router.write("POST /titles/:title/moves", move)
}

fn upload(
  caller: SignedIn<Text>,
  edit out: http.Stream,
  request: Request,
  title: Str,
  rest: http.Rest,
) {
  path = NewPath.of("/{rest.text}") else fail error.bad_request("that isn't a file's path")

  // A repeat under an idempotency key is answered without being stored, so it would repair nothing.
  // At a path that has a file no holding can begin, so it's safe to run it again.
  is_taken = database.read(request, state => {
    library.held_at(state, access.desk(state, caller, title), path) is not none
  })

  attachments.receive(
    request,
    if is_taken { rules.caller(caller).ignore_idempotency_key() } else { rules.caller(caller) },
    database.upload_folder(),
    max_file_bytes,
    edit out,
    database,
    (state, tx) => access.desk_in(state, tx, title).title,
    (state, tx, file) => {
      desk = access.desk_in(state, tx, title)
      holding_views.placed_response(library.upload(edit state, edit tx, desk, path, file))
    },
  )
}

fn download(
  caller: SignedIn<Text>,
  edit out: http.Stream,
  request: Request,
  title: Str,
  rest: http.Rest,
) {
  (file, path) = database.read(request, state => {
    (_, holding) =
      error.found(library.held_at(state, access.desk(state, caller, title), "/{rest.text}"))
    (library.contents(state, holding.file), holding.path())
  })

  downloads.send(request, file, paths.file_name(path), edit out)
}

fn list(caller: SignedIn<Text>, request: Request, title: Str, wanted: HoldingsQuery) -> Holdings {
  database.read(request, state => {
    desk = access.desk(state, caller, title)
    holding_views.page(library.held(state, desk, wanted.path), wanted)
  })
}

data ToMove is Json { from: Selection, to: Selection }

fn move(caller: SignedIn<Text>, request: Request, title: Str, wanted: ToMove) -> Response {
  database.write(request, caller, (state, tx) => {
    desk = access.desk_in(state, tx, title)
    http.json_of(200, library.move(edit state, edit tx, desk, wanted.from, wanted.to))
  })
}
