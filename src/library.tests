// These tests use the real store on a disk that runs out of space. A scene's full disk won't do,
// since it refuses even the space that the store keeps in reserve.
import system { FakeDisk, FakeEnv }
import server/members
import server/rules
import ./access
import ./state { Seat, database }

with Fs, Disk, FileInfo, FileControl = FakeDisk.new(),
  Env = FakeEnv {
    vars: Map.of_pairs([("ADMIN_NAME", "boss"), ("ADMIN_PASSWORD", "boss password")]),
  }

// With no requests there's no caller, so the one editor is the user "".
fn appoint_editor() {
  members.add_admin_from_env_with("ADMIN_NAME", "ADMIN_PASSWORD", database, (draft, _) => {
    draft.state.seats.insert(("", "vogue"), Seat { since: Moment.epoch() })
  })
}

fn vogue(state: State, tx: Tx) -> Desk { access.desk_in(state, tx, "vogue") }

// Each file's contents are its path.
fn upload_all(paths: [Text]) {
  contents = paths.map(path => path.bytes[..])
  attachments.create_many(
    rules.no_caller(),
    "vogue",
    database.upload_folder(),
    contents,
    database,
    (state, tx, files) => {
      desk = vogue(state, tx)
      for at, path in paths { _ = upload(edit state, edit tx, desk, path, files[at]) }
    },
  )
}

fn adopt_kept(path: FilePath) {
  database.change(rules.no_caller(), (state, tx) => {
    desk = vogue(state, tx)
    file = held(state, desk, "/kept").values()[0].file
    _ = adopt(edit state, edit tx, desk, path, file)
  })
}

fn release_at(path: Selection) -> Progress {
  database.change(rules.no_caller(), (state, tx) => {
    desk = vogue(state, tx)
    release(edit state, edit tx, desk, path)
  })
}

fn empty_at(path: Selection) -> Progress {
  database.change(rules.no_caller(), (state, tx) => {
    desk = vogue(state, tx)
    empty_trash(edit state, edit tx, desk, path)
  })
}

// The store finds out once it has used the space that its journal already had.
fn fill_disk() {
  Fs.free_bytes = 0
  for n in 0..1_000 {
    adopt_kept("/filler/{n}".pad_end(1_000, 'x')) catch error.Error { status: 507, .. } { return }
  }

  panic("a full disk refuses an adoption")
}

test "the trash can be emptied when the disk is full" {
  with saved_state.Store = database.open() {
    appoint_editor()
    upload_all(["/kept", "/old"])
    _ = release_at("/old")
    fill_disk()
    expect empty_at("/").done == 1
    expect database.state().contents.size() == 1
  }
}

test "a file can be released and deleted when the disk is full" {
  with saved_state.Store = database.open() {
    appoint_editor()
    upload_all(["/kept", "/old"])
    fill_disk()
    expect release_at("/old").done == 1 and empty_at("/").done == 1
    expect database.state().contents.size() == 1
  }
}

test "a large folder is refused then, which leaves the reserve for a small one" {
  with saved_state.Store = database.open() {
    appoint_editor()
    upload_all(["/kept", "/old/last"] + List.filled_by(100, n => "/old/small/{n}"))
    fill_disk()
    expect release_at("/old/") fails error.Error { status: 507, .. }
    expect release_at("/old/small/").done == 100 and empty_at("/").done == 100
  }
}

fn move_to(from: Selection, to: Selection) -> Progress {
  database.change(rules.no_caller(), (state, tx) => {
    desk = vogue(state, tx)
    move(edit state, edit tx, desk, from, to)
  })
}

test "a move frees nothing, so it leaves the reserve for a release" {
  with saved_state.Store = database.open() {
    appoint_editor()
    upload_all(["/kept", "/old"])
    fill_disk()
    expect move_to("/old", "/new") fails error.Error { status: 507, .. }
    expect release_at("/old").done == 1 and empty_at("/").done == 1
  }
}
