// The changes that editors make to their title's holdings.
import error
import server/attachments
import server/saved_state { Tx }
import server/store
import ./access { Desk }
import ./holding { Holding }
import ./paths { FilePath, Selection }
import ./state { State }

// `is_new` is false if the title already held that file at that path.
pub data Placed { id: Text, holding: Holding, is_new: Bool }

// If the library already has these bytes, no row takes `upload`, and so the store deletes it.
pub fn upload(
  edit state: State,
  edit tx: Tx,
  desk: Desk,
  path: FilePath,
  upload: attachments.File,
) -> Placed {
  if not state.contents.has(upload.sha256) { state.contents.insert(upload.sha256, upload) }
  hold(edit state, edit tx, desk, path, upload.sha256)
}

fn hold(edit state: State, edit tx: Tx, desk: Desk, path: FilePath, file: Str) -> Placed {
  if held_at(state, desk, path) is some((id, holding)) {
    if holding.file == file { return Placed { id, holding, is_new: false } }
    fail error.conflict("another file is at that path, so release it first", code: "path_taken")
  }

  size = contents(state, file).blob.size
  holding = Holding { title: desk.title, path, file, size, since: tx.now, added_by: tx.user_id }
  id = tx.new_id()
  state.holdings.insert(id, holding)
  Placed { id, holding, is_new: true }
}

pub fn held_at(state: State, desk: Desk, path: Str) -> (Text, Holding)? {
  state.holdings.find(it => it.held_path, (desk.title, path))
}

pub type ByPath = store.Iter<Text, Holding, store.InMemory, store.ByIndex<(Text, Text)>>

// What the title holds in a selection, in the order of the paths.
pub fn selected(state: State, desk: Desk, selection: Selection) -> ByPath {
  held = state.holdings.all_by(it => it.held_path)
  key = (desk.title, selection)
  if paths.is_folder(selection) { held.with_prefix(key) } else { held.from(key).through(key) }
}

pub fn contents(state: State, file: Str) -> attachments.File {
  state.contents.get(file) else panic("a file that's in use is stored")
}
