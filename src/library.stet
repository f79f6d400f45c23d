// The changes that editors make to their title's holdings.
part library_spec, proofs/library

import error
import json { Json }
import time { Date }
import server/attachments
import server/saved_state { Tx }
import server/store
import ./access { Desk }
import ./holding { Holding }
import ./ledger
import ./paths { FilePath, Selection }
import ./state { Move, State, has_expired }
import ./tariff { Tariff }

// `is_new` is false if the title already held that file at that path.
pub data Placed { id: Text, holding: Holding, is_new: Bool }

// Any copy that's already stored may be damaged, so `upload` replaces it, and the store deletes it.
pub fn upload(
  edit state: State,
  edit tx: Tx,
  desk: Desk,
  path: FilePath,
  upload: attachments.File,
) -> Placed {
  // Every holding of the picture now leads to the bytes that have just arrived.
  claim if succeeds {
    result.holding.file == upload.sha256
      and identical(state.contents.row(upload.sha256), some(upload))
  }

  state.contents.put(upload.sha256, upload)
  placed = hold(edit state, edit tx, desk, path, upload.sha256)
  if placed.is_new { require_within_allowance(state, desk, tx.now) }
  placed
}

// A file that's only in someone's trash isn't on offer.
pub fn adopt(edit state: State, edit tx: Tx, desk: Desk, path: FilePath, file: Str) -> Placed {
  if not is_held(state, file) { fail error.not_found() }
  placed = hold(edit state, edit tx, desk, path, file)
  if placed.is_new { require_within_allowance(state, desk, tx.now) }
  placed
}

// A request that began holdings ends with this. Failing undoes the whole request.
fn require_within_allowance(state: State, desk: Desk, now: Moment) {
  if state.holdings_begun(desk.title, state.month_at(now)) > state.allowance(desk.title) {
    fail error.conflict("that's over this month's allowance of holdings", code: "allowance_used")
  }
}

fn hold(edit state: State, edit tx: Tx, desk: Desk, path: FilePath, file: Str) -> Placed {
  // It adds the one holding that it returns, or changes nothing.
  claim if fails or not result.is_new { identical(state, old state) }
  claim if succeeds and result.is_new {
    (old state).holdings.row(result.id) is none
      and state.holdings.differs_only_at((old state).holdings, result.id)
      and identical(state.holdings.row(result.id), some(result.holding))
      and result.holding.title == desk.title
      and result.holding.since == (old state).time_at(tx.now)
      and result.holding.stage is :held
      and state.contents.row(result.holding.file) is not none
  }

  if held_at(state, desk, path) is some((id, holding)) {
    if holding.file == file { return Placed { id, holding, is_new: false } }
    fail path_taken()
  }

  size = contents(state, file).blob.size
  since = state.time_at(tx.now)
  holding = Holding { title: desk.title, first_path: path, file, size, since, added_by: tx.user_id }
  id = tx.new_id()
  state.holdings.insert(id, holding)
  Placed { id, holding, is_new: true }
}

fn path_taken() -> error.Error {
  error.conflict("another file is at that path, so release it first", code: "path_taken")
}

// Other writers wait for a change, so a larger folder takes several requests.
const batch_size = 1_000

// Freeing space begins with a release, so a small one may use the store's reserve on a full disk.
// A large folder would use it all up, before anything had been deleted.
const batch_size_when_full = 100

pub data Progress is Json { done: Int, remaining: Int }

pub fn release(edit state: State, edit tx: Tx, desk: Desk, selection: Selection) -> Progress {
  now = state.time_at(tx.now)
  ids = held(state, desk, selection).limit(batch_size).keys()
  for id in ids {
    invariant state.agrees_before(old state, (old state).time_at(tx.now))

    require_own(state, desk, id)
    _ = state.holdings.update(id, holding => holding.move_to_trash(now, tx.user_id))
  }

  if ids.size <= batch_size_when_full { tx.allow_when_full() }
  Progress { done: ids.size, remaining: held(state, desk, selection).count() }
}

// A move begins no holding, so it uses none of the allowance.
pub fn move(
  edit state: State,
  edit tx: Tx,
  desk: Desk,
  from: Selection,
  to: Selection,
) -> Progress {
  // No title gains or loses a day of any file, and nothing else that's billed from is touched.
  claim has_same_days(state, old state) and has_same_terms(state, old state)

  // No picture is lost or sent to the trash, and no holding is begun.
  claim holds_all_of(state, old state) and identical(state.contents, (old state).contents)
  claim changes_only_held(state, old state, desk.title)

  if paths.is_folder(from) != paths.is_folder(to) {
    fail error.bad_request("a file moves to a file's path, and a folder to a folder's")
  }

  if paths.overlap(from, to) {
    fail error.bad_request("the paths are the same, or one is inside the other")
  }

  if not paths.fits_in_url(to) { fail bad_new_path() }

  // Every new path is made first, since a bad one is refused ahead of one that's taken.
  batch = held(state, desk, from).limit(batch_size).to_list().map(((id, holding)) => {
    (id, paths.after_move(holding.path(), from, to) else fail bad_new_path())
  })

  for (id, path) in batch {
    invariant tx.now == old tx.now
    invariant state.agrees_before(old state, (old state).time_at(tx.now))
    invariant state.agrees_before(old state, tx.now)
    invariant state.keeps_moves_before(old state, (old state).month_at(tx.now))
    invariant changes_only_held(state, old state, desk.title)
    invariant has_same_days(state, old state)
    invariant holds_all_of(state, old state)

    move_one(edit state, edit tx, desk, id, path)
  }

  Progress { done: batch.size, remaining: held(state, desk, from).count() }
}

// What `move` claims leaves every title's usage and charge as they were, in any month.
pub proof fn a_move_changes_no_charge(
  before: State,
  after: State,
  title: Str,
  tariff: Tariff,
  last: Date,
) {
  require has_same_days(after, before) and changes_only_held(after, before, title)
  require agrees_on_sizes(before)

  claim if ledger.itemize(before, tariff, last) returns first
      and ledger.itemize(after, tariff, last) returns second {
    ledger.are_alike(first.bill, second.bill)
  }

  // Neither history has a day that the other lacks.
  other_days_add_nothing(after, before, last)
  other_days_add_nothing(before, after, last)
  ledger.folders_and_order_change_nothing(before, after, tariff, last)
}

fn bad_new_path() -> error.Error {
  error.bad_request("a new path would be malformed or too long")
}

fn move_one(edit state: State, edit tx: Tx, desk: Desk, id: Str, to: FilePath) {
  claim state.agrees_before(old state, (old state).time_at(tx.now))
  claim state.keeps_moves_before(old state, (old state).month_at(tx.now))
  claim changes_only_held(state, old state, desk.title)
  claim has_same_days(state, old state)
  claim holds_all_of(state, old state)

  require_own(state, desk, id)
  var holding = state.holdings.get(id) else panic("holdings are never removed")
  if holding.stage is not :held { panic("a move takes only what's held") }
  if held_at(state, desk, to) is some((twin_id, twin)) {
    if twin.file != holding.file { fail path_taken() }
    now = state.time_at(tx.now)
    _ = state.holdings.update(twin_id, it => it.merge_into(holding, now, tx.user_id))
  }

  holding.moved_to = to
  state.holdings.put(id, holding)
  state.record_move(id, state.month_at(tx.now), Move { id: tx.new_id(), to })
}

pub fn empty_trash(edit state: State, edit tx: Tx, desk: Desk, selection: Selection) -> Progress {
  ids = trashed(state, desk, selection).limit(batch_size).keys()
  for id in ids {
    invariant state.agrees_before(old state, (old state).time_at(tx.now))

    require_own(state, desk, id)
    end(edit state, edit tx, id)
  }

  Progress { done: ids.size, remaining: trashed(state, desk, selection).count() }
}

// A proof doesn't know which keys `with_prefix` gives, so each row that it finds is tested.
fn require_own(state: State, desk: Desk, id: Str) {
  if state.holdings.get(id)?.title != desk.title { panic("a folder has only its title's holdings") }
}

pub fn restore_all(edit state: State, edit tx: Tx, desk: Desk, ids: [Text]) -> List<Placed> {
  var placed = List<Placed>()
  for id in ids {
    invariant tx.now == old tx.now
    invariant state.agrees_before(old state, (old state).time_at(tx.now))
    invariant state.agrees_before(old state, tx.now)

    // Each holding is as it was, or is one of the title's that has just begun or ended.
    invariant every other: Text {
      identical(state.holdings.row(other), (old state).holdings.row(other))
        or (state.holdings.row(other) is some(holding)
          and holding.title == desk.title
          and holding.can_follow((old state).holdings.row(other))
          and if (old state).holdings.row(other) is none {
            holding.since == (old state).time_at(tx.now) and placed.any(it => it.is_new)
          } else {
            holding.stage is :ended(_)
          })
    }

    placed.push(restore(edit state, edit tx, desk, id))
  }

  if placed.any(it => it.is_new) { require_within_allowance(state, desk, tx.now) }
  placed
}

fn restore(edit state: State, edit tx: Tx, desk: Desk, id: Str) -> Placed {
  holding = error.found(state.holdings.get(id))
  if holding.title != desk.title or not holding.can_be_restored(state.time_at(tx.now)) {
    fail error.not_found()
  }

  // The new holding comes first, or ending the old one could delete the file.
  placed = hold(edit state, edit tx, desk, holding.path(), holding.file)
  end(edit state, edit tx, id)
  placed
}

// The job that calls this acts for no editor.
pub fn expire(edit state: State, edit tx: Tx, id: Str) {
  if not has_expired(state.holdings.get(id), tx.now) { panic("only expired trash comes due") }
  end(edit state, edit tx, id)
}

// Takes a holding out of the trash, and deletes the file if that was the last to need it.
fn end(edit state: State, edit tx: Tx, id: Str) {
  var holding = state.holdings.get(id) else panic("holdings are never removed")
  holding.end(state.time_at(tx.now))
  state.holdings.put(id, holding)
  if not state.needs(holding.file) { state.contents.remove(holding.file) }
}

pub fn is_held(state: State, file: Str) -> Bool {
  state.holdings.count_by(it => it.held_file, file) > 0
}

pub fn held_at(state: State, desk: Desk, path: Str) -> (Text, Holding)? {
  state.holdings.find(it => it.held_path, (desk.title, path))
}

pub type ByPath = store.Iter<Text, Holding, store.InMemory, store.ByIndex<(Text, Text)>>

pub fn held(state: State, desk: Desk, selection: Selection) -> ByPath {
  narrow(state.holdings.all_by(it => it.held_path), desk, selection)
}

pub fn trashed(state: State, desk: Desk, selection: Selection) -> ByPath {
  narrow(state.holdings.all_by(it => it.trash_path), desk, selection)
}

fn narrow(take all: ByPath, desk: Desk, selection: Selection) -> ByPath {
  key = (desk.title, selection)
  if paths.is_folder(selection) { all.with_prefix(key) } else { all.from(key).through(key) }
}

pub fn contents(state: State, file: Str) -> attachments.File {
  state.contents.get(file) else panic("a file that's in use is stored")
}
