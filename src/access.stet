// Who may do what. Handlers don't test the caller themselves, apart from asking for `Staff`.
import error
import server/http { SignedIn }
import server/saved_state { Tx }
import ./state { State, administrator }

// A title that the caller edits. Everything that reads or changes a title's folders takes one.
pub check Desk { pub readonly title: Text }

pub fn desk(state: State, caller: SignedIn<Text>, title: Str) -> Desk {
  desk_of(state, caller.id, title)
}

// The same inside a change, whose user a handler can't set.
pub fn desk_in(state: State, tx: Tx, title: Str) -> Desk { desk_of(state, tx.user_id, title) }

fn desk_of(state: State, member: Str, title: Str) -> Desk {
  claim succeeds == state.edits(member, title)
  claim if succeeds { result.title == title }

  if not state.edits(member, title) { fail error.forbidden("you aren't an editor of that title") }
  Desk { title }
}

// What the titles have in common is for administrators and the editors of any title.
pub fn require_insider(state: State, caller: SignedIn<Text>) {
  if caller.role < administrator and state.seats.count_under(caller.id) == 0 {
    fail error.forbidden("you aren't an editor of any title")
  }
}

// The details behind a title's charges are for its editors and administrators.
pub fn may_audit(state: State, caller: SignedIn<Text>, title: Str) -> Bool {
  caller.role >= administrator or state.edits(caller.id, title)
}

pub fn require_auditor(state: State, caller: SignedIn<Text>, title: Str) {
  if not may_audit(state, caller, title) {
    fail error.forbidden("you aren't an editor of that title")
  }

  _ = error.found(state.titles.get(title))
}
