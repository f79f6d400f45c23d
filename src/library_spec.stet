// What a move has to leave as it was, as terms for claims. None of this is built.
part of library

// The store checks each new holding's size against its file's.
spec fn agrees_on_sizes(state: State) -> Bool {
  every a in ledger.history(state) {
    every b in ledger.history(state) { a.file != b.file or a.size == b.size }
  }
}

spec fn has_same_terms(state: State, earlier: State) -> Bool {
  identical(state.tariffs, earlier.tariffs)
    and identical(state.entries, earlier.entries)
    and identical(state.statements, earlier.statements)
}

// Each title has the same files on the same days, at whatever paths.
spec fn has_same_days(state: State, earlier: State) -> Bool {
  has_all_days_of(state, earlier) and has_all_days_of(earlier, state)
}

spec fn has_all_days_of(state: State, other: State) -> Bool {
  every id: Text {
    every start: Moment {
      if other.holdings.row(id) is some(theirs) and theirs.standing(start) is not :absent {
        any own_id: Text {
          state.holdings.row(own_id) is some(own)
            and own.title == theirs.title
            and own.file == theirs.file
            and own.standing(start).rank >= theirs.standing(start).rank
        }
      }
    }
  }
}

// Each title still holds every file that it held.
spec fn holds_all_of(state: State, earlier: State) -> Bool {
  every id: Text {
    if earlier.holdings.row(id) is some(was) and was.stage is :held {
      any other: Text {
        state.holdings.row(other) is some(holding)
          and holding.stage is :held
          and holding.title == was.title
          and holding.file == was.file
      }
    }
  }
}

// Each holding is as it was, or is one that the title held, and that hasn't gone to the trash.
spec fn changes_only_held(state: State, earlier: State, title: Str) -> Bool {
  every id: Text {
    identical(state.holdings.row(id), earlier.holdings.row(id))
      or (state.holdings.row(id) is some(holding)
        and earlier.holdings.row(id) is some(was)
        and was.title == title
        and was.stage is :held
        and holding.stage is not :in_trash(_)
        and holding.can_follow(was))
  }
}
