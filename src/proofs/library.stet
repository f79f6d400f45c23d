// A lemma for the claims in library.stet.
part of library

proof fn other_days_add_nothing(state: State, other: State, last: Date) {
  require has_all_days_of(state, other)
  require every a in ledger.history(other) {
    every b in ledger.history(state) { a.file != b.file or a.size == b.size }
  }

  claim ledger.adds_nothing(ledger.history(other), ledger.history(state), last)

  prove every holding: Holding {
    every day in 0..31 {
      holding.standing_on(day, last)
        == if day < last.day {
          holding.standing(last.with_day(day + 1).start_of_day())
        } else {
          :absent
        }
    }
  }
}
