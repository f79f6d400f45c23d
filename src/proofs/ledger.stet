// Lemmas for the claims in ledger.stet.
part of ledger

spec fn rows_of(state: State, ids: [Text]) -> [Holding] {
  claim if every id in ids { state.holdings.row(id) is not none } {
    result.size == ids.size and every at, id in ids { state.holdings.row(id) == result[at] }
  }

  id = ids.last() else return []
  row = state.holdings.row(id) else return []
  rows_of(state, ids[..ids.size - 1]) + [row]
}

proof fn lines_are_for_own_days(
  lines: List<Line>,
  title: Str,
  files: [FileUse],
  bill: Bill,
  holdings: [Holding],
  last: Date,
) {
  require are_uses_through(files, holdings, last) and bill.days.size == last.day
  require billing.has_lines(lines, title, files, bill.days, bill.period)

  claim every line in lines { is_for_own_days(line, title, holdings, last) }

  paid = files.filter(file => billing.pays_for(file, title, bill.days.size))
  prove every at, line in lines { is_for_own_days(line, title, holdings, last) } by {
    line_is_for_own_days(line, title, paid[at], bill, holdings, last)
  }
}

proof fn line_is_for_own_days(
  line: Line,
  title: Str,
  file: FileUse,
  bill: Bill,
  holdings: [Holding],
  last: Date,
) {
  require has_best_standings(file, holdings, (holding, day) => holding.standing_on(day, last))
  require line.is_for(file, title, last.day, bill.days, bill.period)
  require billing.pays_for(file, title, last.day)

  claim is_for_own_days(line, title, holdings, last)

  prove every day in 0..last.day {
    (file.role(title, day) is :alone | :sharing)
      == had(holdings, title, file.id, :holding, day, last)
  }

  prove every day in 0..last.day {
    if file.role(title, day) is :in_trash { had(holdings, title, file.id, :in_trash, day, last) }
  }
}
