// Turns the stored history of holdings into a month's bill.
part ledger_spec, proofs/ledger, proofs/same_bill

import error
import time { Date, YearMonth }
import ./billing { Bill, Itemized, Line, Period }
import ./figures { Figures }
import ./holding { Holding }
import ./state { State }
import ./tariff { Tariff }
import ./usage { Calendar, DayIndex, FileUse, Standing }

pub fn tariff_for(state: State, month: YearMonth) -> Tariff {
  latest = state.tariffs.all().through(month).reversed().limit(1).values()
  latest.first() else fail error.conflict("that month has no tariff", code: "no_tariff")
}

// Bills the days from the start of a month through `last`.
pub fn itemize(state: State, tariff: Tariff, last: Date) -> Itemized {
  claim is_bill_of(result, history(state), tariff, last)

  // A title is billed for holding a file on just as many days as it held it, and for its trash on
  // no more days than it was there.
  claim every title, lines in result.lines {
    every line in lines { is_for_own_days(line, title, history(state), last) }
  }

  period = Period { days: last.day, days_in_month: last.year_month().last_day().day }
  files = file_uses(state, holding => holding.calendar_through(last))
  itemized = billing.itemize(tariff, period, files)
  prove every title, lines in itemized.lines {
    every line in lines { is_for_own_days(line, title, history(state), last) }
  } by {
    lines_are_for_own_days(lines, title, files, itemized.bill, history(state), last)
  }

  itemized
}

// A bill depends only on which titles had which files on which days. So more folders, or holdings
// that were made in another order, change no title's charge by even a leftover cent.
pub proof fn folders_and_order_change_nothing(a: State, b: State, tariff: Tariff, last: Date) {
  require adds_nothing(history(a), history(b), last) and adds_nothing(history(b), history(a), last)

  claim if itemize(a, tariff, last) returns first and itemize(b, tariff, last) returns second {
    are_alike(first.bill, second.bill)
  }

  prove every first: Itemized {
    every second: Itemized {
      if is_bill_of(first, history(a), tariff, last)
          and is_bill_of(second, history(b), tariff, last) {
        are_alike(first.bill, second.bill)
      }
    }
  } by {
    same_days_give_same_bill(first, second, history(a), history(b), tariff, last)
  }
}

// Groups the holdings by file, and leaves out those that `calendar_of` gives no days.
pub fn file_uses(state: State, calendar_of: fn(Holding) -> Calendar) -> List<FileUse> {
  claim are_uses_of(result, history(state), (holding, day) => calendar_of(holding)[day])

  // A proof only knows an index's order from a list.
  ids = state.holdings.all_by(it => it.file).keys()
  prove every id: Text { ids.has(id) == (state.holdings.row(id) is not none) }
  prove every j in 0..ids.size {
    every i in 0..j {
      state.holdings.row(ids[i]) is some(a)
        and state.holdings.row(ids[j]) is some(b)
        and a.file <= b.file
    }
  }

  spec rows = rows_of(state, ids)
  prove every j in 0..rows.size {
    every i in 0..j { rows[i].file <= rows[j].file }
  }

  prove every row in rows { history(state).has(row) }
  prove every row in history(state) { rows.has(row) }
  var files = List<FileUse>()
  for at, id in ids {
    invariant are_uses_of(files, rows[..at], (holding, day) => calendar_of(holding)[day])

    holding = state.holdings.get(id) else panic("an index has only stored rows")
    prove rows[..at + 1] == rows[..at] + [holding]
    calendar = calendar_of(holding)
    if usage.is_blank(calendar) { continue }
    if files.last()?.id != holding.file { files.push(FileUse(holding.file, holding.size)) }
    files[files.size - 1].add(holding.title, calendar)
  }

  files
}

// All that an open month's statement shows, given its bill.
pub fn figures_for(state: State, month: YearMonth, bill: Bill) -> Figures {
  Figures.of(bill).settled(state.invoice_for(month), state.corrections_billed_in(month))
}
