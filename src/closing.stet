// Closes a month, in two steps: drafting its statement, and then saving that.
import error
import time { YearMonth }
import server/attachments
import ./billing { Bill }
import ./ledger
import ./lines_csv
import ./state { State, Statement, end_of }
import ./tariff { Tariff }

// A month's statement, worked out but not yet saved. `lines` has a CSV for each of the charges.
pub data Draft {
  month: YearMonth,
  revision: Int,
  tariff: Tariff,
  bill: Bill,
  lines: List<List<u8>>,
}

pub fn draft(state: State, month: YearMonth) -> Draft {
  tariff = ledger.tariff_for(state, month)
  itemized = ledger.itemize(state, tariff, month.last_day())
  lines = itemized.bill.charges.map(charge => {
    lines_csv.for_whole_month(state, charge.title, month, itemized.lines[charge.title]).into_bytes()
  })

  Draft { month, revision: state.revision_through(month), tariff, bill: itemized.bill, lines }
}

// A draft takes too long to make inside a change, so this checks that what it was made from still
// stands. `files` are the draft's lines. If the month has been closed meanwhile, that statement
// wins. Invoices aren't part of a draft, so that one which came after it isn't missed.
pub fn close(edit state: State, draft: Draft, files: [attachments.File], now: Moment) -> Statement {
  if state.statements.get(draft.month) is some(earlier) { return earlier }
  require_over(draft.month, now)
  if state.revision_through(draft.month) != draft.revision
      or ledger.tariff_for(state, draft.month) != draft.tariff {
    fail error.conflict(
      "the month changed while it was being closed, so try again",
      code: "changed",
    )
  }

  var lines = Map<Text, attachments.File>()
  for at, charge in draft.bill.charges { lines.put(charge.title, files[at]) }
  statement = Statement {
    tariff: draft.tariff,
    figures: ledger.figures_for(state, draft.month, draft.bill),
    lines,
    blank_lines: lines_csv.blank(),
    closed_at: now,
  }

  state.statements.insert(draft.month, statement)
  statement
}

pub fn require_over(month: YearMonth, now: Moment) {
  if now < end_of(month) {
    fail error.conflict("that month isn't over", code: "not_over")
  }
}
