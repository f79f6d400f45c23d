// The routes for the supplier's invoices.
import json { Json }
import time { YearMonth }
import server/http { Request, Response, SignedIn, Staff }
import server/verbs { Verbs }
import ./access
import ./closing
import ./figures { Figures }
import ./invoice { Entry, Invoice }
import ./ledger
import ./limits { whole_library }
import ./money { Usd }
import ./settlement { Correction }
import ./state { State, database }

pub fn add_routes(edit router: http.Router<Text>) {
  router.with(whole_library, group => group.write("PUT /invoices/:month", set))
  router.read("GET /invoices/:month", list)
}

data EntryView is Json { amount: Usd, reference: Text, entered_at: Moment, billed_in: YearMonth }
data Entries is Json { entries: List<EntryView> }

fn view(state: State, month: YearMonth) -> Entries {
  entries = state.entries.all_with_key(it => it.month, month).map(row => {
    entry = row.value()
    EntryView {
      amount: entry.invoice.amount,
      reference: entry.invoice.reference,
      entered_at: entry.entered_at,
      billed_in: entry.billed_in,
    }
  })

  Entries { entries }
}

fn set(caller: Staff<Text>, request: Request, month: YearMonth, invoice: Invoice) -> Response {
  now = Clock.now()
  figures = database.read(request, state => figures_to_divide(state, month, now))
  database.write(request, caller, (state, tx) => {
    enter(edit state, month, invoice, figures, tx.now)
    http.json_of(200, view(state, month))
  })
}

// For an open month, this takes too long to do inside a change.
fn figures_to_divide(state: State, month: YearMonth, now: Moment) -> Figures {
  if state.statements.get(month) is some(closed) { return closed.figures }
  closing.require_over(month, state.time_at(now))
  Figures.of(ledger.itemize(state, ledger.tariff_for(state, month), month.last_day()).bill)
}

// `figures` were read before this change. If the month has been closed since, its statement's are
// used instead. A tariff that has been set since counts as one that came after this entry.
fn enter(edit state: State, month: YearMonth, invoice: Invoice, figures: Figures, now: Moment) {
  closed = state.statements.get(month)?.figures
  split = (closed else figures).split(invoice)
  latest = state.invoice_for(month)
  if latest == some(invoice) { return }

  entry = Entry {
    month,
    invoice,
    entered_at: state.time_at(now),
    billed_in: if closed is none { month } else { state.month_at(now) },
    correction: closed.map(
      shown => Correction(month, invoice.reference, shown.split(latest), split)
    ),
  }

  state.entries.insert(state.entries.size(), entry)
}

fn list(caller: SignedIn<Text>, request: Request, month: YearMonth) -> Entries {
  database.read(request, state => {
    access.require_insider(state, caller)
    view(state, month)
  })
}
