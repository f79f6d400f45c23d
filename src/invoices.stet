// The routes for the supplier's invoices.
import error
import json { Json }
import time { YearMonth }
import server/http { Request, Response, SignedIn, Staff }
import server/verbs { Verbs }
import ./access
import ./invoice { Entry, Invoice }
import ./ledger
import ./money { Usd }
import ./state { State, database }
import ./statements { whole_library }

pub fn add_routes(edit router: http.Router<Text>) {
  router.with(whole_library, group => group.write("PUT /invoices/:month", set))
  router.read("GET /invoices/:month", list)
}

data EntryView is Json { amount: Usd, reference: Text, entered_at: Moment, billed_in: YearMonth }
data Entries is Json { entries: List<EntryView> }

fn view(state: State, month: YearMonth) -> Entries {
  entries = state.entries.all_with_key(it => it.month, month).map(row => {
    entry = row.value()
    EntryView {
      amount: entry.invoice.amount,
      reference: entry.invoice.reference,
      entered_at: entry.entered_at,
      billed_in: entry.billed_in,
    }
  })

  Entries { entries }
}

fn set(caller: Staff<Text>, request: Request, month: YearMonth, invoice: Invoice) -> Response {
  now = Clock.now()
  had_usage = database.read(request, state => has_usage(state, month, now))
  database.write(request, caller, (state, tx) => {
    enter(edit state, month, invoice, had_usage, tx.now)
    http.json_of(200, view(state, month))
  })
}

// Fails unless the month is over and has a tariff. This takes too long to do inside a change.
fn has_usage(state: State, month: YearMonth, now: Moment) -> Bool {
  ledger.require_over(month, state.time_at(now))
  bill = ledger.itemize(state, ledger.tariff_for(state, month), month.last_day()).bill
  bill.charges.any(charge => charge.usage > 0)
}

// A tariff that was set since `had_usage` was found counts as one that came after this entry.
fn enter(edit state: State, month: YearMonth, invoice: Invoice, had_usage: Bool, now: Moment) {
  if state.statements.has(month) { fail error.conflict("that month is closed", code: "closed") }
  invoice.require_divisible(had_usage)
  if state.invoice_for(month) == some(invoice) { return }
  entry = Entry { month, invoice, entered_at: state.time_at(now), billed_in: month }
  state.entries.insert(state.entries.size(), entry)
}

fn list(caller: SignedIn<Text>, request: Request, month: YearMonth) -> Entries {
  database.read(request, state => {
    access.require_insider(state, caller)
    view(state, month)
  })
}
