// Compares dues with a slow model that's written from the rules for invoices. It takes each month's
// usage from slow_model.tests, and shares no code with the statements.
import error
import server/attachments
import ./closing
import ./driver { play, tariff_of, try_change }
import ./invoice { InvoiceAmount }
import ./slow_model { Model, Month, Prices, Step, end_of_may }

table Sum | amount: InvoiceAmount {
  nothing | 0
  cent    | 0.01
  small   | 14.10
  larger  | 14.11
  largest | 1_000_000_000
}

type Label = a | b
type Today = Int where 2 <= it <= 5

// The clock may go either way, and always stops at the start of a month.
type Action = enter(Month, Sum, Label) | close(Month) | set_clock(Today) | set_tariff(Month, Prices)

fn in_2028(month: Int) -> YearMonth { YearMonth { year: 2028, month } }

data Entered { month: Int, cents: Int, label: Label, billed_in: Int }

// `closed` has the prices that each month was closed at.
data Books {
  history: Model,
  today: Int = 4,
  entries: List<Entered> = [],
  closed: Map<Int, Prices> = Map(),
}

fn Books.current(self) -> Int { max(@today, (@closed.keys().max() else 0) + 1) }

fn Books.shares(self, month: Int, invoice: Entered?) -> List<(Text, Int)>? {
  @history.shares(month, @closed.get(month) else @history.prices(month), invoice?.cents)
}

fn Books.own_invoice(self, month: Int) -> Entered? {
  @entries.last_where(it => it.month == month and it.billed_in == month)
}

// Returns false if the action is refused.
fn Books.apply(edit self, action: Action) -> Bool {
  match action {
    :enter(month, sum, label) => {
      billed_in = if @closed.has(month) { @current() } else { month }
      entry = Entered { month, cents: sum.amount.units, label, billed_in }
      if month >= @current() or @shares(month, entry) is none { return false }
      latest = @entries.last_where(it => it.month == month)
      if latest?.cents != entry.cents or latest?.label != label { @entries.push(entry) }
    }
    :close(month) => if not @closed.has(month) {
      if month >= @today or @shares(month, @own_invoice(month)) is none { return false }
      @closed[month] = @history.prices(month)
    }
    :set_clock(today) => @today = today
    :set_tariff(month, prices) => @history.tariffs[month] = prices
  }

  true
}

// A correction's month, reference, amount and parts.
type Corrected = (Int, Text, Int, List<(Text, Int)>)

fn Books.corrections(self, billed_in: Int) -> List<Corrected> {
  var found = List<Corrected>()
  for at, entry in @entries {
    if entry.billed_in != billed_in or entry.month == billed_in { continue }
    earlier = @entries[..at].last_where(it => it.month == entry.month)
    before = @shares(entry.month, earlier) else panic("it was accepted")
    after = @shares(entry.month, entry) else panic("it was accepted")
    parts = after.map(((title, cents)) => (title, cents - cents_of(before, title)))
    amount = entry.cents - before.sum(it => it.1)
    found.push((entry.month, entry.label.name, amount, parts.filter(it => it.1 != 0)))
  }

  found
}

fn cents_of(amounts: [(Text, Int)], title: Str) -> Int {
  amounts.filter(it => it.0 == title).sum(it => it.1)
}

// Acts as the routes do, and returns false if the action is refused.
fn apply(edit state: State, action: Action, today: Int) -> Bool {
  now = in_2028(today).first_day().start_of_day()
  try_change(edit state, now, (after, _) => attempt(edit after, action, now))
}

fn attempt(edit state: State, action: Action, now: Moment) {
  match action {
    :enter(month, sum, label) => {
      figures = figures_to_divide(state, in_2028(month), now)
      invoice = Invoice { amount: sum.amount, reference: label.name }
      enter(edit state, in_2028(month), invoice, figures, now)
    }
    :close(month) => {
      draft = closing.draft(state, in_2028(month))
      _ = closing.close(edit state, draft, draft.lines.map(_ => attachments.fake_file()), now)
    }
    :set_clock(_) => {}
    :set_tariff(month, prices) => state.tariffs.put(in_2028(month), tariff_of(prices))
  }
}

fn shown_figures(state: State, month: YearMonth) -> Figures {
  state.statements.get(month)?.figures
    else ledger.figures_for(state, month, closing.draft(state, month).bill)
}

fn expect_statement(state: State, books: Books, month: Int) {
  invoice = books.own_invoice(month)
  shares = books.shares(month, invoice) else {
    expect shown_figures(state, in_2028(month)) fails error.Error { status: 409, .. }
    return
  }

  shown = shown_figures(state, in_2028(month)).settlement else panic("it's a new statement")
  expect shown.invoice.map(it => (it.amount.units, it.reference))
    == invoice.map(it => (it.cents, copy it.label.name))

  corrections = books.corrections(month)
  expect shown.corrections.map(it => {
    (
      Int(it.month.month),
      it.reference,
      it.amount.units,
      it.parts.map(part => (part.title, part.amount.units)),
    )
  }) == corrections

  parts = corrections.flat_map(it => it.3)
  titles = Set.of((shares + parts).map(it => it.0)).keys().sorted()
  expect shown.dues.map(it => (it.title, it.share.units, it.corrections.units, it.due.units))
    == titles.map(title => {
      (title, cents_of(shares, title), cents_of(parts, title), cents_of(shares + parts, title))
    })

  expect shown.total_due.units == (shares + parts).sum(it => it.1)
}

// Few generated histories have three titles that pay, so half of the runs begin with one.
const busy: List<Step> = [
  :upload(:wired, :a1, :yak),
  :upload(:vogue, :a1, :owl),
  :pause(:long),
  :release(:wired, :root),
  :empty_trash(:wired, :root),
  :upload(:elle, :a1, :owl),
]

test "dues agree with the model, and each title pays its share of the latest invoices" (
  is_busy: Bool,
  steps: List<Step>,
  actions: List<Action>,
) {
  (played, history) = play(if is_busy { busy + steps } else { steps })
  var state = played, books = Books { history }
  books.history.pass_until(end_of_may)
  for action in actions {
    expect apply(edit state, action, books.today) == books.apply(action)
  }

  for month in 1..=5 { expect_statement(state, books, month) }

  var unpaid = List<(Text, Int)>()
  for month in 1..=5 {
    latest = books.entries.last_where(it => it.month == month)
    unpaid.append(books.shares(month, latest) else return)
    for due in shown_figures(state, in_2028(month)).settlement?.dues else [] {
      unpaid.push((due.title, -due.due.units))
    }
  }

  for (title, _) in unpaid { expect cents_of(unpaid, title) == 0 }
}
