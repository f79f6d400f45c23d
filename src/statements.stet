// The routes for monthly statements.
import error
import json { Json }
import time { Date, YearMonth }
import server/attachments
import server/http { Request, SignedIn, Staff }
import server/rules
import server/verbs { Verbs }
import ./access
import ./closing
import ./figures { ChargeFigures, Figures }
import ./invoice { Invoice }
import ./ledger
import ./limits { whole_library }
import ./lines_csv
import ./money { Usd }
import ./settlement { Correction, Due }
import ./state { Statement, database, end_of }
import ./tariff { Tariff }

pub fn add_routes(edit router: http.Router<Text>) {
  router.read("GET /statements", list_closed)
  router.with(whole_library, group => {
    group.read("GET /statements/:month", show)
    group.stream("GET /statements/:month/titles/:title", show_lines)
    group.write("POST /statements/:month/close", close)
  })
}

data DayView is Json { date: Date, bytes: Int, cost: Text }

type Status = open | closed

data StatementView is Json {
  month: YearMonth,
  status: Status,
  closed_at: Moment?,
  tariff: Tariff,
  list_total: Usd,
  volume_discount: Usd,
  total: Usd,
  charges: List<ChargeFigures>,
  days: List<DayView>,

  // A month that was closed before there were invoices is sent without these.
  invoice: Invoice?,
  corrections: List<Correction>?,
  dues: List<Due>?,
  total_due: Usd?,
}

// This only copies the figures. Anything that it worked out could change for a closed month.
fn view(month: YearMonth, tariff: Tariff, figures: Figures, closed_at: Moment?) -> StatementView {
  claim result.shows(figures) and result.tariff == tariff and result.closed_at == closed_at
  claim result.charges.sum(charge => charge.amount.units) == result.total.units

  days = List.filled_by(figures.days.size, at => {
    day = figures.days[at]
    DayView { date: month.first_day().with_day(at + 1), bytes: day.bytes, cost: day.cost }
  })

  StatementView {
    month,
    status: if closed_at is none { :open } else { :closed },
    closed_at,
    tariff,
    list_total: figures.list_total,
    volume_discount: figures.volume_discount,
    total: figures.total,
    charges: figures.charges,
    days,
    invoice: figures.settlement?.invoice,
    corrections: figures.settlement?.corrections,
    dues: figures.settlement?.dues,
    total_due: figures.settlement?.total_due,
  }
}

spec fn StatementView.shows(self, figures: Figures) -> Bool {
  @list_total == figures.list_total
    and @volume_discount == figures.volume_discount
    and @total == figures.total
    and @charges == figures.charges
    and @invoice == figures.settlement?.invoice
    and @corrections == figures.settlement?.corrections
    and @dues == figures.settlement?.dues
    and @total_due == figures.settlement?.total_due
    and @days.size == figures.days.size
    and every at, day in figures.days {
      @days[at].bytes == day.bytes and @days[at].cost == day.cost
    }
}

fn closed_view(month: YearMonth, closed: Statement) -> StatementView {
  claim result.shows(closed.figures) and result.tariff == closed.tariff

  view(month, closed.tariff, closed.figures, closed.closed_at)
}

// The current month is billed through today.
fn last_billed_day(month: YearMonth, today: Date) -> Date {
  if today < month.first_day() { fail error.not_found("that month hasn't begun") }
  if today < month.last_day() { today } else { month.last_day() }
}

fn show(caller: SignedIn<Text>, request: Request, month: YearMonth) -> StatementView {
  today = time.date(Clock.now())
  database.read(request, state => {
    access.require_insider(state, caller)
    if state.statements.get(month) is some(closed) { return closed_view(month, closed) }
    last = last_billed_day(month, today)
    tariff = ledger.tariff_for(state, month)
    bill = ledger.itemize(state, tariff, last).bill
    view(month, tariff, ledger.figures_for(state, month, bill), none)
  })
}

type Lines = file(attachments.File) | text(Text)

fn show_lines(
  caller: SignedIn<Text>,
  edit out: http.Stream,
  request: Request,
  month: YearMonth,
  title: Str,
) {
  now = Clock.now()
  lines = database.read(request, state => {
    access.require_auditor(state, caller, title)
    if state.statements.get(month) is some(closed) {
      if closed.lines.get(title) is some(file) { return Lines.file(file) }
      return Lines.text(closed.blank_lines)
    }

    last = last_billed_day(month, time.date(now))
    itemized = ledger.itemize(state, ledger.tariff_for(state, month), last)
    own = itemized.lines.get(title) else []
    if now < end_of(month) {
      Lines.text(lines_csv.for_month_so_far(state, title, now, own))
    } else {
      Lines.text(lines_csv.for_whole_month(state, title, month, own))
    }
  })

  name = "{title}-{month}.csv"
  match take lines {
    :file(file) =>
      attachments.send(request, database.upload_folder(), file, "text/csv", name, edit out)
    :text(text) => out.send(http.user_file_download("text/csv", name, text.into_bytes()))
  }
}

// The owner of statements' files, for the store's quotas. No title can have this id.
const statements_owner = "(statements)"

// Closing a month again returns the statement that it already has.
fn close(caller: Staff<Text>, request: Request, month: YearMonth) -> StatementView {
  if database.state().statements.get(month) is some(closed) { return closed_view(month, closed) }
  closing.require_over(month, Clock.now())
  draft = database.read(request, state => Frozen.of(closing.draft(state, month)))
  closed = attachments.create_many(
    rules.staff(caller),
    statements_owner,
    database.upload_folder(),
    draft.lines.map(text => text[..]),
    database,
    (state, tx, files) => closing.close(edit state, draft, files, tx.now),
  )

  closed_view(month, closed)
}

data ClosedMonth is Json { month: YearMonth, total: Usd, closed_at: Moment, total_due: Usd }
data ClosedMonths is Json { closed: List<ClosedMonth> }

fn list_closed(caller: SignedIn<Text>, request: Request) -> ClosedMonths {
  database.read(request, state => {
    access.require_insider(state, caller)
    closed = state.statements.all().map(row => {
      ClosedMonth {
        month: row.key(),
        total: row.value().figures.total,
        closed_at: row.value().closed_at,
        total_due: row.value().figures.total_due(),
      }
    })

    ClosedMonths { closed }
  })
}
