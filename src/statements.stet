// The routes for monthly statements.
import error
import json { Json }
import time { Date, YearMonth }
import server/http { Request, Response, SignedIn }
import server/verbs { Verbs }
import ./access
import ./billing { Bill }
import ./ledger
import ./money { Usd, in_dollars }
import ./state { database }
import ./tariff { Tariff }

// For routes that go through the whole library.
pub const whole_library = http.Options { time_limit: 5m, memory: 4 << 30 }

pub fn add_routes(edit router: http.Router<Text>) {
  router.with(whole_library, group => {
    group.read("GET /statements/:month", show)
    group.read("GET /statements/:month/titles/:title", show_lines)
  })
}

data DayView is Json { date: Date, bytes: Int, cost: Text }

// `usage` is the total of the title's lines, and with `rounding` it makes `amount` exactly.
data ChargeView is Json {
  title: Text,
  files: Int,
  usage: Text,
  trash_usage: Text,
  rounding: Text,
  amount: Usd,
}

data StatementView is Json {
  month: YearMonth,
  tariff: Tariff,
  list_total: Usd,
  volume_discount: Usd,
  total: Usd,
  charges: List<ChargeView>,
  days: List<DayView>,
}

fn view(month: YearMonth, tariff: Tariff, bill: Bill) -> StatementView {
  claim result.total == bill.total
  claim result.charges.sum(charge => charge.amount.units) == result.total.units

  charges = bill.charges.map(charge => ChargeView {
    title: charge.title,
    files: charge.files,
    usage: in_dollars(charge.usage),
    trash_usage: in_dollars(charge.trash_usage),
    rounding: in_dollars(i128(charge.amount.units) * money.picodollars_per_cent - charge.usage),
    amount: charge.amount,
  })

  days = List.filled_by(bill.days.size, at => {
    day = bill.days[at]
    cost = in_dollars(day.share(day.bytes, 1, bill.period))
    DayView { date: month.first_day().with_day(at + 1), bytes: day.bytes, cost }
  })

  volume_discount = bill.list_total - bill.total
  StatementView {
    month,
    tariff,
    list_total: bill.list_total,
    volume_discount,
    total: bill.total,
    charges,
    days,
  }
}

// The current month is billed through today.
fn last_billed_day(month: YearMonth, today: Date) -> Date {
  if today < month.first_day() { fail error.not_found("that month hasn't begun") }
  if today < month.last_day() { today } else { month.last_day() }
}

fn show(caller: SignedIn<Text>, request: Request, month: YearMonth) -> StatementView {
  today = time.date(Clock.now())
  database.read(request, state => {
    access.require_insider(state, caller)
    last = last_billed_day(month, today)
    tariff = ledger.tariff_for(state, month)
    view(month, tariff, ledger.itemize(state, tariff, last).bill)
  })
}

fn show_lines(caller: SignedIn<Text>, request: Request, month: YearMonth, title: Str) -> Response {
  today = time.date(Clock.now())
  text = database.read(request, state => {
    access.require_auditor(state, caller, title)
    last = last_billed_day(month, today)
    itemized = ledger.itemize(state, ledger.tariff_for(state, month), last)
    ledger.lines_as_csv(state, title, last, itemized.lines.get(title) else [])
  })

  http.user_file_download("text/csv", "{title}-{month}.csv", text.into_bytes())
}
