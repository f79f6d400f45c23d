// Compares statements with the slow model.
import csv
import server/saved_state
import ./access
import ./closing
import ./driver { apply, play, time_of }
import ./library
import ./lines_csv
import ./slow_model {
  ModelBill, Pause, Place, Prices, Scope, Step, Title, Trip, at_hour, dollars, end_of_april, months,
}

fn expect_figures(bill: Bill, expected: ModelBill, prices: Prices, days_in_month: Int) {
  charges = bill.charges.map(charge => (charge.title, charge.usage, charge.amount.units))
  expect (bill.total.units, charges) == (expected.cents, expected.charges)

  shown = Figures.of(bill)
  expect shown.list_total.units == expected.list_cents
  expect shown.volume_discount.units == expected.list_cents - expected.cents
  expect shown.days.map(day => (day.bytes, day.cost))
    == expected.bytes.map(bytes => (bytes, dollars(prices.cost(bytes) / days_in_month / 1_000)))
  for at, (title, used, cents) in expected.charges {
    shares = expected.shares.filter(it => it.title.name == title)
    charge = shown.charges[at]
    expect charge.files == Set.of(shares.map(it => it.picture)).size
    expect charge.usage == dollars(used)
    expect charge.trash_usage == dollars(shares.filter(it => it.is_trash).sum(it => it.cost))
    expect charge.rounding == dollars(i128(cents) * 10_000_000_000 - used)
  }
}

test "statements and their lines agree with the model" (steps: List<Step>) {
  expect_statements(steps)
}

fn expect_statements(steps: [Step]) {
  (state, played) = play(steps)
  var model = played
  model.pass_until(end_of_april)
  for (month, first_day, days) in months {
    made = closing.draft(state, YearMonth { year: 2028, month })
    expected = model.bill(model.prices(month), first_day, days, days)
    expect_figures(made.bill, expected, model.prices(month), days)
    for at, charge in made.bill.charges {
      title = Title.from_name(charge.title) else panic("that's a title")
      expect csv.rows(made.lines[at].utf8_lossy(), ',')[1..]
        == model.lines(expected, title, first_day, model.left[first_day + days - 1])
    }
  }
}

// Few generated histories move a file onto its twin, or move one of several copies. In these, one
// title has two pictures in its four places.
type Errand = upload(Place, Bool) | move(Trip) | release(Scope) | empty_trash | pause(Pause)

fn steps_for(errands: [Errand]) -> List<Step> {
  start: List<Errand> = [:upload(:a1, true), :upload(:a2, false), :upload(:b1, true)]
  steps: List<Step> = (start + errands).map(errand => match errand {
    :upload(place, is_fox) => Step.upload(:vogue, place, if is_fox { :fox } else { :owl })
    :move(trip) => Step.move(:vogue, trip)
    :release(scope) => Step.release(:vogue, scope)
    :empty_trash => Step.empty_trash(:vogue, :root)
    :pause(pause) => Step.pause(pause)
  })

  [Step.upload(:wired, :a1, :fox)] + steps
}

test "they agree when a title keeps moving the same pictures" (errands: List<Errand>) {
  expect_statements(steps_for(errands))
}

fn bills(state: State) -> List<Figures> {
  months.map(
    ((month, _, _)) => Figures.of(closing.draft(state, YearMonth { year: 2028, month }).bill)
  )[..]
}

fn held_files(state: State) -> Set<(Text, Text)> {
  Set.of(
    state.holdings.all().values().filter(it => it.stage is :held).map(it => (it.title, it.file))
  )
}

type Hour = Int where 0 <= it < end_of_april

test "a move changes no bill and loses no picture, whatever the clock says" (
  errands: List<Errand>,
  hour: Hour,
) {
  (before, _) = play(steps_for(errands))
  for trip in Trip.all {
    var after = copy before
    apply(edit after, :move(:vogue, trip), hour)
    expect bills(after) == bills(before) and held_files(after) == held_files(before)
  }
}

type DayOfMonth = Int where 1 <= it <= 31

test "a month that's partly over agrees with the model" (steps: List<Step>, today: DayOfMonth) {
  (state, played) = play(steps)
  var model = played
  model.pass_until(end_of_april)
  for (month, first_day, days) in months {
    last = Date { year: 2028, month, day: min(today, days) }
    itemized = itemize(state, tariff_for(state, last.year_month()), last)
    expected = model.bill(model.prices(month), first_day, last.day, days)
    expect_figures(itemized.bill, expected, model.prices(month), days)
    for title in Title.all {
      lines = itemized.lines.get(title.name) else []
      text = lines_csv.for_first_days(state, title.name, last, lines)
      expect csv.rows(text, ',')[1..]
        == model.lines(expected, title, first_day, model.left[first_day + days - 1])
    }
  }
}

test "the current month's lines agree with the model, and lead to any picture that's held" (
  errands: List<Errand>,
) {
  (state, model) = play(steps_for(errands))
  now = time_of(state, model.hour)
  today = time.date(now)
  itemized = itemize(state, driver.tariff_of(:discounted), today)
  text = lines_csv.for_month_so_far(state, "vogue", now, itemized.lines.get("vogue") else [])
  rows = csv.rows(text, ',')[1..]

  desk = access.desk_in(state, saved_state.fake_tx("ann", now, 0), "vogue")
  for row in rows {
    if held_files(state).has(("vogue", row[0])) {
      expect library.held_at(state, desk, row[1])?.1.file == row[0]
    }
  }

  first_day = model.hour / 24 - (today.day - 1)
  expected = model.bill(:discounted, first_day, today.day, today.year_month().last_day().day)
  expect rows == model.lines(expected, :vogue, first_day, model.copies)
}
