// Compares statements with a slow model that's written from README.md and shares no code with them.
// The model keeps no history. It notes who has what after every hour and every step.
import json
import tasks
import server/attachments
import server/saved_state
import ./access
import ./library
import ./state { Seat, administrator, empty_state }

pub type Title = elle | vogue | wired

pub table Picture | size: Size {
  empty           | 0
  fox             | 1_009
  owl             | 7_001
  yak             | 20_011
}

fn Picture.file(self) -> attachments.File { attachments.fake_file("x".repeat(@size)) }

pub table Place | path: Str {
  a1            | "/a/1"
  a2            | "/a/2"
  b1            | "/b/1"
  b2            | "/b/2"
}

pub table Trip | from: Str | to: Str {
  a1_to_a2     | "/a/1"    | "/a/2"
  a2_to_b1     | "/a/2"    | "/b/1"
  b1_to_a1     | "/b/1"    | "/a/1"
  a_to_b       | "/a/"     | "/b/"
  b_to_a       | "/b/"     | "/a/"
}

fn Trip.end_for(self, start: Place) -> Place? {
  if not start.path.starts_with(@from) { return none }
  Place.all.first_where(it => it.path == start.path.replace(@from, @to))
}

pub table Scope | path: Str {
  root          | "/"
  folder        | "/a/"
  one           | "/a/1"
}

pub table Pause | hours: Int {
  short         | 7
  day           | 24
  week          | 170
  long          | 500
}

pub type Step =
  | upload(Title, Place, Picture)
  | release(Title, Scope)
  | move(Title, Trip)
  | restore(Title)
  | empty_trash(Title, Scope)
  | pause(Pause)
  | set_tariff(Month, Prices)

pub type Month = Int where 1 <= it <= 4

fn at_hour(hour: Int) -> Moment {
  Date { year: 2028, month: 1, day: 25 }.start_of_day() + 1h * hour
}

// Copies are numbered in the order that they were put in place.
pub data Kept { number: Int, title: Title, place: Place, picture: Picture, released: Int? = none }

// `seen` has a day, a picture, a title, and whether that was in the trash. `places` has each
// copy on each of its days, and `left` has those that were there as each day ended.
pub data Model {
  hour: Int = 0,
  copies: List<Kept> = [],
  seen: Set<(Int, Picture, Title, Bool)> = Set(),
  places: Set<(Int, Kept)> = Set(),
  left: Map<Int, List<Kept>> = Map(),
  tariffs: Map<Int, Prices> = Map(),
}

fn Model.note(edit self) {
  for it in @copies {
    @seen.add((@hour / 24, it.picture, it.title, it.released is not none))
    @places.add((@hour / 24, it))
  }
}

fn Model.occupant(self, title: Title, place: Place) -> Picture? {
  @copies.first_where(
    it => it.title == title and it.place == place and it.released is none
  )?.picture
}

pub fn Model.pass(edit self, hours: Int) {
  for _ in 0..hours {
    if @hour % 24 == 23 { @left[@hour / 24] = @copies }
    @hour += 1
    @note()
    now = @hour
    @copies.retain(it => now - (it.released else now) < 30 * 24)
  }
}

pub fn Kept.is_in(self, title: Title, scope: Scope) -> Bool {
  @title == title and @place.path.starts_with(scope.path)
}

fn Model.move(edit self, title: Title, trip: Trip) {
  moving = @copies
    .filter(it => it.title == title and it.released is none and trip.end_for(it.place) is not none)
    .sorted_by(it => it.place.path)
    .map(it => (it, trip.end_for(it.place) else panic("it's on the trip")))
  if moving.any(((it, place)) => (@occupant(title, place) else it.picture) != it.picture) { return }

  month_began = @hour / 24 - (time.date(at_hour(@hour)).day - 1)
  for (kept, place) in moving {
    moved = Kept { ..kept, number: @places.size, place }
    @copies.retain(it => it != kept and (it.title, it.place, it.released) != (title, place, none))
    @copies.push(moved)

    // For statement lines, it has been there all month.
    for (day, it) in @places.keys() {
      if it == kept and day >= month_began { @places.add((day, moved)) }
    }
  }
}

fn Model.apply(edit self, step: Step) {
  match step {
    :upload(title, place, picture) => if @occupant(title, place) is none {
      @copies.push(Kept { number: @places.size, title, place, picture })
    }
    :release(title, scope) => {
      now = @hour
      for edit it in @copies {
        if it.is_in(title, scope) and it.released is none { it.released = now }
      }
    }
    :move(title, trip) => @move(title, trip)
    // This restores the first picture in the trash from /a/1.
    :restore(title) => {
      at = @copies.find_where(it => it.is_in(title, :one) and it.released is not none) else return
      picture = @copies[at].picture
      if @occupant(title, :a1) is some(other) and other != picture { return }
      _ = @copies.remove(at)
      @apply(:upload(title, :a1, picture))
    }
    :empty_trash(title, scope) =>
      @copies.retain(it => it.released is none or not it.is_in(title, scope))
    :pause(pause) => @pass(pause.hours)
    :set_tariff(month, prices) => @tariffs[month] = prices
  }

  @note()
}

fn Model.payers(self, day: Int, picture: Picture) -> List<Title> {
  holders = Title.all.filter(title => @seen.has((day, picture, title, false)))
  if holders.is_empty() {
    Title.all.filter(title => @seen.has((day, picture, title, true)))
  } else {
    holders
  }
}

pub table Prices | tiers: Str {
  discounted     | `[{"from_bytes":0,"price":99999.999999},{"from_bytes":5000,"price":33333.333337}]`
  flat           | `[{"from_bytes":0,"price":7777.777777}]`
  capped         | `[{"from_bytes":0,"price":90000},{"from_bytes":1009,"price":50000},{"from_bytes":21020,"price":0}]`
  free           | `[{"from_bytes":0,"price":0}]`
}

pub fn Prices.tariff(self) -> Tariff { json.decode<Tariff>("\{\"tiers\":{@tiers}}") }

// In 10^-15 dollars a month.
fn Prices.cost(self, bytes: i128) -> i128 {
  match self {
    :discounted => min(bytes, 5_000) * 99_999_999_999 + max(bytes - 5_000, 0) * 33_333_333_337
    :flat => bytes * 7_777_777_777
    :capped => min(bytes, 1_009) * 40_000_000_000 + min(bytes, 21_020) * 50_000_000_000
    :free => 0
  }
}

pub fn Model.prices(self, month: Int) -> Prices {
  @tariffs.get(month) else if month <= 1 { :discounted } else { @prices(month - 1) }
}

// What one title owes for one picture on one day, in 10^-12 dollars.
data Share { title: Title, picture: Picture, payers: Int, is_trash: Bool, cost: i128 }

// `charges` has the usage and the cents of each title that pays.
data ModelBill {
  cents: Int,
  list_cents: Int,
  bytes: List<Int>,
  shares: List<Share>,
  charges: List<(Text, i128, Int)>,
}

fn Model.bill(self, prices: Prices, first_day: Int, days: Int, days_in_month: Int) -> ModelBill {
  var bytes = List<Int>(), shares = List<Share>()
  for day in first_day..first_day + days {
    stored = Picture.all.filter(it => not @payers(day, it).is_empty()).sum(it => it.size)
    bytes.push(stored)
    for picture in Picture.all {
      payers = @payers(day, picture)
      for title in payers {
        cost =
          prices.cost(stored) * picture.size / max(stored, 1) / payers.size / days_in_month / 1_000
        is_trash = not @seen.has((day, picture, title, false))
        shares.push(Share { title, picture, payers: payers.size, is_trash, cost })
      }
    }
  }

  cents = to_cents(bytes.sum(it => prices.cost(it)) / days_in_month)
  list_cents = to_cents(prices.cost(1) * bytes.sum() / days_in_month)
  ModelBill { cents, list_cents, bytes, shares, charges: divide(cents, shares) }
}

// Each title's cents for a month of just these copies, at this month's tariff.
pub fn Model.steady_month(self, copies: [Kept]) -> List<Int> {
  var steady = Model { copies }
  steady.note()
  today = time.date(at_hour(@hour))
  bill = steady.bill(@prices(12 * (today.year - 2028) + today.month), 0, 1, 1)
  Title.all.map(title => bill.charges.first_where(it => it.0 == title.name)?.2 else 0)
}

// Each title's cents of an invoice, or else of the total. It's none if there's no usage to go by.
pub fn Model.shares(self, month: Int, prices: Prices, invoice: Int?) -> List<(Text, Int)>? {
  (_, first_day, days) = months.get(month - 1) else (5, 97, 31)
  bill = @bill(prices, first_day, days, days)
  cents = invoice else bill.cents
  if cents > 0 and bill.shares.all(it => it.cost == 0) { return none }
  divide(cents, bill.shares).map(it => (it.0, it.2))
}

fn to_cents(cost: i128) -> Int { Int((cost / 1_000_000_000_000 + 5) / 10) }

fn divide(total: Int, shares: [Share]) -> List<(Text, i128, Int)> {
  var usages = Map<Text, i128>()
  for share in shares { usages.get_or_insert(share.title.name, 0) += share.cost }
  whole = max(usages.values().sum(), 1)
  titles = usages.keys().sorted()
  leftover = total - titles.sum(title => Int(usages[title] * total / whole))
  lucky =
    titles.sorted_by(title => -(usages[title] * total % whole)).first_items(leftover).map(it => it)
  titles.map(title => {
    (title, usages[title], Int(usages[title] * total / whole) + lucky.count(it => it == title))
  })
}

fn dollars(cost: i128) -> Text {
  digits = "{cost.abs()}".pad_start(13, '0')
  sign = if cost < 0 { "-" } else { "" }
  "{sign}{digits[..digits.size - 12]}.{digits[digits.size - 12..]}"
}

// The rows of a title's CSV, dearest first, and in a tie by hash. `left` has the copies that were
// there when the month ended, or are now.
fn Model.lines(
  self,
  bill: ModelBill,
  title: Title,
  first_day: Int,
  left: [Kept],
) -> List<List<Text>> {
  var rows = List<(i128, List<Text>)>()
  for picture in Picture.all {
    shares = bill.shares.filter(it => it.title == title and it.picture == picture)
    if shares.is_empty() { continue }
    copies = @places.filter(((day, it)) => {
      first_day <= day < first_day + bill.bytes.size and it.title == title and it.picture == picture
    })

    had = copies.keys().map(((_, it)) => it)
    remaining = left.filter(it => had.any(other => other.number == it.number))
    latest = remaining.filter(it => it.released is none).max_by(it => it.number)
      else remaining.max_by(it => it.number)
      else had.max_by(it => it.number)
      else panic("it was seen somewhere")
    cost = shares.sum(it => it.cost)
    rows.push(
      (
        -cost,
        [
          picture.file().sha256,
          latest.place.path,
          "{picture.size}",
          "{shares.count(it => not it.is_trash and it.payers == 1)}",
          "{shares.count(it => not it.is_trash and it.payers > 1)}",
          "{shares.count(it => it.is_trash)}",
          dollars(cost),
          dollars(shares.filter(it => it.is_trash).sum(it => it.cost)),
        ],
      )
    )
  }

  rows.sorted().map(((_, row)) => row)
}

// It moves on a little with each change, so that ids come in order.
pub fn time_of(state: State, hour: Int) -> Moment {
  at_hour(hour) + 1ms * state.revisions.all().values().sum()
}

// Takes a step as the routes do. A refusal changes nothing, and every other change has to pass the
// store's rules.
fn apply(edit state: State, step: Step, hour: Int) {
  now = time_of(state, hour)
  var after = copy state, tx = saved_state.fake_tx("ann", now, administrator)
  attempt(edit after, edit tx, step) catch error.Error { status: 409, .. } { return }
  after.count_revision(now)
  saved_state.run_rules(state, after, edit tx)
  expect tx.broken_rule is none
  state = after
}

fn attempt(edit state: State, edit tx: saved_state.Tx, step: Step) {
  match step {
    :upload(title, place, picture) => {
      desk = access.desk_in(state, tx, title.name)
      _ = library.upload(edit state, edit tx, desk, place.path, picture.file())
    }
    :release(title, scope) => {
      desk = access.desk_in(state, tx, title.name)
      _ = library.release(edit state, edit tx, desk, scope.path)
    }
    :move(title, trip) => {
      desk = access.desk_in(state, tx, title.name)
      _ = library.move(edit state, edit tx, desk, trip.from, trip.to)
    }
    :restore(title) => {
      desk = access.desk_in(state, tx, title.name)
      trash = library.trashed(state, desk, "/a/1").to_list()
      (id, _) = trash.first_where(((_, holding)) => holding.can_be_restored(tx.now)) else return
      _ = library.restore_all(edit state, edit tx, desk, [id])
    }
    :empty_trash(title, scope) => {
      desk = access.desk_in(state, tx, title.name)
      _ = library.empty_trash(edit state, edit tx, desk, scope.path)
    }
    :pause(_) => {}
    :set_tariff(month, prices) =>
      state.tariffs.put(YearMonth { year: 2028, month }, prices.tariff())
  }
}

fn new_state() -> State {
  var state = empty_state()
  for title in Title.all {
    state.seats.insert(("ann", title.name), Seat { since: at_hour(0) })
  }

  state.tariffs.insert(YearMonth { year: 2028, month: 1 }, Prices.discounted.tariff())
  state
}

pub fn play(steps: [Step]) -> (State, Model) {
  var state = new_state(), model = Model {}
  for step in steps {
    apply(edit state, step, model.hour)
    model.apply(step)
  }

  (state, model)
}

fn expect_figures(bill: Bill, expected: ModelBill, prices: Prices, days_in_month: Int) {
  charges = bill.charges.map(charge => (charge.title, charge.usage, charge.amount.units))
  expect (bill.total.units, charges) == (expected.cents, expected.charges)

  shown = Figures.of(bill)
  expect shown.list_total.units == expected.list_cents
  expect shown.volume_discount.units == expected.list_cents - expected.cents
  expect shown.days.map(day => (day.bytes, day.cost))
    == expected.bytes.map(bytes => (bytes, dollars(prices.cost(bytes) / days_in_month / 1_000)))
  for at, (title, used, cents) in expected.charges {
    shares = expected.shares.filter(it => it.title.name == title)
    charge = shown.charges[at]
    expect charge.files == Set.of(shares.map(it => it.picture)).size
    expect charge.usage == dollars(used)
    expect charge.trash_usage == dollars(shares.filter(it => it.is_trash).sum(it => it.cost))
    expect charge.rounding == dollars(i128(cents) * 10_000_000_000 - used)
  }
}

// Each month's number, its first day in the model, and its length.
const months = [(1, -24, 31), (2, 7, 29), (3, 36, 31), (4, 67, 30)]

test "statements and their lines agree with the model" (steps: List<Step>) {
  expect_statements(steps)
}

fn expect_statements(steps: [Step]) {
  (state, played) = play(steps)
  var model = played
  model.pass(max(97 * 24 - model.hour, 0))
  for (month, first_day, days) in months {
    made = draft(state, YearMonth { year: 2028, month })
    expected = model.bill(model.prices(month), first_day, days, days)
    expect_figures(made.bill, expected, model.prices(month), days)
    for at, charge in made.bill.charges {
      title = Title.from_name(charge.title) else panic("that's a title")
      expect csv.rows(made.lines[at].utf8_lossy(), ',')[1..]
        == model.lines(expected, title, first_day, model.left[first_day + days - 1])
    }
  }
}

// Few generated histories move a file onto its twin, or move one of several copies. In these, one
// title has two pictures in its four places.
type Errand = upload(Place, Bool) | move(Trip) | release(Scope) | empty_trash | pause(Pause)

fn steps_for(errands: [Errand]) -> List<Step> {
  start: List<Errand> = [:upload(:a1, true), :upload(:a2, false), :upload(:b1, true)]
  steps: List<Step> = (start + errands).map(errand => match errand {
    :upload(place, is_fox) => Step.upload(:vogue, place, if is_fox { :fox } else { :owl })
    :move(trip) => Step.move(:vogue, trip)
    :release(scope) => Step.release(:vogue, scope)
    :empty_trash => Step.empty_trash(:vogue, :root)
    :pause(pause) => Step.pause(pause)
  })

  [Step.upload(:wired, :a1, :fox)] + steps
}

test "they agree when a title keeps moving the same pictures" (errands: List<Errand>) {
  expect_statements(steps_for(errands))
}

fn bills(state: State) -> List<Figures> {
  months.map(((month, _, _)) => Figures.of(draft(state, YearMonth { year: 2028, month }).bill))[..]
}

fn held_files(state: State) -> Set<(Text, Text)> {
  Set.of(
    state.holdings.all().values().filter(it => it.stage is :held).map(it => (it.title, it.file))
  )
}

type Hour = Int where 0 <= it < 97 * 24

test "a move changes no bill and loses no picture, whatever the clock says" (
  errands: List<Errand>,
  hour: Hour,
) {
  (before, _) = play(steps_for(errands))
  for trip in Trip.all {
    var after = copy before
    apply(edit after, :move(:vogue, trip), hour)
    expect bills(after) == bills(before) and held_files(after) == held_files(before)
  }
}

type DayOfMonth = Int where 1 <= it <= 31

test "a month that's partly over agrees with the model" (steps: List<Step>, today: DayOfMonth) {
  (state, played) = play(steps)
  var model = played
  model.pass(max(97 * 24 - model.hour, 0))
  for (month, first_day, days) in months {
    last = Date { year: 2028, month, day: min(today, days) }
    itemized = itemize(state, tariff_for(state, last.year_month()), last)
    expected = model.bill(model.prices(month), first_day, last.day, days)
    expect_figures(itemized.bill, expected, model.prices(month), days)
    for title in Title.all {
      lines = itemized.lines.get(title.name) else []
      text = lines_as_csv(state, title.name, last, at_hour(model.hour), lines)
      expect csv.rows(text, ',')[1..]
        == model.lines(expected, title, first_day, model.left[first_day + days - 1])
    }
  }
}

test "the current month's lines agree with the model, and lead to any picture that's held" (
  errands: List<Errand>,
) {
  (state, model) = play(steps_for(errands))
  now = time_of(state, model.hour)
  today = time.date(now)
  itemized = itemize(state, Prices.discounted.tariff(), today)
  text = lines_as_csv(state, "vogue", today, now, itemized.lines.get("vogue") else [])
  rows = csv.rows(text, ',')[1..]

  desk = access.desk_in(state, saved_state.fake_tx("ann", now, 0), "vogue")
  for row in rows {
    if held_files(state).has(("vogue", row[0])) {
      expect library.held_at(state, desk, row[1])?.1.file == row[0]
    }
  }

  first_day = model.hour / 24 - (today.day - 1)
  expected = model.bill(:discounted, first_day, today.day, today.year_month().last_day().day)
  expect rows == model.lines(expected, :vogue, first_day, model.copies)
}

test "a draft isn't saved if its month changed after it was made" {
  var state = new_state()
  (january, last_hour) = (YearMonth { year: 2028, month: 1 }, 7 * 24 - 1)
  stale = draft(state, january)
  apply(edit state, :upload(:elle, :a1, :fox), last_hour)
  expect close(edit state, stale, [], at_hour(last_hour + 1)) fails error.Error { status: 409, .. }

  fresh = draft(state, january)
  apply(edit state, :upload(:elle, :a2, :owl), last_hour + 1)
  expect close(edit state, fresh, [attachments.fake_file()], at_hour(last_hour + 1)).figures
    == figures_for(state, january, draft(state, january).bill)
}

// Each title has each file in each of its folders.
fn library_of(titles: Int, files: Int, folders: Int) -> State {
  var state = new_state()
  for title in 0..titles {
    for n in 0..files * folders {
      state.holdings.insert(state.holdings.size().zero_pad(8), Holding {
        title: "{title}",
        first_path: "/{n}",
        file: "{n % files}",
        size: 1_000,
        since: at_hour(0),
        added_by: "ann",
      })
    }
  }

  state
}

// A test counts CPU time in steps, so this passes or fails alike on any machine.
fn draft_within(cpu: Duration, state: State) -> Draft {
  limits = tasks.Limits { cpu: :total(cpu) }
  tasks.isolated(limits: limits, () => draft(state, YearMonth { year: 2028, month: 1 }))
}

test "a month is drafted quickly when a thousand titles share their files" {
  expect draft_within(150ms, library_of(1_000, 4, 1)).lines.size == 1_000
}

// The limit is about three times what one title's 4,000 files take.
test "a draft's work goes by the number of holdings, however they're spread" {
  (titles, folders) = (each(1, 20, 500), each(1, 8, 200))
  if titles * folders > 4_000 { return }
  files = 4_000 / (titles * folders)
  made = draft_within(150ms, library_of(titles, files, folders))
  expect made.bill.charges.map(charge => charge.files) == List.filled(titles, files)
}
