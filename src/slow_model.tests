// A slow model of the bill, which is written from README.md and shares no code with the program. It
// keeps no history. It notes who has what after every hour and every step. driver.tests takes the
// same steps in the real store.
import time { Date }
import server/attachments

pub type Title = elle | vogue | wired

pub table Picture | size: Size {
  empty           | 0
  fox             | 1_009
  owl             | 7_001
  yak             | 20_011
}

pub fn Picture.file(self) -> attachments.File { attachments.fake_file("x".repeat(@size)) }

pub table Place | path: Str {
  a1            | "/a/1"
  a2            | "/a/2"
  b1            | "/b/1"
  b2            | "/b/2"
}

pub table Trip | from: Str | to: Str {
  a1_to_a2     | "/a/1"    | "/a/2"
  a2_to_b1     | "/a/2"    | "/b/1"
  b1_to_a1     | "/b/1"    | "/a/1"
  a_to_b       | "/a/"     | "/b/"
  b_to_a       | "/b/"     | "/a/"
}

fn Trip.end_for(self, start: Place) -> Place? {
  if not start.path.starts_with(@from) { return none }
  Place.all.first_where(it => it.path == start.path.replace(@from, @to))
}

pub table Scope | path: Str {
  root          | "/"
  folder        | "/a/"
  one           | "/a/1"
}

pub table Pause | hours: Int {
  short         | 7
  day           | 24
  week          | 170
  long          | 500
}

pub type Step =
  | upload(Title, Place, Picture)
  | release(Title, Scope)
  | move(Title, Trip)
  | restore(Title)
  | empty_trash(Title, Scope)
  | pause(Pause)
  | set_tariff(Month, Prices)

pub type Month = Int where 1 <= it <= 4

// The model counts days and hours from 25 January 2028, so that even a short history can cross into
// another month, and that month has a leap day.
pub fn at_hour(hour: Int) -> Moment {
  Date { year: 2028, month: 1, day: 25 }.start_of_day() + 1h * hour
}

// Each month's number, its first day in the model, and its length.
pub const months = [(1, -24, 31), (2, 7, 29), (3, 36, 31), (4, 67, 30)]

// No step names May. It's where corrections are billed once April is closed.
const may = (5, 97, 31)

// In hours.
pub const end_of_april = 24 * may.1
pub const end_of_may = 24 * (may.1 + may.2)

// Copies are numbered in the order that they were put in place.
pub data Kept { number: Int, title: Title, place: Place, picture: Picture, released: Int? = none }

// `seen` has a day, a picture, a title, and whether that was in the trash. `places` has each
// copy on each of its days, and `left` has those that were there as each day ended.
pub data Model {
  hour: Int = 0,
  copies: List<Kept> = [],
  last_number: Int = 0,
  seen: Set<(Int, Picture, Title, Bool)> = Set(),
  places: Set<(Int, Kept)> = Set(),
  left: Map<Int, List<Kept>> = Map(),
  tariffs: Map<Int, Prices> = Map(),
}

fn Model.next_number(edit self) -> Int {
  @last_number += 1
  @last_number
}

fn Model.note(edit self) {
  for it in @copies {
    @seen.add((@hour / 24, it.picture, it.title, it.released is not none))
    @places.add((@hour / 24, it))
  }
}

fn Model.occupant(self, title: Title, place: Place) -> Picture? {
  @copies.first_where(
    it => it.title == title and it.place == place and it.released is none
  )?.picture
}

fn Model.pass(edit self, hours: Int) {
  for _ in 0..hours {
    if @hour % 24 == 23 { @left[@hour / 24] = @copies }
    @hour += 1
    @note()
    now = @hour
    @copies.retain(it => now - (it.released else now) < 30 * 24)
  }
}

// A long history may be past that hour already.
pub fn Model.pass_until(edit self, hour: Int) { @pass(max(hour - @hour, 0)) }

pub fn Kept.is_in(self, title: Title, scope: Scope) -> Bool {
  @title == title and @place.path.starts_with(scope.path)
}

fn Model.move(edit self, title: Title, trip: Trip) {
  moving = @copies
    .filter(it => it.title == title and it.released is none and trip.end_for(it.place) is not none)
    .sorted_by(it => it.place.path)
    .map(it => (it, trip.end_for(it.place) else panic("it's on the trip")))
  if moving.any(((it, place)) => (@occupant(title, place) else it.picture) != it.picture) { return }

  month_began = @hour / 24 - (time.date(at_hour(@hour)).day - 1)
  for (kept, place) in moving {
    moved = Kept { ..kept, number: @next_number(), place }
    @copies.retain(it => it != kept and (it.title, it.place, it.released) != (title, place, none))
    @copies.push(moved)

    // For statement lines, it has been there all month.
    for (day, it) in @places.keys() {
      if it == kept and day >= month_began { @places.add((day, moved)) }
    }
  }
}

pub fn Model.apply(edit self, step: Step) {
  match step {
    :upload(title, place, picture) => if @occupant(title, place) is none {
      number = @next_number()
      @copies.push(Kept { number, title, place, picture })
    }
    :release(title, scope) => {
      now = @hour
      for edit it in @copies {
        if it.is_in(title, scope) and it.released is none { it.released = now }
      }
    }
    :move(title, trip) => @move(title, trip)
    // This restores the first picture in the trash from /a/1.
    :restore(title) => {
      at = @copies.find_where(it => it.is_in(title, :one) and it.released is not none) else return
      picture = @copies[at].picture
      if @occupant(title, :a1) is some(other) and other != picture { return }
      _ = @copies.remove(at)
      @apply(:upload(title, :a1, picture))
    }
    :empty_trash(title, scope) =>
      @copies.retain(it => it.released is none or not it.is_in(title, scope))
    :pause(pause) => @pass(pause.hours)
    :set_tariff(month, prices) => @tariffs[month] = prices
  }

  @note()
}

fn Model.payers(self, day: Int, picture: Picture) -> List<Title> {
  holders = Title.all.filter(title => @seen.has((day, picture, title, false)))
  if holders.is_empty() {
    Title.all.filter(title => @seen.has((day, picture, title, true)))
  } else {
    holders
  }
}

pub table Prices | tiers: Str {
  discounted     | `[{"from_bytes":0,"price":99999.999999},{"from_bytes":5000,"price":33333.333337}]`
  flat           | `[{"from_bytes":0,"price":7777.777777}]`
  capped         | `[{"from_bytes":0,"price":90000},{"from_bytes":1009,"price":50000},{"from_bytes":21020,"price":0}]`
  free           | `[{"from_bytes":0,"price":0}]`
}

// In 10^-15 dollars a month.
pub fn Prices.cost(self, bytes: i128) -> i128 {
  match self {
    :discounted => min(bytes, 5_000) * 99_999_999_999 + max(bytes - 5_000, 0) * 33_333_333_337
    :flat => bytes * 7_777_777_777
    :capped => min(bytes, 1_009) * 40_000_000_000 + min(bytes, 21_020) * 50_000_000_000
    :free => 0
  }
}

pub fn Model.prices(self, month: Int) -> Prices {
  @tariffs.get(month) else if month <= 1 { :discounted } else { @prices(month - 1) }
}

// What one title owes for one picture on one day, in 10^-12 dollars.
pub data Share { title: Title, picture: Picture, payers: Int, is_trash: Bool, cost: i128 }

// `charges` has the usage and the cents of each title that pays.
pub data ModelBill {
  cents: Int,
  list_cents: Int,
  bytes: List<Int>,
  shares: List<Share>,
  charges: List<(Text, i128, Int)>,
}

pub fn Model.bill(
  self,
  prices: Prices,
  first_day: Int,
  days: Int,
  days_in_month: Int,
) -> ModelBill {
  var bytes = List<Int>(), shares = List<Share>()
  for day in first_day..first_day + days {
    stored = Picture.all.filter(it => not @payers(day, it).is_empty()).sum(it => it.size)
    bytes.push(stored)
    for picture in Picture.all {
      payers = @payers(day, picture)
      for title in payers {
        cost =
          prices.cost(stored) * picture.size / max(stored, 1) / payers.size / days_in_month / 1_000
        is_trash = not @seen.has((day, picture, title, false))
        shares.push(Share { title, picture, payers: payers.size, is_trash, cost })
      }
    }
  }

  cents = to_cents(bytes.sum(it => prices.cost(it)) / days_in_month)
  list_cents = to_cents(prices.cost(1) * bytes.sum() / days_in_month)
  ModelBill { cents, list_cents, bytes, shares, charges: divide(cents, shares) }
}

// Each title's cents for a month of just these copies, at this month's tariff.
pub fn Model.steady_month(self, copies: [Kept]) -> List<Int> {
  var steady = Model { copies }
  steady.note()
  today = time.date(at_hour(@hour))
  bill = steady.bill(@prices(12 * (today.year - 2028) + today.month), 0, 1, 1)
  Title.all.map(title => bill.charges.first_where(it => it.0 == title.name)?.2 else 0)
}

// Each title's cents of an invoice, or else of the total. It's none if there's no usage to go by.
pub fn Model.shares(self, month: Int, prices: Prices, invoice: Int?) -> List<(Text, Int)>? {
  (_, first_day, days) = months.get(month - 1) else may
  bill = @bill(prices, first_day, days, days)
  cents = invoice else bill.cents
  if cents > 0 and bill.shares.all(it => it.cost == 0) { return none }
  divide(cents, bill.shares).map(it => (it.0, it.2))
}

fn to_cents(cost: i128) -> Int { Int((cost / 1_000_000_000_000 + 5) / 10) }

fn divide(total: Int, shares: [Share]) -> List<(Text, i128, Int)> {
  var usages = Map<Text, i128>()
  for share in shares { usages.get_or_insert(share.title.name, 0) += share.cost }
  whole = max(usages.values().sum(), 1)
  titles = usages.keys().sorted()
  leftover = total - titles.sum(title => Int(usages[title] * total / whole))
  lucky =
    titles.sorted_by(title => -(usages[title] * total % whole)).first_items(leftover).map(it => it)
  titles.map(title => {
    (title, usages[title], Int(usages[title] * total / whole) + lucky.count(it => it == title))
  })
}

pub fn dollars(cost: i128) -> Text {
  digits = "{cost.abs()}".pad_start(13, '0')
  sign = if cost < 0 { "-" } else { "" }
  "{sign}{digits[..digits.size - 12]}.{digits[digits.size - 12..]}"
}

// The rows of a title's CSV, dearest first, and in a tie by hash. `left` has the copies that were
// there when the month ended, or are now.
pub fn Model.lines(
  self,
  bill: ModelBill,
  title: Title,
  first_day: Int,
  left: [Kept],
) -> List<List<Text>> {
  var rows = List<(i128, List<Text>)>()
  for picture in Picture.all {
    shares = bill.shares.filter(it => it.title == title and it.picture == picture)
    if shares.is_empty() { continue }
    copies = @places.filter(((day, it)) => {
      first_day <= day < first_day + bill.bytes.size and it.title == title and it.picture == picture
    })

    had = copies.keys().map(((_, it)) => it)
    remaining = left.filter(it => had.any(other => other.number == it.number))
    latest = remaining.filter(it => it.released is none).max_by(it => it.number)
      else remaining.max_by(it => it.number)
      else had.max_by(it => it.number)
      else panic("it was seen somewhere")
    cost = shares.sum(it => it.cost)
    rows.push(
      (
        -cost,
        [
          picture.file().sha256,
          latest.place.path,
          "{picture.size}",
          "{shares.count(it => not it.is_trash and it.payers == 1)}",
          "{shares.count(it => not it.is_trash and it.payers > 1)}",
          "{shares.count(it => it.is_trash)}",
          dollars(cost),
          dollars(shares.filter(it => it.is_trash).sum(it => it.cost)),
        ],
      )
    )
  }

  rows.sorted().map(((_, row)) => row)
}
