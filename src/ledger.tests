// Compares statements with a slow model that's written from README.md and shares no code with them.
// The model keeps no history. It notes who has what after every hour and every step.
import server/attachments
import server/saved_state
import ./access
import ./library
import ./state { Seat, empty_state }
import ./tariff { Tier }

type Title = elle | vogue | wired

table Picture | size: Size {
  empty       | 0
  fox         | 1_009
  owl         | 7_001
  yak         | 20_011
}

table Place | path: Str {
  a1        | "/a/1"
  a2        | "/a/2"
  b1        | "/b/1"
}

table Scope | path: Str {
  all       | "/"
  folder    | "/a/"
  one       | "/a/1"
}

table Pause | hours: Int {
  short     | 7
  day       | 24
  week      | 170
  long      | 500
}

type Step =
  | upload(Title, Place, Picture)
  | release(Title, Scope)
  | restore(Title)
  | empty_trash(Title, Scope)
  | pause(Pause)

fn at_hour(hour: Int) -> Moment {
  Date { year: 2028, month: 1, day: 25 }.start_of_day() + 1h * hour
}

data Kept { title: Title, place: Place, picture: Picture, released: Int? = none }

// `seen` has a day, a picture, a title, and whether that was in the trash.
data Model {
  hour: Int = 0,
  copies: List<Kept> = [],
  seen: Set<(Int, Picture, Title, Bool)> = Set(),
}

fn Model.note(edit self) {
  for it in @copies {
    @seen.add((@hour / 24, it.picture, it.title, it.released is not none))
  }
}

fn Model.occupant(self, title: Title, place: Place) -> Picture? {
  @copies.first_where(
    it => it.title == title and it.place == place and it.released is none
  )?.picture
}

fn Model.pass(edit self, hours: Int) {
  for _ in 0..hours {
    @hour += 1
    @note()
    now = @hour
    @copies.retain(it => now - (it.released else now) < 30 * 24)
  }
}

fn Kept.is_in(self, title: Title, scope: Scope) -> Bool {
  @title == title and @place.path.starts_with(scope.path)
}

fn Model.apply(edit self, step: Step) {
  match step {
    :upload(title, place, picture) => if @occupant(title, place) is none {
      @copies.push(Kept { title, place, picture })
    }
    :release(title, scope) => {
      now = @hour
      for edit it in @copies {
        if it.is_in(title, scope) and it.released is none { it.released = now }
      }
    }
    // This restores the first picture in the trash from /a/1.
    :restore(title) => {
      at = @copies.find_where(it => it.is_in(title, :one) and it.released is not none) else return
      picture = @copies[at].picture
      if @occupant(title, :a1) is some(other) and other != picture { return }
      _ = @copies.remove(at)
      @apply(:upload(title, :a1, picture))
    }
    :empty_trash(title, scope) =>
      @copies.retain(it => it.released is none or not it.is_in(title, scope))
    :pause(pause) => @pass(pause.hours)
  }

  @note()
}

fn Model.payers(self, day: Int, picture: Picture) -> List<Title> {
  holders = Title.all.filter(title => @seen.has((day, picture, title, false)))
  if holders.is_empty() {
    Title.all.filter(title => @seen.has((day, picture, title, true)))
  } else {
    holders
  }
}

// In 10^-15 dollars a month.
fn model_cost(bytes: Int) -> i128 {
  i128(min(bytes, 5_000)) * 99_999_999_999 + i128(max(bytes - 5_000, 0)) * 33_333_333_337
}

const discounted = Tariff {
  tiers: [
    Tier { from_bytes: 0, price: 99_999.999999 },
    Tier { from_bytes: 5_000, price: 33_333.333337 },
  ],
}

// The total in cents, and for each title that pays, its usage and its cents.
fn Model.bill(self, first_day: Int, days: Int) -> (Int, List<(Text, i128, Int)>) {
  var cost: i128 = 0, usages = Map<Text, i128>()
  for day in first_day..first_day + days {
    bytes = Picture.all.filter(it => not @payers(day, it).is_empty()).sum(it => it.size)
    cost += model_cost(bytes)
    for picture in Picture.all {
      payers = @payers(day, picture)
      for title in payers {
        share = if bytes == 0 {
          0
        } else {
          model_cost(bytes) * picture.size / bytes / payers.size / days / 1_000
        }

        usages.get_or_insert(title.name, 0) += share
      }
    }
  }

  total = Int((cost / days / 1_000_000_000_000 + 5) / 10)
  whole = max(usages.values().sum(), 1)
  titles = usages.keys().sorted()
  leftover = total - titles.sum(title => Int(usages[title] * total / whole))
  lucky =
    titles.sorted_by(title => -(usages[title] * total % whole)).first_items(leftover).map(it => it)
  (
    total,
    titles.map(
      title => (
        title,
        usages[title],
        Int(usages[title] * total / whole) + lucky.count(it => it == title),
      )
    ),
  )
}

// Takes a step as the routes do. A refusal changes nothing, and every other change has to pass the
// store's rules.
fn apply(edit state: State, step: Step, hour: Int) {
  now = at_hour(hour) + 1ms * state.holdings.size()  // so that ids come in order
  var after = copy state, tx = saved_state.fake_tx("ann", now)
  attempt(edit after, edit tx, step) catch error.Error { status: 409, .. } { return }
  after.count_revision(now)
  saved_state.run_rules(state, after, edit tx)
  expect tx.broken_rule is none
  state = after
}

fn attempt(edit state: State, edit tx: saved_state.Tx, step: Step) {
  match step {
    :upload(title, place, picture) => {
      desk = access.desk_in(state, tx, title.name)
      _ = library.upload(
        edit state,
        edit tx,
        desk,
        place.path,
        attachments.fake_file("x".repeat(picture.size)),
      )
    }
    :release(title, scope) => {
      desk = access.desk_in(state, tx, title.name)
      _ = library.release(edit state, tx, desk, scope.path)
    }
    :restore(title) => {
      desk = access.desk_in(state, tx, title.name)
      trash = library.trashed(state, desk, "/a/1").to_list()
      (id, _) = trash.first_where(((_, holding)) => holding.can_be_restored(tx.now)) else return
      _ = library.restore(edit state, edit tx, desk, id)
    }
    :empty_trash(title, scope) => {
      desk = access.desk_in(state, tx, title.name)
      _ = library.empty_trash(edit state, edit tx, desk, scope.path)
    }
    :pause(_) => {}
  }
}

fn new_state() -> State {
  var state = empty_state()
  for title in Title.all {
    state.seats.insert(("ann", title.name), Seat { since: at_hour(0) })
  }

  state.tariffs.insert(YearMonth { year: 2028, month: 1 }, discounted)
  state
}

test "statements agree with the model" (steps: List<Step>) {
  var state = new_state(), model = Model {}
  for step in steps {
    apply(edit state, step, model.hour)
    model.apply(step)
  }

  model.pass(max(67 * 24 - model.hour, 0))
  for (month, first_day, days) in [(1, -24, 31), (2, 7, 29), (3, 36, 31)] {
    bill = draft(state, YearMonth { year: 2028, month }).bill
    charges = bill.charges.map(charge => (charge.title, charge.usage, charge.amount.units))
    expect (bill.total.units, charges) == model.bill(first_day, days)
  }
}

test "a draft isn't saved if its month changed after it was made" {
  var state = new_state()
  (january, last_hour) = (YearMonth { year: 2028, month: 1 }, 7 * 24 - 1)
  stale = draft(state, january)
  apply(edit state, :upload(:elle, :a1, :fox), last_hour)
  expect close(edit state, stale, [], at_hour(last_hour + 1)) fails error.Error { status: 409, .. }

  fresh = draft(state, january)
  apply(edit state, :upload(:elle, :a2, :owl), last_hour + 1)
  expect close(edit state, fresh, [attachments.fake_file()], at_hour(last_hour + 1)).figures
    == Figures.of(draft(state, january).bill)
}
