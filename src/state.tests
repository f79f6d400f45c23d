// These tests break each rule in `State.rules` on purpose. The routes never do, so nothing else
// would notice if a rule were weakened or removed.
import ./billing { Period }
import ./invoice { InvoiceAmount }
import ./money { Usd }
import ./placement
import ./settlement { Part, Split }
import ./tariff { Tier, flat }
import ./usage { FileUse, calendar_of }

pub fn empty_state() -> State { State {} }

fn in_2027(month: Int) -> YearMonth { YearMonth { year: 2027, month } }

const february = in_2027(2)
const march = in_2027(3)
const free = Tariff { tiers: [Tier { from_bytes: 0, price: 0 }] }

fn april(day: Int) -> Moment { end_of(march) + 24h * (day - 1) }

fn blank_statement(closed_at: Moment) -> Statement {
  bill = billing.itemize(free, Period { days: 31, days_in_month: 31 }, []).bill
  Statement { tariff: free, figures: Figures.of(bill), lines: Map(), blank_lines: "", closed_at }
}

// Vogue and Wired each pay 0.01.
fn shared_statement(closed_at: Moment) -> Statement {
  var file = FileUse("fox", 6_200)
  for title in ["vogue", "wired"] { file.add(title, calendar_of("H")) }
  bill = billing.itemize(flat, Period { days: 31, days_in_month: 31 }, [file]).bill
  Statement { ..blank_statement(closed_at), tariff: flat, figures: Figures.of(bill) }
}

fn split_of(vogue: Usd, wired: Usd) -> Split {
  Split(vogue + wired, [
    Part { title: "vogue", amount: vogue },
    Part { title: "wired", amount: wired },
  ])
}

// Enters an invoice of 1.00 for March, which takes each title from 0.01 to these shares.
fn march_correction(billed_in: Int, vogue: Usd = 0.50, wired: Usd = 0.50) -> Entry {
  Entry {
    month: march,
    invoice: Invoice { amount: 1, reference: "INV" },
    entered_at: april(2),
    billed_in: in_2027(billed_in),
    correction: Correction(march, "INV", split_of(0.01, 0.01), split_of(vogue, wired)),
  }
}

fn february_entry(amount: InvoiceAmount) -> Entry {
  Entry {
    month: february,
    invoice: Invoice { amount, reference: "INV" },
    entered_at: april(1),
    billed_in: february,
    correction: none,
  }
}

fn hold(edit state: State, id: Str, contents: Str, since: Moment) {
  file = attachments.fake_file(contents)
  if not state.contents.has(file.sha256) { state.contents.insert(file.sha256, file) }
  state.holdings.put(id, Holding {
    title: "vogue",
    first_path: "/{id}",
    file: file.sha256,
    size: file.blob.size,
    since,
    added_by: "ann",
  })
}

fn change(edit state: State, id: Str, f: fn(edit Holding)) {
  _ = state.holdings.update(id, holding => f(edit holding))
}

fn move_in(edit state: State, id: Str, month: Int, to: FilePath = "/moved") {
  change(edit state, id, holding => { holding.moved_to = to })
  state.record_move(id, in_2027(month), Move { id: to, to })
}

// Returns the rule that an edit breaks, or "". March is closed. Ann edits Vogue, which holds a fox
// and has had it in the trash too since 31 March, and may begin 2 holdings a month. Boss is an
// administrator. February is open, and has an invoice.
fn broken_by(user: Str, now: Moment, make_edit: fn(edit State)) -> Text {
  broken_after([], user, now, make_edit)
}

fn broken_after(entries: [Entry], user: Str, now: Moment, make_edit: fn(edit State)) -> Text {
  var before = State {}
  before.titles.insert("vogue", Title { name: "Vogue" })
  before.seats.insert(("ann", "vogue"), Seat { since: april(-9) })
  before.allowances.insert("vogue", 2)
  for id in ["held", "trashed"] { hold(edit before, id, "fox", april(-9)) }
  change(edit before, "trashed", holding => holding.move_to_trash(april(0), "ann"))
  before.statements.insert(march, shared_statement(april(1)))

  // Closing an earlier month afterward mustn't reopen March's history.
  before.statements.insert(in_2027(1), blank_statement(april(1)))
  before.entries.insert(0, february_entry(0))
  for entry in entries { before.entries.insert(before.entries.size(), entry) }

  var after = copy before
  var tx = saved_state.fake_tx(user, now, if user == "boss" { administrator } else { 0 })
  make_edit(edit after)
  saved_state.run_rules(before, after, edit tx)
  tx.broken_rule?.text() else ""
}

test "only an administrator changes titles, editors, allowances, tariffs, statements and invoices" {
  (user, table_number) = (each("ann", "boss"), each(0..6))
  broken = broken_by(user, april(40), state => match table_number {
    0 => state.titles.insert("wired", Title { name: "Wired" })
    1 => state.seats.remove(("ann", "vogue"))
    2 => state.tariffs.put(in_2027(4), free)
    3 => state.allowances.put("vogue", 10_000_000)
    4 => state.entries.insert(1, february_entry(0))
    else => state.statements.insert(in_2027(4), blank_statement(april(40)))
  })

  expect if user == "boss" { broken == "" } else { broken.starts_with("only an administrator") }
}

test "titles stay, and are limited" {
  expect broken_by("boss", april(2), state => state.titles.remove("vogue"))
    .starts_with("a title is never")
  expect broken_by(
    "boss",
    april(2),
    state => for i in 0..1_000 { state.titles.insert("{i}", Title { name: "a" }) },
  ) == "There are too many titles."
}

test "only a title's editors change its holdings, until its trash expires" {
  expect broken_by("ann", april(2), state => hold(edit state, "new", "owl", april(2))) == ""
  expect broken_by(
    each("bo", "boss", ""),
    april(2),
    state => hold(edit state, "new", "owl", april(2)),
  ).starts_with("only a title's editors")

  now = april(each(29, 30))
  broken = broken_by("", now, state => change(edit state, "trashed", holding => holding.end(now)))
  expect if now == april(30) { broken == "" } else { broken.starts_with("only a title's editors") }
}

test "a holding's record is only added to" {
  way = each(0..3)
  broken = broken_by("ann", april(2), state => match way {
    0 => change(edit state, "held", holding => { holding.size = 1 })
    1 => change(edit state, "trashed", holding => { holding.stage = :held })
    else => change(edit state, "held", holding => { holding.since = april(2) })
  })

  expect broken == "a holding's record is only added to"
  expect broken_by("ann", april(2), state => state.holdings.remove("trashed")) != ""
}

test "a path changes only by a move, made by an editor while the file is held" {
  user = each("ann", "bo", "boss")
  moved = broken_by(user, april(2), state => move_in(edit state, "held", 4))
  expect if user == "ann" { moved == "" } else { moved.starts_with("only a title's editors") }

  way = each(0..3)
  broken = broken_by("ann", april(2), state => match way {
    0 => change(edit state, "held", holding => { holding.first_path = "/moved" })
    1 => move_in(edit state, "trashed", 4)
    else => {
      move_in(edit state, "trashed", 4)
      change(edit state, "trashed", holding => holding.end(april(2)))
    }
  })

  expect broken == "a holding's record is only added to"
}

test "a move is recorded just when a holding's path changes" {
  (moved_to, recorded) = (each("", "/a", "/b"), each("", "/a"))
  broken = broken_by("ann", april(2), state => {
    change(edit state, "held", holding => { holding.moved_to = FilePath.of(moved_to) })
    if FilePath.of(recorded) is some(to) {
      state.record_move("held", in_2027(4), Move { id: to, to })
    }
  })

  expect if moved_to == recorded { broken == "" } else { broken.starts_with("a move is recorded") }
}

test "a move leaves earlier months' paths alone, whether they're closed or open" {
  month = each(3, 4, 5)
  expect broken_by("ann", april(31), state => move_in(edit state, "held", month))
    == if month == 5 { "" } else { "earlier months keep their paths" }
}

fn State.paths_from_march(self, id: Str) -> List<Text> {
  holding = @holdings.get(id) else panic("the test holds it")
  List.filled_by(4, at => placement.in_month(self, id, holding, in_2027(3 + at)).path)
}

test "a move counts from its month on, and only a month's last one is kept" {
  var state = State {}
  hold(edit state, "b", "fox", april(-9))
  change(edit state, "b", holding => { holding.first_path = "/first" })
  for neighbor in ["a", "b2"] { move_in(edit state, neighbor, 6) }
  for (month, to) in [(4, "/a"), (4, "/b"), (6, "/c"), (6, "/d")] {
    move_in(edit state, "b", month, to)
  }

  expect state.paths_from_march("b") == ["/first", "/b", "/b", "/d"]
  expect state.moves.count_under("b") == 2

  // The clock is set back.
  move_in(edit state, "b", 5, "/e")
  expect state.paths_from_march("b") == ["/first", "/b", "/e", "/e"] and state.moves.size() == 4
}

test "moves that are dated before a holding began count as its first month's" {
  var state = State {}
  hold(edit state, "b", "fox", april(31))
  for (month, to) in [(3, "/march"), (4, "/april"), (6, "/june")] {
    move_in(edit state, "b", month, to)
  }

  holding = state.holdings.get("b") else panic("the test holds it")
  expect placement.all(state, "b", holding).map(it => "{it.month} {it.path}")
    == ["2027-05 /b", "2027-05 /april", "2027-06 /june"]
  expect state.paths_from_march("b")[2..] == ["/april", "/june"]
}

test "a holding skips the trash only if the same file takes its place, with no gap" {
  (contents, path, since) = (each("fox", "owl"), each("/held", "/other"), april(each(2, 3)))
  broken = broken_by("ann", april(2), state => {
    change(edit state, "held", holding => holding.merge_into(copy holding, april(2), "ann"))
    hold(edit state, "heir", contents, since)
    change(edit state, "heir", holding => { holding.first_path = path })
  })

  is_heir = contents == "fox" and path == "/held" and since == april(2)
  expect if is_heir { broken == "" } else { broken.starts_with("a holding skips the trash") }
}

test "a closed statement never changes, and is made only once its month is over" {
  expect broken_by("boss", april(2), state => state.statements.remove(march))
    == "a closed statement never changes"
  expect broken_by(
    "boss",
    april(2),
    state => state.statements.put(march, blank_statement(april(2))),
  ) == "a closed statement never changes"
  expect broken_by("boss", april(30), state => {
    state.statements.insert(in_2027(4), blank_statement(april(30)))
  }) == "a month is closed only once it's over"
}

test "an invoice entry is never changed or removed" {
  is_removed = each(false, true)
  broken = broken_by("boss", april(2), state => {
    if is_removed { state.entries.remove(0) } else { state.entries.put(0, february_entry(1)) }
  })

  expect broken == "an invoice entry is never changed or removed"
}

test "an entry is billed in its own month, or if that's closed, in the current one" {
  expect broken_by("boss", april(2), state => state.entries.insert(1, march_correction(4))) == ""
  entry = each(
    march_correction(2),
    march_correction(3),
    march_correction(5),
    Entry { ..march_correction(3), correction: none },
    Entry { ..march_correction(4), correction: none },
    Entry { ..february_entry(0), billed_in: in_2027(4) },
    Entry { ..february_entry(0), correction: march_correction(4).correction },
  )

  expect broken_by("boss", april(2), state => state.entries.insert(1, entry))
    .starts_with("an entry is billed")
}

test "a month is closed with its invoice and all that's billed in it" {
  (month, has_invoice, copies) = (in_2027(each(2, 4)), each(false, true), each(0..3))
  invoice = if has_invoice { some(february_entry(0).invoice) } else { none }
  correction = march_correction(4).correction else panic("it's a correction")
  blank = blank_statement(april(40))
  figures = blank.figures.settled(invoice, List.filled(copies, correction))
  broken = broken_after([march_correction(4)], "boss", april(40), state => {
    state.statements.insert(month, Statement { ..blank, figures })
  })

  is_whole = (has_invoice, copies) == if month == february { (true, 0) } else { (false, 1) }
  expect if is_whole { broken == "" } else { broken.starts_with("a month is closed with") }
}

test "corrections bring each title to its share of the latest invoice" {
  (earlier, entry) = each(
    (0, march_correction(4, 0.51, 0.49)),
    (0, march_correction(4, 0.50, 0.49)),
    (1, march_correction(4)),
  )

  expect broken_after(List.filled(earlier, march_correction(4)), "boss", april(2), state => {
    state.entries.insert(state.entries.size(), entry)
  }).starts_with("corrections bring each title")
}

test "a closed month's history never changes" {
  (way, too_early) = (each(0..3), april(1) - 1ms)
  broken = broken_by("ann", april(2), state => match way {
    0 => hold(edit state, "new", "owl", too_early)
    1 => change(edit state, "held", holding => holding.move_to_trash(too_early, "ann"))
    else => change(edit state, "trashed", holding => holding.end(too_early))
  })

  expect broken == "a closed month's history never changes"
}

test "no change to a holding is backdated, even in an open month" {
  (way, dated) = (each(0..3), april(2) - each(0ms, 1ms))
  broken = broken_by("ann", april(2), state => match way {
    0 => hold(edit state, "new", "owl", dated)
    1 => change(edit state, "held", holding => holding.move_to_trash(dated, "ann"))
    else => change(edit state, "trashed", holding => holding.end(dated))
  })

  expect broken == if dated == april(2) { "" } else { "no change to a holding is backdated" }
}

test "no title begins a holding beyond its allowance, or dates one in a later month" {
  (count, since) = (each(1, 2, 3), each(april(2), april(31)))
  broken = broken_by("ann", april(2), state => {
    for n in 0..count { hold(edit state, "new {n}", "owl", since) }
  })

  is_allowed = count <= 2 and since == april(2)
  expect broken == if is_allowed { "" } else { "no title begins a holding beyond its allowance" }
}

test "a file is stored once, for just as long as it's needed" {
  (fox, owl) = (attachments.fake_file("fox"), attachments.fake_file("owl"))
  expect broken_by("ann", april(2), state => state.contents.put(fox.sha256, owl))
    .starts_with("a file is stored once")
  expect broken_by("ann", april(2), state => state.contents.remove(fox.sha256))
    .starts_with("a file is stored for")
  expect broken_by("ann", april(2), state => state.contents.put(owl.sha256, owl))
    .starts_with("a file is stored for")
  expect broken_by("ann", april(2), state => {
    hold(edit state, "new", "owl", april(2))
    state.contents.remove(owl.sha256)
  }).starts_with("a file is stored for")
}

test "a new holding has its file's size" {
  (contents, size) = (each("fox", "owl"), each(2, 3, 4))
  broken = broken_by("ann", april(2), state => {
    hold(edit state, "new", contents, april(2))
    change(edit state, "new", holding => { holding.size = size })
  })

  expect broken == if size == 3 { "" } else { "a new holding has its file's size" }
}
