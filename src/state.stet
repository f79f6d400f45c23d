// The stored data. The rules that every change to it has to pass are in state_rules.stet.
part state_rules

import time { YearMonth }
import server/attachments
import server/saved_state { Tx }
import server/store
import ./figures { BillV1, Figures }
import ./holding { Holding, HoldingIndexes }
import ./invoice { Entry, EntryIndexes, Invoice }
import ./paths { FilePath }
import ./settlement { Correction }
import ./tariff { Tariff }

const id_characters = ascii_set("abcdefghijklmnopqrstuvwxyz0123456789-")

pub type TitleId = Text
  where 1 <= it.size <= 64 and it.bytes.all(byte => id_characters.has(byte)),
    "must be 1 to 64 lower-case letters, digits or hyphens"

pub type TitleName = Text where 1 <= it.size <= 200

// A magazine. Titles are never removed, since statements name them.
pub data Title { name: TitleName }

// How many holdings a title may begin in a month. Each one stays in memory for good.
pub type Allowance = Int where 0 <= it <= 10_000_000

const default_allowance = 100_000

// The role of the people who manage titles and the bill.
pub const administrator = 1

// A member's place among a title's editors.
pub data Seat { since: Moment }
pub data SeatIndexes { title: store.Index<Text> }

pub SeatIndexes is store.Indexes<(Text, Text), Seat> {
  fn add_keys(edit self, key: (Text, Text), _seat: Seat) { @title.add(key.1) }
}

// `id` comes from the same series as holdings' ids, so it shows which put a file in place last.
pub data Move { id: Text, to: FilePath }

// A closed month. It has all that its statement shows, so that nothing is ever worked out again.
pub data Statement {
  tariff: Tariff,
  figures: Figures,
  lines: Map<Text, attachments.File>,  // a CSV for each title that's charged
  blank_lines: Text,                   // the CSV for any other
  closed_at: Moment,
}

pub Statement is store.Row {
  version = 2

  fn upgrade(take old: StatementV1) -> Statement {
    Statement {
      tariff: old.tariff,
      figures: old.bill.figures(),
      lines: old.lines,
      blank_lines: "file,path,size,days_alone,days_shared,days_in_trash,cost,trash_cost\r\n",
      closed_at: old.closed_at,
    }
  }
}

data StatementV1 {
  tariff: Tariff,
  bill: BillV1,
  lines: Map<Text, attachments.File>,
  closed_at: Moment,
} where bill.is_never_negative()

pub StatementV1 is store.Row

pub type State {
  pub titles: store.Table<Text, Title> = store.Table(),

  // By member and title.
  pub seats: store.Table<(Text, Text), Seat, store.InMemory, SeatIndexes> = store.Table(),

  // By title, where an administrator has set one.
  pub allowances: store.Table<Text, Allowance> = store.Table(),

  // The one copy of each file, by its SHA-256.
  pub contents: store.Table<Text, attachments.File> = store.Table(),
  pub holdings: store.Table<Text, Holding, store.InMemory, HoldingIndexes> = store.Table(),

  // By holding and month. No allowance limits moves, so only a month's last one is kept.
  pub moves: store.Table<(Text, YearMonth), Move> = store.Table(),

  // By the first month that each applies to.
  pub tariffs: store.Table<YearMonth, Tariff> = store.Table(),
  pub statements: store.Table<YearMonth, Statement> = store.Table(),

  // Numbered from 0 in the order that they were entered, which the clock may not show.
  pub entries: store.Table<Int, Entry, store.InMemory, EntryIndexes> = store.Table(),

  // How many changes to holdings were made in each month.
  revisions: store.Table<YearMonth, Int> = store.Table(),
}

pub State is store.Tables

pub fn State.edits(self, member: Str, title: Str) -> Bool { @seats.has((member, title)) }

// Whether any title holds the file or has it in the trash.
pub fn State.needs(self, file: Str) -> Bool { @holdings.count_by(it => it.needed_file, file) > 0 }

// Every file that a title holds or has in its trash is stored.
spec fn State.has_lost_nothing(self) -> Bool {
  every id: Text {
    if @holdings.row(id) is some(holding) and holding.stage is not :ended(_) {
      @contents.row(holding.file) is not none
    }
  }
}

pub proof fn new_state_has_lost_nothing() { claim State {}.has_lost_nothing() }

// Whether the holdings tell the same story as `earlier`'s up to `cutoff`.
pub spec fn State.agrees_before(self, earlier: State, cutoff: Moment) -> Bool {
  every id: Text {
    if @holdings.row(id) is some(holding) {
      holding.agrees_before(earlier.holdings.row(id), cutoff)
    } else {
      earlier.holdings.row(id) is none
    }
  }
}

pub spec fn State.keeps_moves_before(self, earlier: State, month: YearMonth) -> Bool {
  every key: (Text, YearMonth) {
    if key.1 < month { identical(@moves.row(key), earlier.moves.row(key)) }
  }
}

// The end of the last month that was closed.
fn closed_until(statements: store.Table<YearMonth, Statement>) -> Moment? {
  latest = statements.all().reversed().limit(1).keys()
  end_of(try latest.first())
}

pub fn end_of(month: YearMonth) -> Moment { month.last_day().start_of_day() + 24h }

// The time to record for a change to holdings. If the clock is set back into a closed month, the
// change counts from that month's end.
pub fn State.time_at(self, now: Moment) -> Moment { max(now, closed_until(@statements) else now) }

pub fn State.month_at(self, now: Moment) -> YearMonth { time.date(@time_at(now)).year_month() }

pub fn State.allowance(self, title: Str) -> Allowance {
  @allowances.get(title) else default_allowance
}

// This doesn't visit the holdings, so it takes no longer as they grow.
pub fn State.holdings_begun(self, title: Str, month: YearMonth) -> Int {
  @holdings.count_by(it => it.begun, (title, month))
}

// A move counts from its month on. There are later ones only if the clock has been set back.
pub fn State.record_move(edit self, id: Str, month: YearMonth, move: Move) {
  claim @keeps_moves_before(old self, month)

  for key in @moves.all().under(id).after((id, month)).keys() {
    if key.1 <= month { panic("a walk has only the keys in its range") }
    @moves.remove(key)
  }

  @moves.put((id, month), move)
}

pub fn State.invoice_for(self, month: YearMonth) -> Invoice? {
  latest = @entries.all_with_key(it => it.month, month).reversed().limit(1).values()
  latest.first()?.invoice
}

pub fn State.corrections_billed_in(self, month: YearMonth) -> List<Correction> {
  @entries.all_with_key(it => it.billed_in, month).values().filter_map(entry => entry.correction)
}

pub fn State.count_revision(edit self, now: Moment) {
  month = time.date(now).year_month()
  @revisions.put(month, (@revisions.get(month) else 0) + 1)
}

// If this is the same for two versions of the State, so is their history up to the month's end.
pub fn State.revision_through(self, month: YearMonth) -> Int {
  @revisions.all().through(month).values().sum()
}

pub const database = saved_state.Database<State>.new()

pub State is saved_state.Stored {
  keeps_members = true
  keeps_files = true

  fn add_to_change(before: State, edit after: State, edit tx: Tx) {
    if not is_unchanged(after.holdings, before.holdings) { after.count_revision(tx.now) }
  }

  fn rules(before: State, after: State, edit tx: Tx) {
    // A new table won't compile until it's listed here.
    State {
      titles: _,
      seats: _,
      allowances: _,
      contents: _,
      holdings: _,
      moves: _,
      tariffs: _,
      statements: _,
      entries: _,
      revisions: _,
    } = after

    // Seats, allowances and tariffs have no rule but who may change them.
    rules_for_administrators(before, after, edit tx)
    rules_for_titles(before, after, edit tx)
    rules_for_contents(before, after, edit tx)
    rules_for_holdings(before, after, edit tx)
    rules_for_holding_times(before, after, edit tx)
    rules_for_new_holdings(before, after, edit tx)
    rules_for_moves(before, after, edit tx)
    rules_for_statements(before, after, edit tx)
    rules_for_entries(before, after, edit tx)

    // This is only proved, since checking it would read every holding. It has to stay here: without
    // a `proved require` of its own, this function wouldn't pass those above on to each route.
    if not tx.skips_proof {
      proved require if before.has_lost_nothing() { after.has_lost_nothing() }
    }
  }
}

pub fn has_expired(holding: Holding?, now: Moment) -> Bool {
  holding?.stage is some(:in_trash(release)) and release.until <= now
}
