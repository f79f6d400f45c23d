// The stored data, and the rules that every change to it has to pass.
import time { YearMonth }
import server/attachments
import server/saved_state { Tx }
import server/store
import ./figures { BillV1, Figures }
import ./holding { Holding, HoldingIndexes }
import ./invoice { Entry, EntryIndexes, Invoice }
import ./paths { FilePath }
import ./settlement { Correction }
import ./tariff { Tariff }

const id_characters = ascii_set("abcdefghijklmnopqrstuvwxyz0123456789-")

pub type TitleId = Text
  where 1 <= it.size <= 64 and it.bytes.all(byte => id_characters.has(byte)),
    "must be 1 to 64 lower-case letters, digits or hyphens"

pub type TitleName = Text where 1 <= it.size <= 200

// A magazine. Titles are never removed, since statements name them.
pub data Title { name: TitleName }

// How many holdings a title may begin in a month. Each one stays in memory for good.
pub type Allowance = Int where 0 <= it <= 10_000_000

const default_allowance = 100_000

// The role of the people who manage titles and the bill.
pub const administrator = 1

// A member's place among a title's editors.
pub data Seat { since: Moment }
pub data SeatIndexes { title: store.Index<Text> }

pub SeatIndexes is store.Indexes<(Text, Text), Seat> {
  fn add_keys(edit self, key: (Text, Text), _seat: Seat) { @title.add(key.1) }
}

// `id` comes from the same series as holdings' ids, so it shows which put a file in place last.
pub data Move { id: Text, to: FilePath }

// A closed month. It has all that its statement shows, so that nothing is ever worked out again.
pub data Statement {
  tariff: Tariff,
  figures: Figures,
  lines: Map<Text, attachments.File>,  // a CSV for each title that's charged
  blank_lines: Text,                   // the CSV for any other
  closed_at: Moment,
}

pub Statement is store.Row {
  version = 2

  fn upgrade(take old: StatementV1) -> Statement {
    Statement {
      tariff: old.tariff,
      figures: old.bill.figures(),
      lines: old.lines,
      blank_lines: "file,path,size,days_alone,days_shared,days_in_trash,cost,trash_cost\r\n",
      closed_at: old.closed_at,
    }
  }
}

data StatementV1 {
  tariff: Tariff,
  bill: BillV1,
  lines: Map<Text, attachments.File>,
  closed_at: Moment,
} where bill.is_never_negative()

pub StatementV1 is store.Row

pub type State {
  pub titles: store.Table<Text, Title> = store.Table(),

  // By member and title.
  pub seats: store.Table<(Text, Text), Seat, store.InMemory, SeatIndexes> = store.Table(),

  // By title, where an administrator has set one.
  pub allowances: store.Table<Text, Allowance> = store.Table(),

  // The one copy of each file, by its SHA-256.
  pub contents: store.Table<Text, attachments.File> = store.Table(),
  pub holdings: store.Table<Text, Holding, store.InMemory, HoldingIndexes> = store.Table(),

  // By holding and month. No allowance limits moves, so only a month's last one is kept.
  pub moves: store.Table<(Text, YearMonth), Move> = store.Table(),

  // By the first month that each applies to.
  pub tariffs: store.Table<YearMonth, Tariff> = store.Table(),
  pub statements: store.Table<YearMonth, Statement> = store.Table(),

  // Numbered from 0 in the order that they were entered, which the clock may not show.
  pub entries: store.Table<Int, Entry, store.InMemory, EntryIndexes> = store.Table(),

  // How many changes to holdings were made in each month.
  revisions: store.Table<YearMonth, Int> = store.Table(),
}

pub State is store.Tables

pub fn State.edits(self, member: Str, title: Str) -> Bool { @seats.has((member, title)) }

// Whether any title holds the file or has it in the trash.
pub fn State.needs(self, file: Str) -> Bool { @holdings.count_by(it => it.needed_file, file) > 0 }

// Every file that a title holds or has in its trash is stored.
spec fn State.has_lost_nothing(self) -> Bool {
  every id: Text {
    if @holdings.row(id) is some(holding) and holding.stage is not :ended(_) {
      @contents.row(holding.file) is not none
    }
  }
}

pub proof fn new_state_has_lost_nothing() { claim State {}.has_lost_nothing() }

// Whether the holdings tell the same story as `earlier`'s up to `cutoff`.
pub spec fn State.agrees_before(self, earlier: State, cutoff: Moment) -> Bool {
  every id: Text {
    if @holdings.row(id) is some(holding) {
      holding.agrees_before(earlier.holdings.row(id), cutoff)
    } else {
      earlier.holdings.row(id) is none
    }
  }
}

pub spec fn State.keeps_moves_before(self, earlier: State, month: YearMonth) -> Bool {
  every key: (Text, YearMonth) {
    if key.1 < month { identical(@moves.row(key), earlier.moves.row(key)) }
  }
}

// The end of the last month that was closed.
fn closed_until(statements: store.Table<YearMonth, Statement>) -> Moment? {
  latest = statements.all().reversed().limit(1).keys()
  end_of(try latest.first())
}

pub fn end_of(month: YearMonth) -> Moment { month.last_day().start_of_day() + 24h }

// The time to record for a change to holdings. If the clock is set back into a closed month, the
// change counts from that month's end.
pub fn State.time_at(self, now: Moment) -> Moment { max(now, closed_until(@statements) else now) }

pub fn State.month_at(self, now: Moment) -> YearMonth { time.date(@time_at(now)).year_month() }

pub fn State.allowance(self, title: Str) -> Allowance {
  @allowances.get(title) else default_allowance
}

// This doesn't visit the holdings, so it takes no longer as they grow.
pub fn State.holdings_begun(self, title: Str, month: YearMonth) -> Int {
  @holdings.count_by(it => it.begun, (title, month))
}

// The move that a month's statement goes by, if the holding had been moved by then.
pub fn State.last_move_through(self, id: Str, month: YearMonth) -> Move? {
  @moves.all().under(id).through((id, month)).reversed().limit(1).values().first()
}

// A move counts from its month on. There are later ones only if the clock has been set back.
pub fn State.record_move(edit self, id: Str, month: YearMonth, move: Move) {
  claim @keeps_moves_before(old self, month)

  for key in @moves.all().under(id).after((id, month)).keys() {
    if key.1 <= month { panic("a walk has only the keys in its range") }
    @moves.remove(key)
  }

  @moves.put((id, month), move)
}

fn State.is_where_last_moved(self, id: Str) -> Bool {
  latest = @moves.all().under(id).reversed().limit(1).values()
  @holdings.get(id)?.moved_to == latest.first()?.to
}

pub fn State.invoice_for(self, month: YearMonth) -> Invoice? {
  latest = @entries.all_with_key(it => it.month, month).reversed().limit(1).values()
  latest.first()?.invoice
}

pub fn State.corrections_billed_in(self, month: YearMonth) -> List<Correction> {
  @entries.all_with_key(it => it.billed_in, month).values().filter_map(entry => entry.correction)
}

// Whether what has been billed for a closed month is each title's share of its latest invoice.
fn State.is_paid_up(self, month: YearMonth, closed: Figures) -> Bool {
  first = closed.split(closed.settlement?.invoice) catch _ { return false }
  last = closed.split(@invoice_for(month)) catch _ { return false }
  entries = @entries.all_with_key(it => it.month, month).values()
  settlement.leads_to(first, entries.filter_map(entry => entry.correction), last)
}

pub fn State.count_revision(edit self, now: Moment) {
  month = time.date(now).year_month()
  @revisions.put(month, (@revisions.get(month) else 0) + 1)
}

// If this is the same for two versions of the State, so is their history up to the month's end.
pub fn State.revision_through(self, month: YearMonth) -> Int {
  @revisions.all().through(month).values().sum()
}

pub const database = saved_state.Database<State>.new()

pub State is saved_state.Stored {
  keeps_members = true
  keeps_files = true

  fn add_to_change(before: State, edit after: State, edit tx: Tx) {
    if not after.holdings.all_changes(before.holdings, (_, _, _) => false) {
      after.count_revision(tx.now)
    }
  }

  fn rules(before: State, after: State, edit tx: Tx) {
    // A new table won't compile until it's listed here.
    State {
      titles,
      seats,
      allowances,
      contents,
      holdings,
      moves,
      tariffs,
      statements,
      entries,
      revisions: _,
    } = after

    by_administrator = tx.role >= administrator
      or (titles.all_changes(before.titles, (_, _, _) => false)
        and seats.all_changes(before.seats, (_, _, _) => false)
        and allowances.all_changes(before.allowances, (_, _, _) => false)
        and tariffs.all_changes(before.tariffs, (_, _, _) => false)
        and statements.all_changes(before.statements, (_, _, _) => false)
        and entries.all_changes(before.entries, (_, _, _) => false))
    tx.guard_rule(
      "only an administrator changes titles, editors, allowances, tariffs, statements and invoices",
      by_administrator,
    )

    one_remains = tx.members.new_roles().is_empty()
      or (tx.members.get(tx.user_id) is some(caller) and caller.role >= administrator)
    tx.guard_rule("whoever changes a role is still an administrator afterward", one_remains)

    titles_stay = titles.all_old_rows(before.titles, _ => false)
    kept_titles_stay = tx.keeps_rule("a title is never changed or removed", titles_stay)
    proved require kept_titles_stay
    tx.guard_rule(
      "there are at most 1,000 titles",
      titles.size() <= 1_000,
      message: "There are too many titles.",
    )

    by_editors = holdings.all_changes(before.holdings, (_, old_row, new_row) => {
      new_row is some(holding)
        and (before.edits(tx.user_id, holding.title) or has_expired(old_row, tx.now))
    })

    kept_by_editors = tx.keeps_rule("only a title's editors change its holdings", by_editors)
    proved require kept_by_editors

    goes_forward = holdings.all_changes(before.holdings, (_, old_row, new_row) => {
      new_row is some(holding) and holding.can_follow(old_row)
    })

    kept_goes_forward = tx.keeps_rule("a holding's record is only added to", goes_forward)
    proved require kept_goes_forward

    only_twins_merge = holdings.all_changes(before.holdings, (_, old_row, new_row) => {
      holding = new_row else return true
      :ended(release) = holding.stage else return true
      if old_row?.stage is not some(:held) { return true }
      holdings.find(it => it.held_path, (holding.title, holding.path())) is some((_, heir))
        and heir.file == holding.file
        and heir.since <= release.at
    })

    tx.guard_rule(
      "a holding skips the trash only if the same file takes its place",
      only_twins_merge,
    )

    moves_match = holdings.all_changes(before.holdings, (id, old_row, new_row) => {
      new_row?.moved_to == old_row?.moved_to or after.is_where_last_moved(id)
    })
      and moves.all_changes(before.moves, ((id, _), _, _) => {
        holdings.get(id)?.moved_to != before.holdings.get(id)?.moved_to
          and after.is_where_last_moved(id)
      })

    tx.guard_rule("a move is recorded just when a holding's path changes", moves_match)

    // This month comes after every closed one.
    earlier_paths_stay =
      moves.all_changes(before.moves, ((_, month), _, _) => month >= before.month_at(tx.now))
    kept_earlier_paths_stay = tx.keeps_rule("earlier months keep their paths", earlier_paths_stay)
    proved require kept_earlier_paths_stay

    statements_stay = statements.all_old_rows(before.statements, _ => false)
    kept_statements_stay = tx.keeps_rule("a closed statement never changes", statements_stay)
    proved require kept_statements_stay

    closed_when_over =
      statements.all_changes(before.statements, (month, _, _) => end_of(month) <= tx.now)
    kept_closed_when_over = tx.keeps_rule("a month is closed only once it's over", closed_when_over)
    proved require kept_closed_when_over

    entries_stay = entries.all_old_rows(before.entries, _ => false)
    kept_entries_stay = tx.keeps_rule("an invoice entry is never changed or removed", entries_stay)
    proved require kept_entries_stay

    billed_when_open = entries.all_changes(before.entries, (_, _, new_row) => {
      new_row is some(entry)
        and not statements.has(entry.billed_in)
        and if statements.has(entry.month) {
          entry.billed_in == before.month_at(tx.now) and entry.correction?.month == entry.month
        } else {
          entry.billed_in == entry.month and entry.correction is none
        }
    })

    tx.guard_rule(
      "an entry is billed in its own month, or if that's closed, in the current one",
      billed_when_open,
    )

    nothing_missed = statements.all_changes(before.statements, (month, _, new_row) => {
      shown = new_row?.figures.settlement
      shown?.invoice == after.invoice_for(month)
        and (shown?.corrections else []) == after.corrections_billed_in(month)
    })

    tx.guard_rule("a month is closed with its invoice and all that's billed in it", nothing_missed)

    paid_up = entries.all_changes(before.entries, (_, _, new_row) => {
      entry = new_row else return false
      closed = statements.get(entry.month) else return true
      after.is_paid_up(entry.month, closed.figures)
    })

    tx.guard_rule("corrections bring each title to its share of the latest invoice", paid_up)

    history_stays = holdings.all_changes(before.holdings, (_, old_row, new_row) => {
      cutoff = closed_until(before.statements) else return true
      new_row is some(holding) and holding.agrees_before(old_row, cutoff)
    })

    kept_history_stays = tx.keeps_rule("a closed month's history never changes", history_stays)
    proved require kept_history_stays

    // Closing a month relies on this too, since it ignores the changes that were made afterward.
    past_stays = holdings.all_changes(before.holdings, (_, old_row, new_row) => {
      new_row is some(holding) and holding.agrees_before(old_row, tx.now)
    })

    kept_past_stays = tx.keeps_rule("no change to a holding is backdated", past_stays)
    proved require kept_past_stays

    // A holding that was dated ahead would use a later month's allowance.
    within_allowance = holdings.all_changes(before.holdings, (_, old_row, new_row) => {
      if old_row is not none { return true }
      month = before.month_at(tx.now)
      new_row is some(holding)
        and holding.first_month() == month
        and after.holdings_begun(holding.title, month) <= before.allowance(holding.title)
    })

    kept_within_allowance =
      tx.keeps_rule("no title begins a holding beyond its allowance", within_allowance)
    proved require kept_within_allowance

    stored_once = contents.all_changes(before.contents, (id, _, new_row) => {
      new_row is none or new_row?.sha256 == id
    })

    kept_stored_once = tx.keeps_rule("a file is stored once, under its own hash", stored_once)
    proved require kept_stored_once

    stored_while_needed = contents.all_changes(
      before.contents,
      (file, _, _) => contents.has(file) == after.needs(file),
    )
      and holdings.all_changes(before.holdings, (_, _, new_row) => {
        new_row is some(holding) and contents.has(holding.file) == after.needs(holding.file)
      })

    tx.guard_rule(
      "a file is stored for just as long as it's held or in the trash",
      stored_while_needed,
    )

    // A bill takes a file's size from any one of its holdings.
    sizes_match = holdings.all_changes(before.holdings, (_, old_row, new_row) => {
      old_row is not none
        or (new_row is some(holding) and contents.get(holding.file)?.blob.size == holding.size)
    })

    tx.guard_rule("a new holding has its file's size", sizes_match)

    if not tx.skips_proof {
      proved require if before.has_lost_nothing() { after.has_lost_nothing() }
    }
  }
}

pub fn has_expired(holding: Holding?, now: Moment) -> Bool {
  holding?.stage is some(:in_trash(release)) and release.until <= now
}
