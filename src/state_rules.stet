// The rules that every change to the stored data has to pass, table by table.
//
// Every rule is checked as a change is made, and a change that breaks one saves nothing.
// - A `keeps_rule` is also proved of every route and job. The proof needs its result to have a
//   name, with `proved require` on the next line.
// - A `guard_rule` is only checked. An honest request can break the limit on titles. The others
//   don't prove as they're written, in part since a proof starts from any stored rows at all.
part of state

// Whether the change added, edited and removed no row.
fn is_unchanged<K: store.SavedKey, V: Copy + Equal + Owned, By: store.Indexes<K, V>>(
  after: store.Table<K, V, store.InMemory, By>,
  before: store.Table<K, V, store.InMemory, By>,
) -> Bool {
  after.all_changes(before, (_, _, _) => false)
}

// Whether the change edited and removed no row.
fn is_only_added_to<K: store.SavedKey, V: Copy + Equal + Owned, By: store.Indexes<K, V>>(
  after: store.Table<K, V, store.InMemory, By>,
  before: store.Table<K, V, store.InMemory, By>,
) -> Bool {
  after.all_old_rows(before, _ => false)
}

fn rules_for_administrators(before: State, after: State, edit tx: Tx) {
  by_administrator = tx.role >= administrator
    or (is_unchanged(after.titles, before.titles)
      and is_unchanged(after.seats, before.seats)
      and is_unchanged(after.allowances, before.allowances)
      and is_unchanged(after.tariffs, before.tariffs)
      and is_unchanged(after.statements, before.statements)
      and is_unchanged(after.entries, before.entries))
  tx.guard_rule(
    "only an administrator changes titles, editors, allowances, tariffs, statements and invoices",
    by_administrator,
  )

  one_remains = tx.members.new_roles().is_empty()
    or (tx.members.get(tx.user_id) is some(caller) and caller.role >= administrator)
  tx.guard_rule("whoever changes a role is still an administrator afterward", one_remains)
}

fn rules_for_titles(before: State, after: State, edit tx: Tx) {
  titles_stay = is_only_added_to(after.titles, before.titles)
  kept_titles_stay = tx.keeps_rule("a title is never changed or removed", titles_stay)
  proved require kept_titles_stay

  tx.guard_rule(
    "there are at most 1,000 titles",
    after.titles.size() <= 1_000,
    message: "There are too many titles.",
  )
}

fn rules_for_contents(before: State, after: State, edit tx: Tx) {
  stored_once = after.contents.all_changes(before.contents, (id, _, new_row) => {
    new_row is none or new_row?.sha256 == id
  })

  kept_stored_once = tx.keeps_rule("a file is stored once, under its own hash", stored_once)
  proved require kept_stored_once

  stored_while_needed = after.contents.all_changes(before.contents, (file, _, _) => {
    after.contents.has(file) == after.needs(file)
  })
    and after.holdings.all_changes(before.holdings, (_, _, new_row) => {
      new_row is some(holding) and after.contents.has(holding.file) == after.needs(holding.file)
    })

  tx.guard_rule(
    "a file is stored for just as long as it's held or in the trash",
    stored_while_needed,
  )
}

// Who may change a holding, and how its record may go on.
fn rules_for_holdings(before: State, after: State, edit tx: Tx) {
  by_editors = after.holdings.all_changes(before.holdings, (_, old_row, new_row) => {
    new_row is some(holding)
      and (before.edits(tx.user_id, holding.title) or has_expired(old_row, tx.now))
  })

  kept_by_editors = tx.keeps_rule("only a title's editors change its holdings", by_editors)
  proved require kept_by_editors

  goes_forward = after.holdings.all_changes(before.holdings, (_, old_row, new_row) => {
    new_row is some(holding) and holding.can_follow(old_row)
  })

  kept_goes_forward = tx.keeps_rule("a holding's record is only added to", goes_forward)
  proved require kept_goes_forward

  only_twins_merge = after.holdings.all_changes(before.holdings, (_, old_row, new_row) => {
    holding = new_row else return true
    :ended(release) = holding.stage else return true
    if old_row?.stage is not some(:held) { return true }
    after.holdings.find(it => it.held_path, (holding.title, holding.path())) is some((_, heir))
      and heir.file == holding.file
      and heir.since <= release.at
  })

  tx.guard_rule("a holding skips the trash only if the same file takes its place", only_twins_merge)
}

// What a holding says of the past stays as it was.
fn rules_for_holding_times(before: State, after: State, edit tx: Tx) {
  history_stays = after.holdings.all_changes(before.holdings, (_, old_row, new_row) => {
    cutoff = closed_until(before.statements) else return true
    new_row is some(holding) and holding.agrees_before(old_row, cutoff)
  })

  kept_history_stays = tx.keeps_rule("a closed month's history never changes", history_stays)
  proved require kept_history_stays

  // Closing a month relies on this too, since it ignores the changes that were made afterward.
  past_stays = after.holdings.all_changes(before.holdings, (_, old_row, new_row) => {
    new_row is some(holding) and holding.agrees_before(old_row, tx.now)
  })

  kept_past_stays = tx.keeps_rule("no change to a holding is backdated", past_stays)
  proved require kept_past_stays
}

fn rules_for_new_holdings(before: State, after: State, edit tx: Tx) {
  // A holding that was dated ahead would use a later month's allowance.
  within_allowance = after.holdings.all_changes(before.holdings, (_, old_row, new_row) => {
    if old_row is not none { return true }
    month = before.month_at(tx.now)
    new_row is some(holding)
      and holding.first_month() == month
      and after.holdings_begun(holding.title, month) <= before.allowance(holding.title)
  })

  kept_within_allowance =
    tx.keeps_rule("no title begins a holding beyond its allowance", within_allowance)
  proved require kept_within_allowance

  // A bill takes a file's size from any one of its holdings.
  sizes_match = after.holdings.all_changes(before.holdings, (_, old_row, new_row) => {
    old_row is not none
      or (new_row is some(holding) and after.contents.get(holding.file)?.blob.size == holding.size)
  })

  tx.guard_rule("a new holding has its file's size", sizes_match)
}

fn rules_for_moves(before: State, after: State, edit tx: Tx) {
  moves_match = after.holdings.all_changes(before.holdings, (id, old_row, new_row) => {
    new_row?.moved_to == old_row?.moved_to or after.is_where_last_moved(id)
  })
    and after.moves.all_changes(before.moves, ((id, _), _, _) => {
      after.holdings.get(id)?.moved_to != before.holdings.get(id)?.moved_to
        and after.is_where_last_moved(id)
    })

  tx.guard_rule("a move is recorded just when a holding's path changes", moves_match)

  // This month comes after every closed one.
  earlier_paths_stay =
    after.moves.all_changes(before.moves, ((_, month), _, _) => month >= before.month_at(tx.now))
  kept_earlier_paths_stay = tx.keeps_rule("earlier months keep their paths", earlier_paths_stay)
  proved require kept_earlier_paths_stay
}

fn State.is_where_last_moved(self, id: Str) -> Bool {
  latest = @moves.all().under(id).reversed().limit(1).values()
  @holdings.get(id)?.moved_to == latest.first()?.to
}

fn rules_for_statements(before: State, after: State, edit tx: Tx) {
  statements_stay = is_only_added_to(after.statements, before.statements)
  kept_statements_stay = tx.keeps_rule("a closed statement never changes", statements_stay)
  proved require kept_statements_stay

  closed_when_over =
    after.statements.all_changes(before.statements, (month, _, _) => end_of(month) <= tx.now)
  kept_closed_when_over = tx.keeps_rule("a month is closed only once it's over", closed_when_over)
  proved require kept_closed_when_over

  nothing_missed = after.statements.all_changes(before.statements, (month, _, new_row) => {
    shown = new_row?.figures.settlement
    shown?.invoice == after.invoice_for(month)
      and (shown?.corrections else []) == after.corrections_billed_in(month)
  })

  tx.guard_rule("a month is closed with its invoice and all that's billed in it", nothing_missed)
}

fn rules_for_entries(before: State, after: State, edit tx: Tx) {
  entries_stay = is_only_added_to(after.entries, before.entries)
  kept_entries_stay = tx.keeps_rule("an invoice entry is never changed or removed", entries_stay)
  proved require kept_entries_stay

  billed_when_open = after.entries.all_changes(before.entries, (_, _, new_row) => {
    new_row is some(entry)
      and not after.statements.has(entry.billed_in)
      and if after.statements.has(entry.month) {
        entry.billed_in == before.month_at(tx.now) and entry.correction?.month == entry.month
      } else {
        entry.billed_in == entry.month and entry.correction is none
      }
  })

  tx.guard_rule(
    "an entry is billed in its own month, or if that's closed, in the current one",
    billed_when_open,
  )

  paid_up = after.entries.all_changes(before.entries, (_, _, new_row) => {
    entry = new_row else return false
    closed = after.statements.get(entry.month) else return true
    after.is_paid_up(entry.month, closed.figures)
  })

  tx.guard_rule("corrections bring each title to its share of the latest invoice", paid_up)
}

// Whether what has been billed for a closed month is each title's share of its latest invoice.
fn State.is_paid_up(self, month: YearMonth, closed: Figures) -> Bool {
  first = closed.split(closed.settlement?.invoice) catch _ { return false }
  last = closed.split(@invoice_for(month)) catch _ { return false }
  entries = @entries.all_with_key(it => it.month, month).values()
  settlement.leads_to(first, entries.filter_map(entry => entry.correction), last)
}
