// What releasing a file or a folder would do to everyone's charges. It bills a whole month in which
// nothing else changes, with the code that makes statements, before and after the release.
import json { Json }
import time
import server/http { Request, SignedIn }
import server/verbs { Verbs }
import ./access { Desk }
import ./billing { Bill, Period }
import ./holding { Holding }
import ./ledger
import ./library
import ./limits { whole_library }
import ./money { Usd }
import ./paths { Selection }
import ./state { State, database }
import ./usage { Calendar, Standing }

pub fn add_routes(edit router: http.Router<Text>) {
  router.with(whole_library, group => { group.read("GET /titles/:title/release-preview", show) })
}

data Shift is Json { title: Text, pays_more: Usd }

// The change in a month's charges. What the title saves, either the others pay or nobody does.
data Effect is Json { saves: Usd, shifted: Usd, bill_falls_by: Usd, shifts: List<Shift> }

data Preview is Json {
  holdings: Int,
  monthly_charge: Usd,
  lasting_charge: Usd,
  while_in_trash: Effect,
  once_deleted: Effect,
}

data PreviewQuery is http.Query { path: Selection }

fn show(caller: SignedIn<Text>, request: Request, title: Str, wanted: PreviewQuery) -> Preview {
  now = Clock.now()
  database.read(request, state => {
    preview(state, access.desk(state, caller, title), wanted.path, state.time_at(now))
  })
}

fn preview(state: State, desk: Desk, selection: Selection, now: Moment) -> Preview {
  release = Proposal { title: desk.title, selection }

  // At first, the trash that's there now is billed too. In time it's all gone.
  as_is = bill_if(state, release, now, :holding, :in_trash)
  trashed = bill_if(state, release, now, :in_trash, :in_trash)
  kept = bill_if(state, release, now, :holding, :absent)
  deleted = bill_if(state, release, now, :absent, :absent)
  Preview {
    holdings: library.held(state, desk, selection).count(),
    monthly_charge: charge_of(as_is, desk.title),
    lasting_charge: charge_of(kept, desk.title),
    while_in_trash: effect(desk.title, as_is, trashed),
    once_deleted: effect(desk.title, kept, deleted),
  }
}

// A release that hasn't been made.
data Proposal { title: Text, selection: Selection }

fn Proposal.covers(self, holding: Holding) -> Bool {
  holding.title == @title and paths.covers(@selection, holding.path())
}

// A month's bill, if what `release` would take had the standing `selected`, and all that's in any
// title's trash now had the standing `trash`.
fn bill_if(
  state: State,
  release: Proposal,
  now: Moment,
  selected: Standing,
  trash: Standing,
) -> Bill {
  files = ledger.file_uses(state, holding => {
    standing: Standing = match holding.standing_now(now) {
      :holding => if release.covers(holding) { selected } else { :holding }
      :in_trash => trash
      :absent => :absent
    }

    calendar: Calendar = [standing; 31]
    calendar
  })

  // Every day is alike, so one stands for the month.
  tariff = ledger.tariff_for(state, time.date(now).year_month())
  billing.itemize(tariff, Period { days: 1, days_in_month: 1 }, files).bill
}

fn effect(title: Str, before: Bill, after: Bill) -> Effect {
  claim result.saves == result.shifted + result.bill_falls_by

  var others =
    (before.charges + after.charges).map(charge => charge.title).filter(it => it != title)
  others.sort()
  others.dedup()
  shifts = others.map(other => Shift {
    title: other,
    pays_more: charge_of(after, other) - charge_of(before, other),
  })

  Effect {
    saves: charge_of(before, title) - charge_of(after, title),
    shifted: charges_except(after, title) - charges_except(before, title),
    bill_falls_by: before.total - after.total,
    shifts: shifts.filter(shift => shift.pays_more != 0),
  }
}

fn charge_of(bill: Bill, title: Str) -> Usd {
  Usd.units(bill.charges.sum(charge => if charge.title == title { charge.amount.units } else { 0 }))
}

fn charges_except(bill: Bill, title: Str) -> Usd {
  claim result + charge_of(bill, title) == bill.total

  Usd.units(bill.charges.sum(charge => if charge.title == title { 0 } else { charge.amount.units }))
}
