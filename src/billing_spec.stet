// The steps of "How the bill is divided" in README.md, as terms for claims. None of this is built.
// Keep it apart from the code that it checks, so that one slip can't change both.
part of billing

// All four steps.
pub spec fn Itemized.is_for(self, tariff: Tariff, files: [FileUse]) -> Bool {
  Bill { period, days, list_total, total, charges } = @bill
  are_priced(days, tariff, period, files)
    and is_rounded(total, days.sum(day => day.monthly_cost), period)
    and is_rounded(list_total, days.sum(day => day.bytes * tariff.tiers[0].price.units), period)
    and are_lines_of(@lines, files, days, period)
    and are_charges_of(charges, @lines)
    and are_owed(charges, files, days, period)
    and divides(total, charges)
}

// Each day costs the tariff's price for all that was stored on it.
pub spec fn are_priced(days: [Day], tariff: Tariff, period: Period, files: [FileUse]) -> Bool {
  days.size == period.days and every at, day in days {
    day.bytes == stored_bytes(files, at) and day.monthly_cost == tariff.cost_by_byte(day.bytes)
  }
}

// A file counts once on each day that it's stored, however many titles have it.
pub spec fn stored_bytes(files: [FileUse], day: Int) -> Int {
  files.sum(file => if file.is_stored(day) { file.size } else { 0 })
}

// What a title owes for a file on one day.
pub spec fn owed_on(file: FileUse, title: Str, day: Int, days: [Day], period: Period) -> Int {
  if 0 <= day < days.size and file.is_paid_by(title, day) {
    days[day].share_of(file.size, file.payer_count(day), period)
  } else {
    0
  }
}

// The same over all the days.
pub spec fn owed_for(file: FileUse, title: Str, days: [Day], period: Period) -> Int {
  range_list(0, days.size).sum(day => owed_on(file, title, day, days, period))
}

// Whether a line is right for the days before `end`.
pub spec fn Line.is_for(
  self,
  file: FileUse,
  title: Str,
  end: Int,
  days: [Day],
  period: Period,
) -> Bool {
  past = range_list(0, end)
  @file == file.id
    and @size == file.size
    and @days_alone == past.count(day => file.role(title, day) is :alone)
    and @days_shared == past.count(day => file.role(title, day) is :sharing)
    and @days_in_trash == past.count(day => file.role(title, day) is :in_trash)
    and @cost == past.sum(day => owed_on(file, title, day, days, period))
    and @trash_cost == past.sum(day => {
      if file.role(title, day) is :in_trash { owed_on(file, title, day, days, period) } else { 0 }
    })
}

pub spec fn pays_for(file: FileUse, title: Str, days: Int) -> Bool {
  any day in 0..days { file.is_paid_by(title, day) }
}

// Each title has one line for each file that it pays for on some day, and no other.
pub spec fn are_lines_of(
  lines: Map<Text, List<Line>>,
  files: [FileUse],
  days: [Day],
  period: Period,
) -> Bool {
  every title: Text { has_lines(lines.get(title), title, files, days, period) }
}

pub spec fn has_lines(
  found: List<Line>?,
  title: Str,
  files: [FileUse],
  days: [Day],
  period: Period,
) -> Bool {
  opaque
  lines = found else []
  paid = files.filter(file => pays_for(file, title, days.size))
  (found is none) == paid.is_empty()
    and lines.size == paid.size
    and lines.sum(line => line.cost) == files.sum(file => owed_for(file, title, days, period))
    and every at, line in lines { line.is_for(paid[at], title, days.size, days, period) }
}

pub spec fn Day.share_of(self, size: Int, payers: Int, period: Period) -> Int {
  opaque
  spec parts = @bytes * payers * period.days_in_month * 1_000

  // It's less than a picodollar under the exact share.
  claim if parts > 0 and @monthly_cost >= 0 and size >= 0 {
    result >= 0 and result * parts <= @monthly_cost * size < (result + 1) * parts
  }

  divisor = @bytes * payers * period.days_in_month * 1_000
  if divisor == 0 { 0 } else { @monthly_cost * size / divisor }
}

// Whether `amount` is what those days cost to the nearest cent, with half a cent rounded up.
pub spec fn is_rounded(amount: Usd, monthly_costs: Int, period: Period) -> Bool {
  half_cent = period.days_in_month * 5_000_000_000_000
  (2 * amount.units - 1) * half_cent <= monthly_costs < (2 * amount.units + 1) * half_cent
}

// Just the titles that have lines are charged, and each charge sums up its title's.
pub spec fn are_charges_of(charges: [Charge], lines: Map<Text, List<Line>>) -> Bool {
  is_permutation(charges.map(charge => charge.title), lines.entry_list().map(entry => entry.key))
    and every charge in charges { charge.sums_up(lines) }
}

pub spec fn Charge.sums_up(self, lines: Map<Text, List<Line>>) -> Bool {
  lines.get(@title) is some(own)
    and @files == own.size
    and @usage == own.sum(line => line.cost)
    and @trash_usage == own.sum(line => line.trash_cost)
}

pub spec fn divides(total: Usd, charges: [Charge]) -> Bool {
  money.is_apportioned(
    total.units,
    charges.map(charge => charge.usage),
    charges.map(charge => charge.amount.units),
  )
}

// Just the titles that pay for some file are charged. Each one's usage is its shares for the days
// that it pays for, and nothing else.
pub spec fn are_owed(charges: [Charge], files: [FileUse], days: [Day], period: Period) -> Bool {
  titles = charges.map(charge => charge.title)
  every title: Text {
    titles.has(title) == any file in files { pays_for(file, title, days.size) }
  }
    and every charge in charges {
      charge.usage == files.sum(file => owed_for(file, charge.title, days, period))
    }
}

// There's a share for each payer of each file on each day.
pub spec fn share_count(files: [FileUse], days: Int) -> Int {
  range_list(0, days).sum(day => shares_on(files, day))
}

pub spec fn shares_on(files: [FileUse], day: Int) -> Int {
  files.sum(file => file.payer_count(day))
}
