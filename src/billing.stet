// Prices a month's storage, and divides it among the titles. Nothing here reads the store or the
// clock, so the same files and tariff always give the same bill.
part billing_spec, proofs/billing

import ./money { Picodollars, Usd, picodollars_per_cent }
import ./tariff { Femtodollars, Tariff }
import ./usage { FileUse }

const femtodollars_per_picodollar = 1_000

// The first `days` days of a month.
pub data Period { days: Size, days_in_month: Size }
  where days <= days_in_month and 1 <= days_in_month <= 31

// What the whole group stored on one day, and what a month of such days would cost.
pub data Day { bytes: Size, monthly_cost: Femtodollars }

// What one file cost one title. `trash_cost` is the part of `cost` that's for `days_in_trash`.
pub data Line {
  file: Text,
  size: Size,
  days_alone: Int = 0,
  days_shared: Int = 0,
  days_in_trash: Int = 0,
  cost: Picodollars = 0,
  trash_cost: Picodollars = 0,
}

// What a title pays. `usage` and `trash_usage` are the totals of its lines, before rounding.
pub data Charge {
  title: Text,
  files: Size,
  usage: Picodollars,
  trash_usage: Picodollars,
  amount: Usd,
}

pub type Bill {
  pub readonly period: Period,
  pub readonly days: List<Day>,
  pub readonly list_total: Usd,  // with no volume discount
  pub readonly total: Usd,
  pub readonly charges: List<Charge>,  // in the order of the titles' ids
}
  claim @charges.sum(charge => charge.amount.units) == @total.units

  // Each title comes once, in order of id, and the total is divided by usage in that order.
  claim every j in 0..@charges.size {
    every i in 0..j { @charges[i].title < @charges[j].title }
  }
  claim divides(@total, @charges)

  // The bill never pays a title, or charges one that used nothing.
  claim every charge in @charges {
    charge.amount >= 0 and (charge.usage > 0 or charge.amount == 0)
  }

// A bill, and the lines behind each title's charge.
pub data Itemized { bill: Bill, lines: Map<Text, List<Line>> }

pub fn itemize(tariff: Tariff, period: Period, files: [FileUse]) -> Itemized {
  claim result.bill.period == period and result.is_for(tariff, files)

  // No cost goes missing from the lines, or is on two. All that's left for `rounding` is half a
  // cent from the total, and a picodollar from each share.
  spec rounding =
    result.bill.total.units * 10_000_000_000 - result.bill.charges.sum(charge => charge.usage)
  claim -5_000_000_000 < rounding <= 5_000_000_000 + share_count(files, period.days)

  days =
    daily_bytes(period, files).map(bytes => Day { bytes, monthly_cost: tariff.monthly_cost(bytes) })
  lines = lines_by_title(files, days, period)

  // The total comes from the tariff and the bytes, and not from the shares.
  total = rounded(days.sum(day => day.monthly_cost), period)
  list_total = rounded(days.sum(day => tariff.list_cost(day.bytes)), period)
  charges = charges_for(total, lines)
  proof charges_follow_files(charges, lines, files, days, period)
  proof usage_covers_cost(charges, tariff, files, days, period)
  proof total_is_near_usage(
    total,
    days.sum(day => day.monthly_cost),
    charges.sum(charge => charge.usage),
    share_count(files, period.days),
    period,
  )
  Itemized { bill: Bill { period, days, list_total, total, charges }, lines }
}

fn daily_bytes(period: Period, files: [FileUse]) -> List<Size> {
  claim result.size == period.days
  claim every day, bytes in result { bytes == stored_bytes(files, day) }

  var bytes = List<Size>.filled(period.days, 0)
  for at, file in files {
    invariant every day in 0..period.days { bytes[day] == stored_bytes(files[..at], day) }

    for day in 0..period.days {
      invariant every done in 0..day { bytes[done] == stored_bytes(files[..at + 1], done) }

      if file.payers(day).count > 0 { bytes[day] += file.size }
    }
  }

  bytes
}

fn lines_by_title(files: [FileUse], days: [Day], period: Period) -> Map<Text, List<Line>> {
  require days.size == period.days

  claim are_lines_of(result, files, days, period)

  var lines = Map<Text, List<Line>>()
  for at, file in files {
    invariant are_lines_of(lines, files[..at], days, period)

    prove every other: Text {
      if not pays_for(file, other, days.size) {
        has_lines(lines.get(other), other, files[..at + 1], days, period)
      }
    } by {
      unpaid_file_has_no_line(lines.get(other), other, files, at, days, period)
    }

    payers = List.filled_by(period.days, day => file.payers(day))
    for title, _ in file.calendars {
      invariant every other: Text {
        has_lines(
          lines.get(other),
          other,
          files[..if _rest.has(other) { at } else { at + 1 }],
          days,
          period,
        )
      }

      line = line_for(file, title, payers, days, period)
      if line.days_alone + line.days_shared + line.days_in_trash > 0 {
        lines.get_or_insert(title, []).push(line)
      }
    }
  }

  lines
}

fn line_for(
  file: FileUse,
  title: Str,
  payers: [usage.Payers],
  days: [Day],
  period: Period,
) -> Line {
  require payers.size == days.size and days.size <= 31
  proved require every day, today in payers { file.has_payers(day, today) }

  claim result.is_for(file, title, days.size, days, period)
  claim (result.days_alone + result.days_shared + result.days_in_trash > 0)
    == pays_for(file, title, days.size)

  // A title is charged nothing unless it's among a day's payers.
  claim if not pays_for(file, title, days.size) { result.cost == 0 }

  calendar = file.calendars[title]
  var line = Line { file: file.id, size: file.size }
  for day, today in payers {
    invariant line.is_for(file, title, day, days, period)
    invariant (line.days_alone + line.days_shared + line.days_in_trash > 0)
      == pays_for(file, title, day)

    prove file.has_payers(day, today)
    prove calendar[day] == file.standing(title, day)
    prove today.include(calendar[day]) == file.is_paid_by(title, day)

    if not today.include(calendar[day]) { continue }
    cost = days[day].share(file.size, today.count, period)
    line.cost += cost
    if today.standing is :in_trash {
      line.days_in_trash += 1
      line.trash_cost += cost
    } else if today.count == 1 {
      line.days_alone += 1
    } else {
      line.days_shared += 1
    }
  }

  line
}

// What the whole group owes for this day, rounded down.
pub fn Day.cost(self, period: Period) -> Picodollars {
  claim if @bytes > 0 and @monthly_cost >= 0 { result == @share_of(@bytes, 1, period) }

  @monthly_cost / (period.days_in_month * femtodollars_per_picodollar)
}

// What each of `payers` titles owes for `size` of this day's bytes. Every byte costs the same,
// which is how the volume discount is shared. It's rounded down, so that equal holders owe the
// same.
fn Day.share(self, size: Size, payers: Size, period: Period) -> Picodollars {
  claim result == @share_of(size, payers, period)

  if size == 0 { return 0 }
  @monthly_cost * size
    / (i128(@bytes) * payers * period.days_in_month * femtodollars_per_picodollar)
}

// Turns a sum of days' monthly costs into what those days cost.
fn rounded(monthly_costs: Femtodollars, period: Period) -> Usd {
  claim if monthly_costs >= 0 { is_rounded(result, monthly_costs, period) }

  cent = i128(period.days_in_month) * femtodollars_per_picodollar * picodollars_per_cent
  Usd.units(Int((monthly_costs + cent / 2) / cent))
}

fn charges_for(total: Usd, lines: Map<Text, List<Line>>) -> List<Charge> {
  claim are_charges_of(result, lines) and divides(total, result)
  claim every j in 0..result.size {
    every i in 0..j { result[i].title < result[j].title }
  }

  claim result.sum(charge => charge.amount.units) == total.units
  claim every charge in result {
    charge.amount >= 0 and (charge.usage > 0 or charge.amount == 0)
  }

  titles = lines.keys().sorted()
  prove every j in 0..titles.size {
    every i in 0..j { titles[i] != titles[j] }
  }

  prove every j in 0..titles.size {
    every i in 0..j { titles[i] < titles[j] }
  }

  usages = titles.map(title => lines[title].sum(line => line.cost))
  cents = money.apportion(total.units, usages)
  var charges = List<Charge>()
  for at, title in titles {
    invariant charges.map(charge => charge.title) == titles[..at]
    invariant charges.map(charge => charge.usage) == usages[..at]
    invariant charges.map(charge => charge.amount.units) == cents[..at]
    invariant every charge in charges { charge.sums_up(lines) }

    charges.push(Charge {
      title,
      files: lines[title].size,
      usage: usages[at],
      trash_usage: lines[title].sum(line => line.trash_cost),
      amount: Usd.units(cents[at]),
    })
  }

  charges
}
