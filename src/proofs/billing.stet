// Lemmas for the claims in billing.stet.
part of billing

proof fn unpaid_file_has_no_line(
  found: List<Line>?,
  title: Str,
  files: [FileUse],
  at: Int,
  days: [Day],
  period: Period,
) {
  require 0 <= at < files.size and has_lines(found, title, files[..at], days, period)
  require not pays_for(files[at], title, days.size)

  claim has_lines(found, title, files[..at + 1], days, period)

  prove owed_for(files[at], title, days, period) == 0
}

proof fn charges_follow_files(
  charges: [Charge],
  lines: Map<Text, List<Line>>,
  files: [FileUse],
  days: [Day],
  period: Period,
) {
  require are_lines_of(lines, files, days, period) and are_charges_of(charges, lines)

  claim are_owed(charges, files, days, period)

  titles = charges.map(charge => charge.title)
  prove every title: Text { titles.has(title) == lines.has(title) }
}

// What all of a file's payers owe for it on one day.
spec fn paid_for(file: FileUse, at: Int, days: [Day], period: Period) -> Int {
  if at < 0 or at >= days.size { return 0 }
  file.payer_count(at) * days[at].share_of(file.size, file.payer_count(at), period)
}

spec fn paid_on(files: [FileUse], at: Int, days: [Day], period: Period) -> Int {
  files.sum(file => paid_for(file, at, days, period))
}

spec fn paid_in_all(file: FileUse, days: [Day], period: Period) -> Int {
  range_list(0, days.size).sum(at => paid_for(file, at, days, period))
}

// Whether `paid` is `cost / scale`, less at most one for each share.
spec fn covers(paid: Int, shares: Int, scale: Int, cost: Int) -> Bool {
  paid * scale <= cost <= (paid + shares) * scale
}

// The titles' usages are added up again by file, and then by day.
proof fn usage_covers_cost(
  charges: [Charge],
  tariff: Tariff,
  files: [FileUse],
  days: [Day],
  period: Period,
) {
  require are_priced(days, tariff, period, files) and are_owed(charges, files, days, period)
  require every day in days { day.monthly_cost >= 0 }
  require every j in 0..charges.size {
    every i in 0..j { charges[i].title < charges[j].title }
  }

  claim covers(
    charges.sum(charge => charge.usage),
    share_count(files, days.size),
    period.days_in_month * 1_000,
    days.sum(day => day.monthly_cost),
  )

  titles = charges.map(charge => charge.title)
  prove every file in files {
    paid_in_all(file, days, period)
      == charges.sum(charge => owed_for(file, charge.title, days, period))
  } by {
    file_by_title(file, titles, days, period)
  }

  sum_by_rows_or_columns(
    charges,
    files,
    (charge, file) => owed_for(file, charge.title, days, period),
    charge => charge.usage,
    file => paid_in_all(file, days, period),
  )
  sum_by_rows_or_columns(
    files,
    range_list(0, days.size),
    (file, at) => paid_for(file, at, days, period),
    file => paid_in_all(file, days, period),
    at => paid_on(files, at, days, period),
  )
  days_are_covered(tariff, files, days.size, days, period)
}

proof fn file_by_title(file: FileUse, titles: [Text], days: [Day], period: Period) {
  require every j in 0..titles.size {
    every i in 0..j { titles[i] != titles[j] }
  }

  require every title: Text {
    if pays_for(file, title, days.size) { titles.has(title) }
  }

  claim paid_in_all(file, days, period) == titles.sum(title => owed_for(file, title, days, period))

  prove every at in 0..days.size {
    paid_for(file, at, days, period) == titles.sum(title => owed_on(file, title, at, days, period))
  } by {
    usage.count_payers_among(file, titles, at)
    equal_shares(file, titles, at, days, period)
  }

  sum_by_rows_or_columns(
    titles,
    range_list(0, days.size),
    (title, at) => owed_on(file, title, at, days, period),
    title => owed_for(file, title, days, period),
    at => paid_for(file, at, days, period),
  )
}

proof fn equal_shares(file: FileUse, titles: [Text], at: Int, days: [Day], period: Period) {
  require 0 <= at < days.size

  claim titles.sum(title => owed_on(file, title, at, days, period))
    == titles.count(title => file.is_paid_by(title, at))
      * days[at].share_of(file.size, file.payer_count(at), period)

  if titles.size > 0 {
    equal_shares(file, titles[..titles.size - 1], at, days, period)
  }
}

proof fn days_are_covered(tariff: Tariff, files: [FileUse], end: Int, days: [Day], period: Period) {
  require 0 <= end <= days.size and are_priced(days, tariff, period, files)
  require every day in days { day.monthly_cost >= 0 }
  decreases end

  claim covers(
    range_list(0, end).sum(at => paid_on(files, at, days, period)),
    share_count(files, end),
    period.days_in_month * 1_000,
    days[..end].sum(day => day.monthly_cost),
  )

  if end > 0 {
    days_are_covered(tariff, files, end - 1, days, period)
    day_is_covered(files, end - 1, days, period)
  }
}

proof fn day_is_covered(files: [FileUse], at: Int, days: [Day], period: Period) {
  require 0 <= at < days.size and days[at].bytes == stored_bytes(files, at)
  require days[at].monthly_cost >= 0 and (days[at].bytes > 0 or days[at].monthly_cost == 0)

  claim covers(
    paid_on(files, at, days, period),
    shares_on(files, at),
    period.days_in_month * 1_000,
    days[at].monthly_cost,
  )

  if days[at].bytes > 0 {
    files_are_covered(files, at, days, period)
  } else {
    prove every file in files {
      paid_for(file, at, days, period) == 0 and file.payer_count(at) >= 0
    }
  }
}

proof fn files_are_covered(files: [FileUse], at: Int, days: [Day], period: Period) {
  require 0 <= at < days.size and days[at].bytes > 0 and days[at].monthly_cost >= 0

  claim covers(
    paid_on(files, at, days, period),
    shares_on(files, at),
    days[at].bytes * period.days_in_month * 1_000,
    days[at].monthly_cost * stored_bytes(files, at),
  )

  if files.last() is some(file) {
    files_are_covered(files[..files.size - 1], at, days, period)
    prove covers(
      paid_for(file, at, days, period),
      file.payer_count(at),
      days[at].bytes * period.days_in_month * 1_000,
      days[at].monthly_cost * if file.is_stored(at) { file.size } else { 0 },
    )
  }
}

proof fn total_is_near_usage(total: Usd, cost: Int, paid: Int, shares: Int, period: Period) {
  require is_rounded(total, cost, period)
    and covers(paid, shares, period.days_in_month * 1_000, cost)

  claim -5_000_000_000 < total.units * 10_000_000_000 - paid <= 5_000_000_000 + shares
}
