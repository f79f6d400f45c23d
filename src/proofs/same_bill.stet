// The proof of `folders_and_order_change_nothing`. Two histories give lists of files that match,
// and those give the same days, usages and cents.
part of ledger

import ../money

// The titles may be in different orders.
spec fn is_same_use(a: FileUse, b: FileUse) -> Bool {
  a.size == b.size and every title: Text {
    every day in 0..31 { a.standing(title, day) == b.standing(title, day) }
  }
}

spec fn are_same_uses(a: [FileUse], b: [FileUse]) -> Bool {
  a.size == b.size and every at in 0..a.size { is_same_use(a[at], b[at]) }
}

proof fn same_days_give_same_bill(
  a: Itemized,
  b: Itemized,
  a_holdings: [Holding],
  b_holdings: [Holding],
  tariff: Tariff,
  last: Date,
) {
  require adds_nothing(a_holdings, b_holdings, last) and adds_nothing(b_holdings, a_holdings, last)
  require is_bill_of(a, a_holdings, tariff, last) and is_bill_of(b, b_holdings, tariff, last)

  claim are_alike(a.bill, b.bill)

  prove every a_files: List<FileUse> {
    every b_files: List<FileUse> {
      if are_uses_through(a_files, a_holdings, last)
          and a.is_for(tariff, a_files)
          and are_uses_through(b_files, b_holdings, last)
          and b.is_for(tariff, b_files) {
        are_alike(a.bill, b.bill)
      }
    }
  } by {
    same_uses(a_files, b_files, a_holdings, b_holdings, last)
    same_bill(a, b, a_files, b_files, tariff)
  }
}

proof fn same_uses(
  a: [FileUse],
  b: [FileUse],
  a_holdings: [Holding],
  b_holdings: [Holding],
  last: Date,
) {
  require adds_nothing(a_holdings, b_holdings, last) and adds_nothing(b_holdings, a_holdings, last)
  require are_uses_through(a, a_holdings, last) and are_uses_through(b, b_holdings, last)

  claim are_same_uses(a, b)

  same_texts(a.map(file => file.id), b.map(file => file.id))
  prove every at in 0..a.size { is_same_use(a[at], b[at]) } by {
    no_better_standing(a[at], b[at], a_holdings, b_holdings, last)
    no_better_standing(b[at], a[at], b_holdings, a_holdings, last)
  }
}

proof fn no_better_standing(
  a: FileUse,
  b: FileUse,
  a_holdings: [Holding],
  b_holdings: [Holding],
  last: Date,
) {
  require adds_nothing(a_holdings, b_holdings, last) and a.id == b.id
  require is_use_of(a, a_holdings, (holding, day) => holding.standing_on(day, last))
  require is_use_of(b, b_holdings, (holding, day) => holding.standing_on(day, last))

  claim a.size == b.size
  claim every title: Text {
    every day in 0..31 { a.standing(title, day).rank <= b.standing(title, day).rank }
  }
}

proof fn same_texts(a: [Text], b: [Text]) {
  require every j in 0..a.size {
    every i in 0..j { a[i] < a[j] }
  }

  require every j in 0..b.size {
    every i in 0..j { b[i] < b[j] }
  }

  require every text in a { b.has(text) } and every text in b { a.has(text) }

  claim a == b
}

proof fn same_bill(
  a: Itemized,
  b: Itemized,
  a_files: [FileUse],
  b_files: [FileUse],
  tariff: Tariff,
) {
  require are_same_uses(a_files, b_files) and a.bill.period == b.bill.period
  require a.is_for(tariff, a_files) and b.is_for(tariff, b_files)

  claim are_alike(a.bill, b.bill)

  prove every day in 0..a.bill.days.size { a.bill.days[day] == b.bill.days[day] } by {
    same_bytes(a_files, b_files, day)
  }

  prove a.bill.days == b.bill.days

  same_usages(a.bill.charges, b.bill.charges, a_files, b_files, a.bill.days, a.bill.period)
  same_amounts(a.bill, b.bill)
}

proof fn same_bytes(a: [FileUse], b: [FileUse], day: Int) {
  require are_same_uses(a, b)

  claim billing.stored_bytes(a, day) == billing.stored_bytes(b, day)

  if a.size > 0 {
    same_bytes(a[..a.size - 1], b[..a.size - 1], day)
    same_payers(a[a.size - 1], b[a.size - 1], day)
  }
}

proof fn same_payers(a: FileUse, b: FileUse, day: Int) {
  require is_same_use(a, b)

  claim every title: Text { a.is_paid_by(title, day) == b.is_paid_by(title, day) }
  claim a.payer_count(day) == b.payer_count(day) and a.is_stored(day) == b.is_stored(day)

  if day < 0 or day >= 31 { return }
  prove every title, calendar in a.calendars { calendar[day] == b.standing(title, day) }
  prove every title, calendar in b.calendars { calendar[day] == a.standing(title, day) }
  titles = a.calendars.entry_list().map(entry => entry.key)
  usage.count_payers_among(b, titles, day)
}

proof fn same_usages(
  a: [billing.Charge],
  b: [billing.Charge],
  a_files: [FileUse],
  b_files: [FileUse],
  days: [billing.Day],
  period: Period,
) {
  require are_same_uses(a_files, b_files)
  require billing.are_owed(a, a_files, days, period) and billing.are_owed(b, b_files, days, period)
  require every j in 0..a.size {
    every i in 0..j { a[i].title < a[j].title }
  }

  require every j in 0..b.size {
    every i in 0..j { b[i].title < b[j].title }
  }

  claim a.size == b.size
    and every at in 0..a.size { a[at].title == b[at].title and a[at].usage == b[at].usage }

  (a_titles, b_titles) = (a.map(charge => charge.title), b.map(charge => charge.title))
  prove every title: Text { a_titles.has(title) == b_titles.has(title) } by {
    same_debts(a_files, b_files, title, days, period)
  }

  same_texts(a_titles, b_titles)
  prove every at in 0..a.size { a[at].title == b[at].title and a[at].usage == b[at].usage } by {
    same_debts(a_files, b_files, a[at].title, days, period)
  }
}

proof fn same_debts(a: [FileUse], b: [FileUse], title: Str, days: [billing.Day], period: Period) {
  require are_same_uses(a, b)

  claim every at in 0..a.size {
    billing.pays_for(a[at], title, days.size) == billing.pays_for(b[at], title, days.size)
  }

  claim a.sum(file => billing.owed_for(file, title, days, period))
    == b.sum(file => billing.owed_for(file, title, days, period))

  if a.size > 0 {
    same_debts(a[..a.size - 1], b[..a.size - 1], title, days, period)
    same_debt(a[a.size - 1], b[a.size - 1], title, days, period)
  }
}

proof fn same_debt(a: FileUse, b: FileUse, title: Str, days: [billing.Day], period: Period) {
  require is_same_use(a, b)

  claim billing.pays_for(a, title, days.size) == billing.pays_for(b, title, days.size)
  claim billing.owed_for(a, title, days, period) == billing.owed_for(b, title, days, period)

  prove every day in 0..days.size {
    a.is_paid_by(title, day) == b.is_paid_by(title, day)
      and billing.owed_on(a, title, day, days, period)
        == billing.owed_on(b, title, day, days, period)
  } by {
    same_payers(a, b, day)
  }
}

proof fn same_amounts(a: Bill, b: Bill) {
  require a.total == b.total and a.charges.size == b.charges.size
  require every at, charge in a.charges {
    charge.title == b.charges[at].title and charge.usage == b.charges[at].usage
  }

  claim are_alike(a, b)

  usages = a.charges.map(charge => charge.usage)
  prove usages == b.charges.map(charge => charge.usage)
  money.only_one_split(
    a.total.units,
    usages,
    a.charges.map(charge => charge.amount.units),
    b.charges.map(charge => charge.amount.units),
  )
}
