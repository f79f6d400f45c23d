// Lemmas about who pays for a file.
part of usage

// A day's payers can be counted in any list that has each of them once.
pub proof fn count_payers_among(file: FileUse, titles: [Text], day: Int) {
  require every j in 0..titles.size {
    every i in 0..j { titles[i] != titles[j] }
  }

  require every title: Text {
    if file.is_paid_by(title, day) { titles.has(title) }
  }

  claim file.payer_count(day) == titles.count(title => file.is_paid_by(title, day))

  if day < 0 or day >= 31 { return }
  keys = file.calendars.entry_list().map(entry => entry.key)
  prove file.payer_count(day) == keys.count(title => file.is_paid_by(title, day))
  same_size(
    keys.filter(title => file.is_paid_by(title, day)),
    titles.filter(title => file.is_paid_by(title, day)),
  )
}

proof fn same_size(a: [Text], b: [Text]) {
  require every j in 0..a.size {
    every i in 0..j { a[i] != a[j] }
  }

  require every j in 0..b.size {
    every i in 0..j { b[i] != b[j] }
  }

  require every title in a { b.has(title) } and every title in b { a.has(title) }

  claim a.size == b.size

  pigeonhole(a, title => title, b)
  pigeonhole(b, title => title, a)
}
