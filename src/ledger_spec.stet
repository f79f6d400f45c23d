// What a bill has to be made from, as terms for claims. None of this is built. Each `standing_of`
// gives a holding's standing on a day.
part of ledger

// Every holding that's stored, read with no index.
pub spec fn history(state: State) -> [Holding] { state.holdings.entries().map(entry => entry.1) }

// Whether `itemized` bills these holdings from the start of a month through `last`.
pub spec fn is_bill_of(
  itemized: Itemized,
  holdings: [Holding],
  tariff: Tariff,
  last: Date,
) -> Bool {
  period = itemized.bill.period
  period.days == last.day
    and period.days_in_month == last.with_day(31).day
    and any files: List<FileUse> {
      are_uses_through(files, holdings, last) and itemized.is_for(tariff, files)
    }
}

pub spec fn is_for_own_days(line: Line, title: Str, holdings: [Holding], last: Date) -> Bool {
  days = range_list(0, last.day)
  line.days_alone + line.days_shared + line.days_in_trash > 0
    and line.days_alone + line.days_shared
      == days.count(day => had(holdings, title, line.file, :holding, day, last))
    and line.days_in_trash
      <= days.count(day => had(holdings, title, line.file, :in_trash, day, last))
}

pub spec fn had(
  holdings: [Holding],
  title: Str,
  file: Str,
  standing: Standing,
  day: Int,
  last: Date,
) -> Bool {
  any holding in holdings {
    holding.title == title and holding.file == file and holding.standing_on(day, last) == standing
  }
}

// Whatever one of `more` gives its title on a day, one of `holdings` gives it at least that, at any
// path. They agree on each file's size.
pub spec fn adds_nothing(more: [Holding], holdings: [Holding], last: Date) -> Bool {
  every extra in more {
    every holding in holdings { holding.file != extra.file or holding.size == extra.size }
      and every day in 0..31 {
        extra.standing_on(day, last) is :absent or any holding in holdings {
          holding.title == extra.title
            and holding.file == extra.file
            and holding.standing_on(day, last).rank >= extra.standing_on(day, last).rank
        }
      }
  }
}

pub spec fn are_alike(a: Bill, b: Bill) -> Bool {
  a.total == b.total and a.charges.size == b.charges.size and every at, charge in a.charges {
    charge.title == b.charges[at].title
      and charge.usage == b.charges[at].usage
      and charge.amount == b.charges[at].amount
  }
}

pub spec fn are_uses_through(files: [FileUse], holdings: [Holding], last: Date) -> Bool {
  are_uses_of(files, holdings, (holding, day) => holding.standing_on(day, last))
}

// Each file that's stored on some day comes once, with all of its holdings.
pub spec fn are_uses_of(
  files: [FileUse],
  holdings: [Holding],
  standing_of: fn(Holding, DayIndex) -> Standing,
) -> Bool {
  every j in 0..files.size {
    every i in 0..j { files[i].id < files[j].id }
  }
    and every file in files { is_use_of(file, holdings, standing_of) }
    and every holding in holdings {
      if counts(holding, standing_of) {
        any file in files { file.id == holding.file }
      }
    }
}

pub spec fn is_use_of(
  file: FileUse,
  holdings: [Holding],
  standing_of: fn(Holding, DayIndex) -> Standing,
) -> Bool {
  has_best_standings(file, holdings, standing_of) and any holding in holdings {
    holding.file == file.id and holding.size == file.size and counts(holding, standing_of)
  }
}

// A title's standing on a day is the best that any one of its holdings of the file gives it.
pub spec fn has_best_standings(
  file: FileUse,
  holdings: [Holding],
  standing_of: fn(Holding, DayIndex) -> Standing,
) -> Bool {
  every holding in holdings {
    every day in 0..31 {
      holding.file != file.id
        or standing_of(holding, day).rank <= file.standing(holding.title, day).rank
    }
  }
    and every title: Text {
      every day in 0..31 {
        file.standing(title, day) is :absent or any holding in holdings {
          holding.file == file.id
            and holding.title == title
            and standing_of(holding, day) == file.standing(title, day)
        }
      }
    }
}

pub spec fn counts(holding: Holding, standing_of: fn(Holding, DayIndex) -> Standing) -> Bool {
  any day in 0..31 { standing_of(holding, day) is not :absent }
}
