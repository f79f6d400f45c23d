// Every amount that a statement shows, as it's written there. A closed month saves these, so a
// later change to the arithmetic can't reach it.
part figures_v1

import json { Json }
import server/store
import ./billing { Bill, Charge }
import ./money { Usd, in_dollars }

// `usage` is the total of the title's lines, and with `rounding` it makes `amount` exactly.
pub data ChargeFigures is Json {
  title: Text,
  files: Int,
  usage: Text,
  trash_usage: Text,
  rounding: Text,
  amount: Usd,
}

pub data DayFigures { bytes: Int, cost: Text }

pub type Figures {
  pub readonly list_total: Usd,
  pub readonly volume_discount: Usd,
  pub readonly total: Usd,
  pub readonly charges: List<ChargeFigures>,
  pub readonly days: List<DayFigures>,
}
  claim @charges.sum(charge => charge.amount.units) == @total.units
  claim every charge in @charges { charge.amount >= 0 }

pub Figures is store.Row

pub fn Figures.of(bill: Bill) -> Figures {
  claim result.total == bill.total and result.list_total == bill.list_total
  claim result.volume_discount.units == bill.list_total.units - bill.total.units
  claim result.charges.size == bill.charges.size
  claim every at, shown in result.charges { shown.are_of(bill.charges[at]) }

  charges = bill.charges.map(charge => ChargeFigures {
    title: charge.title,
    files: charge.files,
    usage: in_dollars(charge.usage),
    trash_usage: in_dollars(charge.trash_usage),
    rounding: in_dollars(i128(charge.amount.units) * money.picodollars_per_cent - charge.usage),
    amount: charge.amount,
  })

  Figures {
    list_total: bill.list_total,
    volume_discount: bill.list_total - bill.total,
    total: bill.total,
    charges,
    days: bill.days.map(day => DayFigures {
      bytes: day.bytes,
      cost: in_dollars(day.cost(bill.period)),
    }),
  }
}

spec fn ChargeFigures.are_of(self, charge: Charge) -> Bool {
  @title == charge.title and @files == charge.files and @amount == charge.amount
}
