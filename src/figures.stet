// Every amount that a statement shows, as it's written there. A closed month saves these, so a
// later change to the arithmetic can't reach it.
part figures_v1

import error
import json { Json }
import server/store
import ./billing { Bill, Charge }
import ./invoice { Invoice }
import ./money { Picodollars, Usd, in_dollars }
import ./settlement { Correction, Part, Settlement, Split }

// `usage` is the total of the title's lines, and with `rounding` it makes `amount` exactly.
pub data ChargeFigures is Json {
  title: Text,
  files: Int,
  usage: Text,
  trash_usage: Text,
  rounding: Text,
  amount: Usd,
}

pub data DayFigures { bytes: Int, cost: Text }

pub type Figures {
  pub readonly list_total: Usd,
  pub readonly volume_discount: Usd,
  pub readonly total: Usd,
  pub readonly charges: List<ChargeFigures>,
  pub readonly days: List<DayFigures>,

  // A month that was closed before there were invoices has none.
  pub readonly settlement: Settlement? = none,
}
  claim @charges.sum(charge => charge.amount.units) == @total.units
  claim every charge in @charges { charge.amount >= 0 }

pub Figures is store.Row

pub fn Figures.of(bill: Bill) -> Figures {
  claim result.total == bill.total and result.list_total == bill.list_total
  claim result.volume_discount.units == bill.list_total.units - bill.total.units
  claim result.charges.size == bill.charges.size
  claim every at, shown in result.charges { shown.are_of(bill.charges[at]) }

  charges = bill.charges.map(charge => ChargeFigures {
    title: charge.title,
    files: charge.files,
    usage: in_dollars(charge.usage),
    trash_usage: in_dollars(charge.trash_usage),
    rounding: in_dollars(i128(charge.amount.units) * money.picodollars_per_cent - charge.usage),
    amount: charge.amount,
  })

  Figures {
    list_total: bill.list_total,
    volume_discount: bill.list_total - bill.total,
    total: bill.total,
    charges,
    days: bill.days.map(day => DayFigures {
      bytes: day.bytes,
      cost: in_dollars(day.cost(bill.period)),
    }),
  }
}

// Adds what each title really owes. Everything else stays at the tariff's prices.
pub fn Figures.settled(self, invoice: Invoice?, take corrections: List<Correction>) -> Figures {
  claim if succeeds {
    identical(result, Figures { ..self, settlement: result.settlement })
  }

  claim if succeeds {
    result.settlement is some(it) and it.invoice == invoice and it.corrections == old corrections
  }

  Figures { ..self, settlement: Settlement(invoice, @split(invoice), corrections) }
}

pub fn Figures.total_due(self) -> Usd { @settlement?.total_due else @total }

// Divides the month's own cost, which is the total if there's no invoice.
pub fn Figures.split(self, invoice: Invoice?) -> Split {
  claim fails
    == (invoice is some(it)
      and it.amount > 0
      and every charge in @charges { charge.shown_usage() == 0 })
  claim if succeeds { result.cost == (invoice?.amount else @total) }
  claim if succeeds {
    result.shares.map(share => share.title) == @charges.map(charge => charge.title)
  }

  claim if succeeds {
    cents = result.shares.map(share => share.amount.units)
    if invoice is some(it) {
      money.is_apportioned(it.amount.units, @charges.map(charge => charge.shown_usage()), cents)
    } else {
      cents == @charges.map(charge => charge.amount.units)
    }
  }

  // No part of an invoice falls on a title that used nothing, and none is paid to a title.
  claim if succeeds and invoice is not none {
    every at, share in result.shares {
      share.amount >= 0 and (@charges[at].shown_usage() > 0 or share.amount == 0)
    }
  }

  some(given) = invoice else return Split(@total, @charges.map(charge => Part {
    title: charge.title,
    amount: charge.amount,
  }))

  usages = @charges.map(charge => charge.exact_usage())
  if given.amount > 0 and not usages.any(used => used > 0) {
    fail error.conflict("that month has no usage to divide its invoice by", code: "no_usage")
  }

  cents = money.apportion(given.amount.units, usages)
  shares = List.filled_by(cents.size, at => Part {
    title: @charges[at].title,
    amount: Usd.units(cents[at]),
  })

  Split(given.amount, shares)
}

// A closed month has its usage only as this text, which has every digit.
fn ChargeFigures.exact_usage(self) -> Picodollars {
  money.from_dollars(@usage) else panic("usage is written with twelve places")
}

spec fn ChargeFigures.shown_usage(self) -> i128 { money.from_dollars(@usage) else 0 }

spec fn ChargeFigures.are_of(self, charge: Charge) -> Bool {
  @title == charge.title and @files == charge.files and @amount == charge.amount
}
