// What each title really owes on a statement: its share of that month, and its parts in the
// corrections to earlier ones.
import json { Json }
import time { YearMonth }
import server/store
import ./invoice { Invoice }
import ./money { Usd }

// A title's piece of some amount.
pub data Part is Json { title: Text, amount: Usd }

// A month's cost, and the share of each title that has a charge.
pub type Split { pub readonly cost: Usd, pub readonly shares: List<Part> }
  claim @shares.sum(share => share.amount.units) == @cost.units

pub fn Split.new(cost: Usd, take shares: List<Part>) -> Split {
  proved require shares.sum(share => share.amount.units) == cost.units

  Split { cost, shares }
}

// What a new invoice changed in a closed month's cost.
pub type Correction {
  pub readonly month: YearMonth,
  pub readonly reference: Text,
  pub readonly amount: Usd,
  pub readonly parts: List<Part>,  // in the order of the titles' ids, without zeros
}
  claim @parts.sum(part => part.amount.units) == @amount.units

pub Correction is Json
pub Correction is store.Row

// Dividing the difference itself would let the leftover cents pile up on one title.
pub fn Correction.new(month: YearMonth, reference: Str, before: Split, after: Split) -> Correction {
  require before.shares.map(share => share.title) == after.shares.map(share => share.title)

  var parts = List<Part>()
  for at, share in after.shares {
    amount = share.amount - before.shares[at].amount
    if amount != 0 { parts.push(Part { title: share.title, amount }) }
  }

  Correction { month, reference, amount: after.cost - before.cost, parts }
}

// Whether every title's share in `first`, plus its parts, comes to its share in `last`.
pub fn leads_to(first: Split, corrections: [Correction], last: Split) -> Bool {
  var unpaid = Map<Text, Usd>()
  for share in last.shares { unpaid.get_or_insert(share.title, 0) += share.amount }
  for share in first.shares { unpaid.get_or_insert(share.title, 0) -= share.amount }
  for correction in corrections {
    for part in correction.parts { unpaid.get_or_insert(part.title, 0) -= part.amount }
  }

  unpaid.all((_, amount) => amount == 0)
}

// A negative `due` is a credit.
pub data Due is Json { title: Text, share: Usd = 0, corrections: Usd = 0, due: Usd = 0 }

pub type Settlement {
  pub readonly invoice: Invoice?,
  pub readonly corrections: List<Correction>,
  pub readonly dues: List<Due>,  // in the order of the titles' ids
  pub readonly total_due: Usd,
}
  claim @dues.sum(due => due.due.units) == @total_due.units

pub Settlement is store.Row

pub fn Settlement.new(
  invoice: Invoice?,
  own: Split,
  take corrections: List<Correction>,
) -> Settlement {
  var dues = Map<Text, Due>()
  for share in own.shares {
    edit due = dues.get_or_insert(share.title, Due { title: share.title })
    due.share += share.amount
    due.due += share.amount
  }

  for correction in corrections {
    for part in correction.parts {
      edit due = dues.get_or_insert(part.title, Due { title: part.title })
      due.corrections += part.amount
      due.due += part.amount
    }
  }

  total_due = own.cost + corrections.sum(correction => correction.amount)
  Settlement {
    invoice,
    corrections,
    dues: dues.values().sorted_by(due => due.title[..]),
    total_due,
  }
}
