// What each title really owes on a statement: its share of that month, and its parts in the
// corrections to earlier ones.
import json { Json }
import time { YearMonth }
import server/store
import ./invoice { Invoice }
import ./money { Usd }

// A title's piece of some amount.
pub data Part is Json { title: Text, amount: Usd }

pub spec fn cents_for(title: Str, parts: [Part]) -> Int {
  parts.sum(part => if part.title == title { part.amount.units } else { 0 })
}

pub spec fn corrected_by(title: Str, corrections: [Correction]) -> Int {
  corrections.sum(correction => cents_for(title, correction.parts))
}

// A month's cost, and the share of each title that has a charge.
pub type Split { pub readonly cost: Usd, pub readonly shares: List<Part> }
  claim @shares.sum(share => share.amount.units) == @cost.units

pub fn Split.new(cost: Usd, take shares: List<Part>) -> Split {
  proved require shares.sum(share => share.amount.units) == cost.units

  Split { cost, shares }
}

// What a new invoice changed in a closed month's cost.
pub type Correction {
  pub readonly month: YearMonth,
  pub readonly reference: Text,
  pub readonly amount: Usd,
  pub readonly parts: List<Part>,  // in the order of the titles' ids, without zeros
}
  claim @parts.sum(part => part.amount.units) == @amount.units

pub Correction is Json
pub Correction is store.Row

// Dividing the difference itself would let the leftover cents pile up on one title.
pub fn Correction.new(month: YearMonth, reference: Str, before: Split, after: Split) -> Correction {
  require before.shares.map(share => share.title) == after.shares.map(share => share.title)

  claim result.amount.units == after.cost.units - before.cost.units
  claim every title: Text {
    cents_for(title, result.parts)
      == cents_for(title, after.shares) - cents_for(title, before.shares)
  }

  var parts = List<Part>()
  for at, share in after.shares {
    invariant parts.sum(part => part.amount.units)
      == after.shares[..at].sum(part => part.amount.units)
        - before.shares[..at].sum(part => part.amount.units)
    invariant every title: Text {
      cents_for(title, parts)
        == cents_for(title, after.shares[..at]) - cents_for(title, before.shares[..at])
    }

    amount = share.amount - before.shares[at].amount
    if amount != 0 { parts.push(Part { title: share.title, amount }) }
  }

  Correction { month, reference, amount: after.cost - before.cost, parts }
}

// Whether every title's share in `first`, plus its parts, comes to its share in `last`.
pub fn leads_to(first: Split, corrections: [Correction], last: Split) -> Bool {
  var unpaid = Map<Text, Usd>()
  for share in last.shares { unpaid.get_or_insert(share.title, 0) += share.amount }
  for share in first.shares { unpaid.get_or_insert(share.title, 0) -= share.amount }
  for correction in corrections {
    for part in correction.parts { unpaid.get_or_insert(part.title, 0) -= part.amount }
  }

  unpaid.all((_, amount) => amount == 0)
}

// A negative `due` is a credit.
pub data Due is Json { title: Text, share: Usd = 0, corrections: Usd = 0, due: Usd = 0 }

pub type Settlement {
  pub readonly invoice: Invoice?,
  pub readonly corrections: List<Correction>,
  pub readonly dues: List<Due>,  // in the order of the titles' ids
  pub readonly total_due: Usd,
}
  claim @dues.sum(due => due.due.units) == @total_due.units

pub Settlement is store.Row

pub fn Settlement.new(
  invoice: Invoice?,
  own: Split,
  take corrections: List<Correction>,
) -> Settlement {
  claim result.invoice == invoice and result.corrections == old corrections
  claim result.total_due.units == own.cost.units + (old corrections).sum(it => it.amount.units)
  claim every due in result.dues {
    is_due(
      due,
      due.title,
      cents_for(due.title, own.shares),
      corrected_by(due.title, old corrections),
    )
  }

  claim every title: Text {
    result.dues.any(due => due.title == title)
      or (cents_for(title, own.shares) == 0 and corrected_by(title, old corrections) == 0)
  }

  var dues = Map<Text, Due>()
  for at, share in own.shares {
    invariant dues.values().sum(it => it.due.units) == own.shares[..at].sum(it => it.amount.units)
    invariant every title: Text {
      is_due(dues.get(title), title, cents_for(title, own.shares[..at]), 0)
    }

    edit due = dues.get_or_insert(share.title, Due { title: share.title })
    due.share += share.amount
    due.due += share.amount
  }

  for done, correction in corrections {
    invariant dues.values().sum(it => it.due.units)
      == own.cost.units + corrections[..done].sum(it => it.amount.units)
    invariant every title: Text {
      is_due(
        dues.get(title),
        title,
        cents_for(title, own.shares),
        corrected_by(title, corrections[..done]),
      )
    }

    for at, part in correction.parts {
      invariant dues.values().sum(it => it.due.units)
        == own.cost.units
          + corrections[..done].sum(it => it.amount.units)
          + correction.parts[..at].sum(it => it.amount.units)
      invariant every title: Text {
        is_due(
          dues.get(title),
          title,
          cents_for(title, own.shares),
          corrected_by(title, corrections[..done]) + cents_for(title, correction.parts[..at]),
        )
      }

      edit due = dues.get_or_insert(part.title, Due { title: part.title })
      due.corrections += part.amount
      due.due += part.amount
    }
  }

  total_due = own.cost + corrections.sum(correction => correction.amount)
  Settlement {
    invoice,
    corrections,
    dues: dues.values().sorted_by(due => due.title[..]),
    total_due,
  }
}

// A title that isn't listed has nothing to pay.
spec fn is_due(found: Due?, title: Str, share: Int, corrections: Int) -> Bool {
  due = found else return share == 0 and corrections == 0
  due.title == title
    and due.share.units == share
    and due.corrections.units == corrections
    and due.due.units == share + corrections
}
