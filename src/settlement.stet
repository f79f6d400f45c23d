// What each title really owes on a statement.
import json { Json }
import server/store
import ./invoice { Invoice }
import ./money { Usd }

// A title's piece of some amount.
pub data Part is Json { title: Text, amount: Usd }

pub data Due is Json { title: Text, share: Usd, due: Usd }

pub type Settlement {
  pub readonly invoice: Invoice?,
  pub readonly dues: List<Due>,  // in the order of the titles' ids
  pub readonly total_due: Usd,
}
  claim @dues.sum(due => due.due.units) == @total_due.units

pub Settlement is store.Row

// `shares` divide the month's own `cost`.
pub fn Settlement.new(invoice: Invoice?, cost: Usd, shares: [Part]) -> Settlement {
  proved require shares.sum(share => share.amount.units) == cost.units

  dues = shares.map(share => Due { title: share.title, share: share.amount, due: share.amount })
  Settlement { invoice, dues, total_due: cost }
}
