// What the supplier really charged for a month.
import json { Json }
import time { YearMonth }
import server/store
import ./money { Usd }
import ./settlement { Correction }

pub type InvoiceAmount = Usd where 0 <= it <= 1_000_000_000

pub type Reference = Text
  where 1 <= it.size <= 100 and not it.has_controls(),
    "must be 1 to 100 bytes, with no control character"

// `amount` is the month's whole cost.
pub data Invoice is Json { amount: InvoiceAmount, reference: Reference }

// One time that an invoice was entered. A month's latest entry is its invoice.
pub data Entry {
  month: YearMonth,
  invoice: Invoice,
  entered_at: Moment,
  billed_in: YearMonth,
  correction: Correction?,  // if `month` was closed by then
}

pub data EntryIndexes { month: store.Index<YearMonth>, billed_in: store.Index<YearMonth> }

pub EntryIndexes is store.Indexes<Int, Entry> {
  fn add_keys(edit self, _number: Int, entry: Entry) {
    @month.add(entry.month)
    @billed_in.add(entry.billed_in)
  }
}
