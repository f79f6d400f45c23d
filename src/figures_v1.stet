// The first release saved a closed month's bill, and worked out its figures at each request. This
// is that bill and that arithmetic, for reading those statements. Don't change it, or have it call
// the code that makes new statements.
part of figures

data PeriodV1 { days: Size, days_in_month: Size }
  where days <= days_in_month and 1 <= days_in_month <= 31

data DayV1 { bytes: Size, monthly_cost: i128 }

data ChargeV1 { title: Text, files: Size, usage: i128, trash_usage: i128, amount: Usd }

pub type BillV1 {
  period: PeriodV1,
  days: List<DayV1>,
  list_total: Usd,
  total: Usd,
  charges: List<ChargeV1>,
}
  claim @charges.sum(charge => charge.amount.units) == @total.units
  claim every charge in @charges {
    charge.amount >= 0 and (charge.usage > 0 or charge.amount == 0)
  }

pub BillV1 is store.Row

// That release made no other kind.
pub fn BillV1.is_never_negative(self) -> Bool {
  @list_total >= 0 and @total >= 0 and @charges.all(charge => charge.usage >= 0)
}

pub fn BillV1.figures(self) -> Figures {
  require @is_never_negative()

  claim never panics

  charges = @charges.map(charge => ChargeFigures {
    title: charge.title,
    files: charge.files,
    usage: in_dollars_v1(charge.usage),
    trash_usage: in_dollars_v1(charge.trash_usage),
    rounding: in_dollars_v1(i128(charge.amount.units) * 10_000_000_000 - charge.usage),
    amount: charge.amount,
  })

  days = @days.map(day => DayFigures {
    bytes: day.bytes,
    cost: in_dollars_v1(day.monthly_cost / (@period.days_in_month * 1_000)),
  })

  Figures {
    list_total: @list_total,
    volume_discount: @list_total - @total,
    total: @total,
    charges,
    days,
  }
}

fn in_dollars_v1(amount: i128) -> Text {
  dollar = 1_000_000_000_000
  sign = if amount < 0 { "-" } else { "" }
  "{sign}{(amount / dollar).abs()}.{Int(amount % dollar).abs().zero_pad(12)}"
}
