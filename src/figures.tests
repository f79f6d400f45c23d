import ./billing { Period }
import ./tariff { flat }
import ./usage { FileUse, calendar_of }

test "a petabyte's day at the highest price doesn't overflow" {
  var file = FileUse("a", 1_000_000_000_000)
  file.add("vogue", calendar_of("H"))
  bill = billing.itemize(flat, Period { days: 1, days_in_month: 30 }, List.filled(1_000, file)).bill
  expect Figures.of(bill).days[0].cost == "3333333333.333333333333"
}

test "a bill that the first release saved has the figures that it showed" {
  saved = BillV1 {
    period: PeriodV1 { days: 2, days_in_month: 31 },
    days: [
      DayV1 { bytes: 3_100, monthly_cost: 255_000_000_000_000 },
      DayV1 { bytes: 0, monthly_cost: 0 },
    ],
    list_total: 0.31,
    total: 0.26,
    charges: [
      ChargeV1 {
        title: "vogue",
        files: 2,
        usage: 250_887_096_755,
        trash_usage: 246_774_193_530,
        amount: 0.26,
      },
      ChargeV1 { title: "wired", files: 1, usage: 4_112_903_225, trash_usage: 0, amount: 0 },
    ],
  }

  shown = saved.figures()
  expect "{shown.list_total} - {shown.volume_discount} = {shown.total}" == "0.31 - 0.05 = 0.26"
  expect shown.days.map(day => "{day.bytes} {day.cost}")
    == ["3100 0.008225806451", "0 0.000000000000"]
  expect shown.charges.map(
    it => "{it.title} {it.files} {it.usage} {it.trash_usage} {it.rounding} {it.amount}"
  )
    == [
      "vogue 2 0.250887096755 0.246774193530 0.009112903245 0.26",
      "wired 1 0.004112903225 0.000000000000 -0.004112903225 0.00",
    ]

  // It can be corrected, by the usage that it shows.
  expect shown.settlement is none and shown.total_due() == 0.26
  expect shown.split(Invoice { amount: 100, reference: "INV" }).shares.map(it => "{it.amount}")
    == ["98.39", "1.61"]
}
