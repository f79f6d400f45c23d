import ./tariff { Tier, flat }
import ./usage { calendar_of }

const march = Period { days: 31, days_in_month: 31 }

fn file_of(size: Size, holdings: [(Str, Str)]) -> FileUse {
  var file = FileUse("file of {size}", size)
  for (title, days) in holdings { file.add(title, calendar_of(days)) }
  file
}

fn charged(tariff: Tariff, files: [FileUse]) -> Text {
  bill = itemize(tariff, march, files).bill
  "{bill.total} =" + bill.charges.map(charge => " {charge.title} {charge.amount}").join(",")
}

expect charged(flat, []) == "0.00 ="
expect charged(flat, [file_of(0, [("a", "H")])]) == "0.00 = a 0.00"
expect charged(flat, [file_of(1_549, [("a", "H")])]) == "0.00 = a 0.00"
expect charged(flat, [file_of(1_550, [("a", "H")])]) == "0.01 = a 0.01"

test "each day is divided among that day's holders" {
  file = file_of(310_000, [("a", "HHHH"), ("b", "..HH"), ("c", "...HH")])
  expect charged(flat, [file]) == "5.00 = a 2.84, b 0.83, c 1.33"
}

test "a leftover cent goes to the first id, whoever came first" {
  file = file_of(310_000, [("c", "H"), ("b", "H"), ("a", "H")])
  expect charged(flat, [file]) == "1.00 = a 0.34, b 0.33, c 0.33"
}

test "the volume discount is shared by bytes, day by day" {
  tariff = Tariff { tiers: flat.tiers + [Tier { from_bytes: 620_000, price: 50_000 }] }
  files = [file_of(310_000, [("a", "HH")]), file_of(930_000, [("b", ".H")])]
  expect charged(tariff, files) == "4.00 = a 1.75, b 2.25"
  expect itemize(tariff, march, files).bill.list_total == 5.00
}

test "a line says how each day was paid for" {
  file = file_of(3_100, [("a", "HHHtttt"), ("b", ".HHH")])
  expect itemize(flat, march, [file]).lines["a"] == [
    Line {
      file: "file of 3100",
      size: 3_100,
      days_alone: 1,
      days_shared: 2,
      days_in_trash: 3,
      cost: 5 * picodollars_per_cent,
      trash_cost: 3 * picodollars_per_cent,
    },
  ]
}

test "a petabyte at the highest price doesn't overflow" {
  files =
    List.filled(1_000, file_of(1_000_000_000_000, [("a", "H".repeat(31)), ("b", "H".repeat(31))]))
  expect charged(flat, files) == "100000000000.00 = a 50000000000.00, b 50000000000.00"
}

type SampleTitle = elle | vogue | wired
type SampleDays = Int where 0 <= it <= 10
data Sample { title: SampleTitle, start: SampleDays, held: SampleDays, trashed: SampleDays }
data SampleFile { size: u16, holdings: List<Sample> }

fn SampleFile.used(self) -> FileUse {
  var file = FileUse("a", @size)
  for it in @holdings {
    file.add(
      it.title.name,
      calendar_of(".".repeat(it.start) + "H".repeat(it.held) + "t".repeat(it.trashed)),
    )
  }

  file
}

test "neither the order of holdings nor more folders change a bill" (samples: List<SampleFile>) {
  tariff = Tariff { tiers: flat.tiers + [Tier { from_bytes: 5_000, price: 7_777.777777 }] }
  doubled = samples.reversed()
    .map(it => SampleFile { ..it, holdings: it.holdings.reversed() + it.holdings })
  expect itemize(tariff, march, samples.map(it => it.used())).bill
    == itemize(tariff, march, doubled.map(it => it.used())).bill
}
