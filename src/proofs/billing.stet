// Lemmas for the claims in billing.stet.
part of billing

proof fn unpaid_file_has_no_line(
  found: List<Line>?,
  title: Str,
  files: [FileUse],
  at: Int,
  days: [Day],
  period: Period,
) {
  require 0 <= at < files.size and has_lines(found, title, files[..at], days, period)
  require not pays_for(files[at], title, days.size)

  claim has_lines(found, title, files[..at + 1], days, period)

  prove owed_for(files[at], title, days, period) == 0
}
