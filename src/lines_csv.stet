// Writes a title's statement lines as CSV, each with a path that leads to its file.
import csv
import time { Date, YearMonth }
import ./billing { Line }
import ./holding { Holding }
import ./money
import ./placement { Placement }
import ./state { State, end_of }
import ./usage { Standing }

// For a month that's over, a line's path goes by the title's copies as they were when it ended.
pub fn for_whole_month(state: State, title: Str, month: YearMonth, lines: [Line]) -> Text {
  month_end = end_of(month)
  write(lines, shown_copies(state, title, month.last_day(), it => it.standing(month_end)))
}

// For the current month, it goes by them as they are now.
pub fn for_month_so_far(state: State, title: Str, now: Moment, lines: [Line]) -> Text {
  write(lines, shown_copies(state, title, time.date(now), it => it.standing_now(now)))
}

// For a title that isn't charged.
pub fn blank() -> Text { write([], Map()) }

const columns: List<Text> = [
  "file", "path", "size", "days_alone", "days_shared", "days_in_trash", "cost", "trash_cost",
]

// Without this, Excel doesn't read the file as UTF-8.
const byte_order_mark = "\u{feff}"

// The dearest line comes first.
fn write(lines: [Line], shown: Map<Text, FileCopy>) -> Text {
  var writer = csv.Writer.for_people(',')
  writer.write_row(columns)
  for line in lines.sorted_by(line => -line.cost) {
    writer.write_row([
      line.file,
      shown.get(line.file)?.placed.path else panic("each line comes from a holding"),
      "{line.size}",
      "{line.days_alone}",
      "{line.days_shared}",
      "{line.days_in_trash}",
      money.in_dollars(line.cost),
      money.in_dollars(line.trash_cost),
    ])
  }

  byte_order_mark + writer.take_text()
}

// One of a title's copies of a file, which may be in several folders.
data FileCopy { standing: Standing, placed: Placement }

// A line shows a copy that's held, or else one in the trash, or else any. Of those, it's the last
// put in place.
fn FileCopy.beats(self, other: FileCopy) -> Bool {
  (@standing.rank, @placed.id[..]) > (other.standing.rank, other.placed.id[..])
}

// The copy to show for each file that the title had from the start of a month through `last`.
fn shown_copies(
  state: State,
  title: Str,
  last: Date,
  standing_of: fn(Holding) -> Standing,
) -> Map<Text, FileCopy> {
  month = last.year_month()
  var shown = Map<Text, FileCopy>()
  for row in state.holdings.all_with_key(it => it.title, title) {
    holding = row.value()
    if usage.is_blank(holding.calendar_through(last)) { continue }
    candidate = FileCopy {
      standing: standing_of(holding),
      placed: placement.in_month(state, row.key(), holding, month),
    }

    if shown.get(holding.file) is some(other) and other.beats(candidate) { continue }
    shown.put(holding.file, candidate)
  }

  shown
}
