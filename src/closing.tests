import tasks
import ./driver { apply, new_state }
import ./holding { Holding }
import ./slow_model { at_hour }

test "a draft isn't saved if its month changed after it was made" {
  var state = new_state()
  (january, last_hour) = (YearMonth { year: 2028, month: 1 }, 7 * 24 - 1)
  stale = draft(state, january)
  apply(edit state, :upload(:elle, :a1, :fox), last_hour)
  expect close(edit state, stale, [], at_hour(last_hour + 1)) fails error.Error { status: 409, .. }

  fresh = draft(state, january)
  apply(edit state, :upload(:elle, :a2, :owl), last_hour + 1)
  expect close(edit state, fresh, [attachments.fake_file()], at_hour(last_hour + 1)).figures
    == ledger.figures_for(state, january, draft(state, january).bill)
}

// Each title has each file in each of its folders.
fn library_of(titles: Int, files: Int, folders: Int) -> State {
  var state = new_state()
  for title in 0..titles {
    for n in 0..files * folders {
      state.holdings.insert(state.holdings.size().zero_pad(8), Holding {
        title: "{title}",
        first_path: "/{n}",
        file: "{n % files}",
        size: 1_000,
        since: at_hour(0),
        added_by: "ann",
      })
    }
  }

  state
}

// A test counts CPU time in steps, so this passes or fails alike on any machine.
fn draft_within(cpu: Duration, state: State) -> Draft {
  limits = tasks.Limits { cpu: :total(cpu) }
  tasks.isolated(limits: limits, () => draft(state, YearMonth { year: 2028, month: 1 }))
}

test "a month is drafted quickly when a thousand titles share their files" {
  expect draft_within(150ms, library_of(1_000, 4, 1)).lines.size == 1_000
}

// The limit is about three times what one title's 4,000 files take.
test "a draft's work goes by the number of holdings, however they're spread" {
  (titles, folders) = (each(1, 20, 500), each(1, 8, 200))
  if titles * folders > 4_000 { return }
  files = 4_000 / (titles * folders)
  made = draft_within(150ms, library_of(titles, files, folders))
  expect made.bill.charges.map(charge => charge.files) == List.filled(titles, files)
}
