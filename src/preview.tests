// Compares previews with the slow model, and with real releases.
import server/attachments
import server/saved_state
import ./closing
import ./driver { new_state, play, time_of }
import ./slow_model { Kept, Picture, Place, Scope, Step, Title }
import ./state { Seat }
import ./tariff { flat }

fn expected_effect(title: Title, before: [Int], after: [Int]) -> Effect {
  shifts = Title.all.filter(it => it != title).map(it => {
    Shift { title: it.name, pays_more: Usd.units(after[Int(it)] - before[Int(it)]) }
  })

  Effect {
    saves: Usd.units(before[Int(title)] - after[Int(title)]),
    shifted: Usd.units(shifts.sum(shift => shift.pays_more.units)),
    bill_falls_by: Usd.units(before.sum() - after.sum()),
    shifts: shifts.filter(shift => shift.pays_more != 0),
  }
}

fn preview_of(state: State, title: Title, path: Selection, now: Moment) -> Preview {
  preview(state, access.desk_in(state, saved_state.fake_tx("ann", now), title.name), path, now)
}

test "previews agree with the model" (steps: List<Step>) {
  (state, model) = play(steps)
  as_is = model.steady_month(model.copies)
  lasting = model.steady_month(model.copies.filter(it => it.released is none))
  for title in Title.all {
    for scope in Scope.all {
      chosen = model.copies.filter(it => it.is_in(title, scope) and it.released is none)
      rest = model.copies.filter(it => not chosen.has(it))
      trashed = chosen.map(it => Kept { ..it, released: model.hour })
      outlasting = rest.filter(it => it.released is none)
      expect preview_of(state, title, scope.path, time_of(state, model.hour)) == Preview {
        holdings: chosen.size,
        monthly_charge: Usd.units(as_is[Int(title)]),
        lasting_charge: Usd.units(lasting[Int(title)]),
        while_in_trash: expected_effect(title, as_is, model.steady_month(rest + trashed)),
        once_deleted: expected_effect(title, lasting, model.steady_month(outlasting)),
      }
    }
  }
}

test "the last holder's release shares its cost with another title's trash, but not once deleted" {
  (state, _) = play([:upload(:elle, :a1, :fox), :upload(:vogue, :a1, :fox), :release(:elle, :root)])
  expires = time_of(state, 30 * 24) - 1ms  // The clock has moved on since the release.
  shown = preview_of(state, :vogue, "/", expires - 1ms)
  expect shown.while_in_trash == expected_effect(:vogue, [0, 10, 0], [5, 5, 0])
  expect shown.once_deleted == expected_effect(:vogue, [0, 10, 0], [0, 0, 0])

  later = preview_of(state, :vogue, "/", expires)
  expect later.while_in_trash.saves == 0
  expect later.once_deleted == expected_effect(:vogue, [0, 10, 0], [0, 0, 0])
}

// All the trash goes, as it does in time if nobody restores it.
fn without_trash(state: State, now: Moment) -> State {
  var emptied = copy state, tx = saved_state.fake_tx("ann", now)
  for title in Title.all {
    _ = library.empty_trash(edit emptied, edit tx, access.desk_in(state, tx, title.name), "/")
  }

  emptied
}

test "the lasting effect never depends on what's in anyone's trash" (steps: List<Step>) {
  (state, model) = play(steps)
  now = time_of(state, model.hour)
  emptied = without_trash(state, now)
  for title in Title.all {
    for scope in Scope.all {
      (shown, settled) =
        (preview_of(state, title, scope.path, now), preview_of(emptied, title, scope.path, now))
      expect shown.once_deleted == settled.once_deleted
      expect shown.lasting_charge == settled.lasting_charge
    }
  }
}

data Upload { title: Title, place: Place, picture: Picture, is_released: Bool }

fn charges_in_march(state: State) -> List<Int> {
  bill = closing.draft(state, time.YearMonth { year: 2028, month: 3 }).bill
  Title.all.map(title => charge_of(bill, title.name).units)
}

// The steps are in January, so all trash has expired by March. With one price, and files that cost
// a multiple of 6 cents, neither a discount nor rounding blurs the difference.
test "a release changes later statements as its preview said" (uploads: List<Upload>) {
  var state = new_state()
  now = time_of(state, 0)
  var tx = saved_state.fake_tx("ann", now)
  state.tariffs.put(time.date(now).year_month(), flat)
  for Upload { title, place, picture, is_released } in uploads {
    desk = access.desk_in(state, tx, title.name)
    _ = library.release(edit state, edit tx, desk, place.path)
    file = attachments.fake_file("x".repeat(600 << Int(picture)))
    _ = library.upload(edit state, edit tx, desk, place.path, file)
    if is_released { _ = library.release(edit state, edit tx, desk, place.path) }
  }

  for title in Title.all {
    for scope in Scope.all {
      var after = copy state
      _ = library.release(edit after, edit tx, access.desk_in(state, tx, title.name), scope.path)
      shown = preview_of(state, title, scope.path, now)
      expect shown.lasting_charge.units == charges_in_march(state)[Int(title)]
      expect shown.once_deleted
        == expected_effect(title, charges_in_march(state), charges_in_march(after))
    }
  }
}

// Names that start alike, with characters that sort on either side of a slash, and last of all.
table Name | text: Str {
  short    | "a"
  longer   | "ab"
  upper    | "A"
  dot      | "a."
  zero     | "a0"
  accent   | "é"
  highest  | "\u{10fffd}"
}

table Owner | id: Str {
  short     | "v"
  hyphen    | "v-"
  longer    | "va"
}

type Names = List<Name> where 1 <= it.size <= 3
type Uploads = List<(Owner, Names)> where it.size <= 8

fn path_of(names: [Name]) -> Text { names.map(name => "/{name.text}").join("") }

// Uploads a different file to each path, and then previews and releases each file and folder. The
// sizes double, so no two sets of files cost the same.
fn expect_same_selections(uploads: [(Owner, Names)]) {
  var state = new_state()
  now = time_of(state, 0)
  var tx = saved_state.fake_tx("ann", now), selections = Set<Text>()
  for owner in Owner.all { state.seats.insert(("ann", owner.id), Seat { since: now }) }
  for at, (owner, names) in Set.of(uploads).keys() {
    desk = access.desk_in(state, tx, owner.id)
    file = attachments.fake_file("x".repeat(300 << at))
    _ = library.upload(edit state, edit tx, desk, path_of(names), file)
    for depth in 0..names.size {
      path = path_of(names[..depth + 1])
      selections.extend(["/", path, "{path}/"])
    }
  }

  desk = access.desk_in(state, tx, Owner.short.id)
  for selection in selections {
    shown = preview(state, desk, selection, now)
    var after = copy state
    expect library.release(edit after, edit tx, desk, selection).done == shown.holdings
    for holding in after.holdings.all().values() {
      expect (holding.stage is :in_trash(_))
        == (holding.title == desk.title and paths.covers(selection, holding.path()))
    }

    expect library.empty_trash(edit after, edit tx, desk, selection).done == shown.holdings
    expect preview(after, desk, selection, now).monthly_charge
      == shown.monthly_charge - shown.once_deleted.saves
  }
}

test "a release takes just the files that its preview priced" (uploads: Uploads) {
  expect_same_selections(uploads)
}

test "neither takes a neighbor of the file or folder" {
  (owner, name) = (each(Owner.all), each(Name.all))
  expect_same_selections([
    (:short, [:short]),
    (:short, [:short, :short]),
    (owner, [name]),
    (owner, [name, :short]),
    (owner, [:short, name]),
  ])
}
