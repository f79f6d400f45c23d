// Takes the slow model's steps in a real State, as the routes would. Ann edits every title, and is
// an administrator too.
import error
import json
import time { YearMonth }
import server/saved_state { Tx }
import ./access
import ./library
import ./slow_model { Model, Prices, Step, Title, at_hour }
import ./state { Seat, State, administrator, empty_state }
import ./tariff { Tariff }

pub fn tariff_of(prices: Prices) -> Tariff {
  json.try_decode<Tariff>("\{\"tiers\":{prices.tiers}}") else panic("the model's tariffs are valid")
}

// It moves on a little with each change, so that ids come in order.
pub fn time_of(state: State, hour: Int) -> Moment {
  at_hour(hour) + 1ms * state.revisions.all().values().sum()
}

// Returns false if the change is refused with 409, which changes nothing. Any other has to pass the
// store's rules.
pub fn try_change(
  edit state: State,
  now: Moment,
  change: fn(edit State, edit Tx) fails error.Error,
) -> Bool {
  var after = copy state, tx = saved_state.fake_tx("ann", now, administrator)
  change(edit after, edit tx) catch error.Error { status: 409, .. } { return false }
  saved_state.run_rules(state, after, edit tx)
  expect tx.broken_rule is none
  state = after
  true
}

pub fn apply(edit state: State, step: Step, hour: Int) {
  now = time_of(state, hour)
  _ = try_change(edit state, now, (after, tx) => {
    attempt(edit after, edit tx, step)
    after.count_revision(now)
  })
}

fn attempt(edit state: State, edit tx: Tx, step: Step) {
  match step {
    :upload(title, place, picture) => {
      desk = access.desk_in(state, tx, title.name)
      _ = library.upload(edit state, edit tx, desk, place.path, picture.file())
    }
    :release(title, scope) => {
      desk = access.desk_in(state, tx, title.name)
      _ = library.release(edit state, edit tx, desk, scope.path)
    }
    :move(title, trip) => {
      desk = access.desk_in(state, tx, title.name)
      _ = library.move(edit state, edit tx, desk, trip.from, trip.to)
    }
    :restore(title) => {
      desk = access.desk_in(state, tx, title.name)
      trash = library.trashed(state, desk, "/a/1").to_list()
      (id, _) = trash.first_where(((_, holding)) => holding.can_be_restored(tx.now)) else return
      _ = library.restore_all(edit state, edit tx, desk, [id])
    }
    :empty_trash(title, scope) => {
      desk = access.desk_in(state, tx, title.name)
      _ = library.empty_trash(edit state, edit tx, desk, scope.path)
    }
    :pause(_) => {}
    :set_tariff(month, prices) =>
      state.tariffs.put(YearMonth { year: 2028, month }, tariff_of(prices))
  }
}

pub fn new_state() -> State {
  var state = empty_state()
  for title in Title.all {
    state.seats.insert(("ann", title.name), Seat { since: at_hour(0) })
  }

  state.tariffs.insert(YearMonth { year: 2028, month: 1 }, tariff_of(:discounted))
  state
}

pub fn play(steps: [Step]) -> (State, Model) {
  var state = new_state(), model = Model {}
  for step in steps {
    apply(edit state, step, model.hour)
    model.apply(step)
  }

  (state, model)
}
