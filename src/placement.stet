// Where a holding was in each month. Statement lines and a file's history both go by this.
import time { YearMonth }
import ./holding { Holding }
import ./state { Move, State }

// A holding's path in `month`. `id` is that of the holding or the move that put it there, and later
// ids sort after it.
pub data Placement { month: YearMonth, id: Text, path: Text }

// A holding is where its last move left it, or else where it began.
fn placed(month: YearMonth, take id: Text, holding: Holding, take last_move: Move?) -> Placement {
  match take last_move {
    some(move) => Placement { month, id: move.id, path: move.to }
    none => Placement { month, id, path: holding.first_path }
  }
}

// Where a holding was when a month ended, or is now if that's still to come. A statement asks this
// of every holding, so it doesn't go through `all`, and searches only for one that has been moved.
pub fn in_month(state: State, take id: Text, holding: Holding, month: YearMonth) -> Placement {
  if holding.moved_to is none { return placed(month, id, holding, none) }
  var latest = state.moves.all().under(id).through((id, month)).reversed().limit(1).values()
  placed(month, id, holding, latest.pop())
}

// Where a holding began, and then where each month's last move left it.
pub fn all(state: State, id: Str, holding: Holding) -> List<Placement> {
  first = holding.first_month()
  var placements: List<Placement> = [placed(first, id, holding, none)]
  for row in state.moves.all().under(id) {
    // If the clock was set back, moves may be dated before the holding began. They count in its
    // first month, which like any other shows only its last.
    month = max(row.key().1, first)
    if month == first { placements.truncate(1) }
    placements.push(placed(month, id, holding, row.value()))
  }

  placements
}
