// Where a holding was in each month. Statement lines and a file's history both go by this.
import time { YearMonth }
import ./holding { Holding }
import ./state { Move, State }

// A holding's path from `month` on. `id` is that of the holding or the move that put it there, and
// later ids sort after it.
pub data Placement { month: YearMonth, id: Text, path: Text }

// Where a holding began, and then where each month's last move left it.
pub fn all(state: State, id: Str, holding: Holding) -> List<Placement> {
  after_moves(id, holding, state.moves.all().under(id).to_list())
}

// Where it was when a month ended, or is now if that's still to come.
pub fn in_month(state: State, id: Str, holding: Holding, month: YearMonth) -> Placement {
  // Most holdings are never moved, and this spares them a search.
  last_move = if holding.moved_to is none {
    []
  } else {
    state.moves.all().under(id).through((id, month)).reversed().limit(1).to_list()
  }

  var placements = after_moves(id, holding, last_move)
  placements.pop() else panic("a holding begins somewhere")
}

fn after_moves(
  id: Str,
  holding: Holding,
  take moves: List<((Text, YearMonth), Move)>,
) -> List<Placement> {
  first = holding.first_month()
  var placements: List<Placement> = [Placement { month: first, id, path: holding.first_path }]
  for ((_, month), move) in take moves {
    // If the clock was set back, moves may be dated before the holding began. They count in its
    // first month, which like any other shows only its last.
    if month <= first { placements.truncate(1) }
    placements.push(Placement { month: max(month, first), id: move.id, path: move.to })
  }

  placements
}
