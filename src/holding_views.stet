// How the routes show a title's own holdings, whether they're held or in the trash.
import json { Json }
import server/http { Response }
import ./holding { Holding }
import ./library { ByPath, Placed }
import ./limits { PageSize }
import ./paths { Selection }

pub data HoldingView is Json {
  id: Text,
  path: Text,
  file: Text,
  size: Int,
  since: Moment,
  released_at: Moment?,
  in_trash_until: Moment?,
}

pub fn view(id: Str, holding: Holding) -> HoldingView {
  Holding { file, size, since, .. } = holding
  release = holding.release()
  HoldingView {
    id,
    path: holding.path(),
    file,
    size,
    since,
    released_at: release?.at,
    in_trash_until: release?.until,
  }
}

pub fn placed_response(placed: Placed) -> Response {
  http.json_of(if placed.is_new { 201 } else { 200 }, view(placed.id, placed.holding))
}

pub data HoldingsQuery is http.Query {
  path: Selection = "/",
  from: Text = "",
  limit: PageSize = 100,
}

pub data Holdings is Json { holdings: List<HoldingView>, next: Text? }

pub fn page(take rows: ByPath, wanted: HoldingsQuery) -> Holdings {
  found = rows.page(wanted.from, wanted.limit, (id, holding) => view(id, holding))
  Holdings { holdings: found.items, next: found.next }
}
