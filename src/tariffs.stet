// The routes for the tariffs. Each applies from its month until the next one's.
import error
import json { Json }
import time { YearMonth }
import server/http { Request, Response, SignedIn, Staff }
import server/verbs { Verbs }
import ./access
import ./state { database }
import ./tariff { Tariff, Tiers }

pub fn add_routes(edit router: http.Router<Text>) {
  router.write("PUT /tariffs/:month", set)
  router.read("GET /tariffs", list)
}

data NewTariff is Json { tiers: Tiers }
data DatedTariff is Json { from: YearMonth, tiers: Tiers }
data Tariffs is Json { tariffs: List<DatedTariff> }

fn set(caller: Staff<Text>, request: Request, month: YearMonth, new: NewTariff) -> Response {
  database.write(request, caller, (state, _) => {
    if state.statements.has(month) { fail error.conflict("that month is closed", code: "closed") }
    state.tariffs.put(month, Tariff { tiers: new.tiers })
    http.json_of(200, DatedTariff { from: month, tiers: new.tiers })
  })
}

fn list(caller: SignedIn<Text>, request: Request) -> Tariffs {
  database.read(request, state => {
    access.require_insider(state, caller)
    Tariffs {
      tariffs: state.tariffs.all()
        .map(row => DatedTariff { from: row.key(), tiers: row.value().tiers }),
    }
  })
}
