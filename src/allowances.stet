// The routes for how many holdings a title may begin in a month.
import error
import json { Json }
import server/http { Request, Response, SignedIn, Staff }
import server/verbs { Verbs }
import ./access
import ./state { Allowance, State, database }

pub fn add_routes(edit router: http.Router<Text>) {
  router.write("PUT /titles/:title/allowance", set)
  router.read("GET /titles/:title/allowance", show)
}

data NewAllowance is Json { holdings_per_month: Allowance }
data AllowanceView is Json { holdings_per_month: Int, used: Int }

fn view(state: State, title: Str, now: Moment) -> AllowanceView {
  AllowanceView {
    holdings_per_month: state.allowance(title),
    used: state.holdings_begun(title, state.month_at(now)),
  }
}

fn set(caller: Staff<Text>, request: Request, title: Str, new: NewAllowance) -> Response {
  database.write(request, caller, (state, tx) => {
    if not state.titles.has(title) { fail error.not_found() }
    state.allowances.put(title, new.holdings_per_month)
    http.json_of(200, view(state, title, tx.now))
  })
}

fn show(caller: SignedIn<Text>, request: Request, title: Str) -> AllowanceView {
  now = Clock.now()
  database.read(request, state => {
    access.require_auditor(state, caller, title)
    view(state, title, now)
  })
}
