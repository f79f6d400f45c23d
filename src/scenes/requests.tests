// The requests that several scenes send. An editor acts for the title that it was made for, and
// a helper that takes no client acts as the administrator, Boss.
import json
import server/scenarios { Reply, TestClient, anonymous, as_user }

// `path` is /join or /login. A member's password is their name and " password", unless one is
// given.
pub fn send_login(path: Str, name: Str, password: Text? = none) -> Reply {
  body = json.object().put("name", name).put("password", password else "{name} password").finish()
  anonymous().post(path, body)
}

pub fn sign_up(name: Str) -> TestClient { as_user(name).with_login(send_login("/join", name)) }

pub fn log_in(name: Str) -> TestClient { as_user(name).with_login(send_login("/login", name)) }

pub fn log_in_at(title: Str) -> TestClient {
  as_user(title).with_login(send_login("/login", "{title}-editor"))
}

pub fn change_password(member: TestClient, from: Str, to: Str) -> Reply {
  member.post("/password", json.object().put("old_password", from).put("new_password", to).finish())
}

pub fn read_as_boss(path: Str) -> Reply { log_in("boss").get(path) }

pub fn upload(editor: TestClient, path: Str, contents: Str) -> Reply {
  editor.put("/titles/{editor.name}/files{path}", contents, :bytes)
}

pub fn download(editor: TestClient, path: Str) -> Reply {
  editor.get("/titles/{editor.name}/files{path}")
}

pub fn adopt(editor: TestClient, path: Str, file: Str) -> Reply {
  body = json.object().put("file", file).put("path", path).finish()
  editor.post("/titles/{editor.name}/adoptions", body)
}

pub fn move(editor: TestClient, from: Str, to: Str) -> Reply {
  editor.post("/titles/{editor.name}/moves", json.object().put("from", from).put("to", to).finish())
}

pub fn release(editor: TestClient, path: Str) -> Reply {
  editor.post("/titles/{editor.name}/releases", json.object().put("path", path).finish())
}

pub fn restore(editor: TestClient, ids: [Text]) -> Reply {
  editor.post("/titles/{editor.name}/restores", json.object().put("holdings", ids).finish())
}

pub fn empty_trash(editor: TestClient) -> Reply {
  editor.delete("/titles/{editor.name}/trash?path=/")
}

pub fn preview(editor: TestClient, path: Str) -> Reply {
  editor.get("/titles/{editor.name}/release-preview?path={path}")
}

pub fn set_allowance(title: Str, holdings: Int) -> Reply {
  body = json.object().put("holdings_per_month", holdings).finish()
  log_in("boss").put("/titles/{title}/allowance", body)
}

pub fn allowance(editor: TestClient) -> Reply { editor.get("/titles/{editor.name}/allowance") }

pub fn set_tariff(month: Str, tariff: Str) -> Reply {
  log_in("boss").put("/tariffs/{month}", tariff)
}

pub fn close(month: Str) -> Reply { log_in("boss").post("/statements/{month}/close", "") }

pub fn send_invoice(boss: TestClient, month: Str, amount: Str, reference: Str = "INV") -> Reply {
  boss.put("/invoices/{month}", "\{\"amount\":{amount},\"reference\":{json.quote(reference)}}")
}

pub fn enter_invoice(month: Str, amount: Str, reference: Str = "INV") -> Reply {
  send_invoice(log_in("boss"), month, amount, reference)
}
