// These tests run the real server on a simulated network, disk and clock, from 1 March 2027.
import json
import server/scenarios { Reply, TestClient, anonymous, as_user, kill, start }

with scenarios

fn with_server(scene: fn()) {
  scenarios.run(main, settings: ["ADMIN_NAME=boss", "ADMIN_PASSWORD=boss password"], scene)
}

fn send_login(path: Str, name: Str) -> Reply {
  anonymous().post(path, "name={name}&password={name}+password", :form)
}

fn sign_up(name: Str) -> TestClient { as_user(name).with_login(send_login("/join", name)) }

fn log_in(name: Str) -> TestClient { as_user(name).with_login(send_login("/login", name)) }

// Adds a title, and returns its one editor.
fn editor_of(title: Str) -> TestClient {
  boss = log_in("boss")
  expect boss.post("/titles", json.object().put("id", title).put("name", title).finish()).status()
    == 201
  joined = send_login("/join", title)
  expect boss.put("/titles/{title}/editors/{joined.text_at("id")}", "").status() == 204
  as_user(title).with_login(joined)
}

test "only an administrator adds a title, and it outlasts a crash" {
  with_server(() => {
    title = `{"id":"vogue","name":"Vogue"}`
    expect sign_up("ann").post("/titles", title).status() == 403
    expect log_in("boss").post("/titles", title).status() == 201
    expect log_in("boss").post("/titles", `{"id":"Vo/gue","name":"Vogue"}`).status() == 400

    kill()
    start([])
    expect log_in("boss").post("/titles", title).status() == 409
  })
}

test "an account gives no access until an administrator makes it an editor" {
  with_server(() => {
    (vogue, wired, boss) = (editor_of("vogue"), editor_of("wired"), log_in("boss"))
    expect sign_up("stranger").get("/titles").status() == 403
    expect vogue.get("/titles").int_at("titles.size") == 2
    expect wired.get("/titles/vogue/editors").status() == 403
    expect boss.put("/titles/vogue/editors/nobody", "").status() == 404

    id = vogue.get("/titles/vogue/editors").text_at("editors.0.id")
    expect vogue.put("/titles/wired/editors/{id}", "").status() == 403
    expect boss.delete("/titles/vogue/editors/{id}").status() == 204
    expect vogue.get("/titles").status() == 403
  })
}
