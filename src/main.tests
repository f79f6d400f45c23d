// These tests run the real server on a simulated network, disk and clock, from 1 March 2027.
import server/scenarios { Reply, TestClient, anonymous, as_user, kill, start }

with scenarios

fn with_server(scene: fn()) {
  scenarios.run(main, settings: ["ADMIN_NAME=boss", "ADMIN_PASSWORD=boss password"], scene)
}

fn send_login(path: Str, name: Str) -> Reply {
  anonymous().post(path, "name={name}&password={name}+password", :form)
}

fn sign_up(name: Str) -> TestClient { as_user(name).with_login(send_login("/join", name)) }

fn log_in(name: Str) -> TestClient { as_user(name).with_login(send_login("/login", name)) }

test "only an administrator adds a title, and it outlasts a crash" {
  with_server(() => {
    title = `{"id":"vogue","name":"Vogue"}`
    expect sign_up("ann").post("/titles", title).status() == 403
    expect log_in("boss").post("/titles", title).status() == 201
    expect log_in("boss").post("/titles", `{"id":"Vo/gue","name":"Vogue"}`).status() == 400

    kill()
    start([])
    expect log_in("boss").post("/titles", title).status() == 409
  })
}
