// Titles, their editors, passwords and administrators.
import tasks
import server/scenarios { TestClient, anonymous, as_user, kill, power_loss, start }
import ./requests { change_password, log_in, log_in_at, send_login, sign_up }
import ./set_up { editor_of, flat_tariff, with_server }

with scenarios

test "only an administrator adds a title, and it outlasts a crash" {
  with_server(() => {
    title = `{"id":"vogue","name":"Vogue"}`
    expect sign_up("ann").post("/titles", title).status() == 403
    expect log_in("boss").post("/titles", title).status() == 201
    expect log_in("boss").post("/titles", `{"id":"Vo/gue","name":"Vogue"}`).status() == 400

    kill()
    start([])
    expect log_in("boss").post("/titles", title).status() == 409
  })
}

test "an account gives no access until an administrator makes it an editor" {
  with_server(() => {
    (vogue, wired, boss) = (editor_of("vogue"), editor_of("wired"), log_in("boss"))
    expect sign_up("stranger").get("/titles").status() == 403
    expect vogue.get("/titles").int_at("titles.size") == 2
    expect wired.get("/titles/vogue/editors").status() == 403
    expect boss.put("/titles/vogue/editors/nobody", "").status() == 404

    id = vogue.get("/titles/vogue/editors").text_at("editors.0.id")
    expect vogue.put("/titles/wired/editors/{id}", "").status() == 403
    expect boss.delete("/titles/vogue/editors/{id}").status() == 204
    expect vogue.get("/titles").status() == 403
  })
}

test "a member can join and log in with a form" {
  with_server(() => {
    (joined, logged_in) = (
      anonymous().post("/join", "name=ann&password=ann+password", :form),
      anonymous().post("/login", "name=ann&password=ann+password", :form),
    )

    expect logged_in.text_at("id") == joined.text_at("id")
    for reply in [joined, logged_in] {
      expect as_user("ann").with_login(reply).post("/logout", "").status() == 204
    }
  })
}

fn holdings_status(member: TestClient) -> Int { member.get("/titles/vogue/holdings").status() }

test "a new password ends all of a member's tokens, and outlasts a power cut" {
  with_server(() => {
    (tokens, boss) = ([editor_of("vogue"), log_in_at("vogue")], log_in("boss"))
    expect change_password(anonymous(), "vogue-editor password", "a fresh secret").status() == 401
    expect change_password(tokens[0], "a wrong guess", "a fresh secret").status() == 403
    for token in tokens { expect holdings_status(token) == 200 }

    changed = change_password(tokens[0], "vogue-editor password", "a fresh secret")
    expect changed.status() == 200 and changed.text_at("name") == "vogue-editor"
    for _ in 0..2 {
      expect holdings_status(as_user("vogue").with_login(changed)) == 200
      for token in tokens { expect holdings_status(token) == 401 }
      expect send_login("/login", "vogue-editor").status() == 401
      expect send_login("/login", "vogue-editor", "a fresh secret").status() == 200
      expect boss.get("/titles").status() == 200
      power_loss()
      start([])
    }
  })
}

test "a new password is refused just if sign-up would refuse it, and then nothing changes" {
  (password, status) = each(
    ("", 400),
    ("short", 400),
    ("password", 400),
    ("x".repeat(4_097), 400),
    ("émilie-straße", 400),
    (" E\u{301}MILIE-STRASSE ", 400),
    ("émilie-straße 2", 200),
    ("with a \u{0} in it", 200),
  )

  name = "émilie-straße"
  with_server(() => {
    expect send_login("/join", name, password).status() == status
  })

  with_server(() => {
    member = as_user("emilie").with_login(send_login("/join", name, "the first secret"))
    expect change_password(member, "the first secret", password).status() == status
    expect (send_login("/login", name, "the first secret").status() == 200) == (status == 400)
    expect (member.post("/logout", "").status() == 401) == (status == 200)
  })
}

test "a thief who logs in or changes the password at the same time keeps no token" {
  with_server(() => {
    tokens = [editor_of("vogue"), log_in_at("vogue")]
    replies = simulate(only: [], () => tasks.map_index(3, task => {
      if task == 2 { return send_login("/login", "vogue-editor") }
      change_password(tokens[task], "vogue-editor password", "fresh secret {task}")
    }))

    expect replies[..2].count(reply => reply.status() == 200) == 1
    for task, reply in replies {
      if reply.status() != 200 { continue }
      expect holdings_status(as_user("vogue").with_login(reply)) == if task < 2 { 200 } else { 401 }
    }
  })
}

fn restart_with_administrator(name: Str) {
  kill()
  start(["ADMIN_NAME={name}", "ADMIN_PASSWORD={name} password"])
}

fn is_administrator(member: TestClient) -> Bool {
  status = member.put("/tariffs/2027-03", flat_tariff).status()
  expect status == 200 or status == 403
  status == 200
}

test "a dismissed administrator is an ordinary member for good, and still an editor" {
  with_server(() => {
    (ann, boss) = (editor_of("vogue"), log_in("boss"))
    _ = boss.put("/titles/vogue/editors/{send_login("/login", "boss").text_at("id")}", "")
    restart_with_administrator("chief")
    chief = log_in("chief")
    expect ann.delete("/administrators/boss").status() == 403
    for name in ["boss", "BOSS"] { expect boss.delete("/administrators/{name}").status() == 409 }
    for name in ["vogue-editor", "nobody"] {
      expect chief.delete("/administrators/{name}").status() == 404
    }

    expect chief.delete("/administrators/boss").status() == 204
    expect chief.delete("/administrators/boss").status() == 404
    for path in ["/1", "/2"] {
      expect boss.put("/titles/vogue/files{path}", "a red fox", :bytes).status() == 201
      expect not is_administrator(boss) and not is_administrator(log_in("boss"))
      expect boss.delete("/administrators/chief").status() == 403 and is_administrator(chief)
      restart_with_administrator("boss")
    }
  })
}

test "an administrator can be dismissed whatever their name" {
  with_server(() => {
    name = each("chief@example.com", "Rédactrice en chef", `a;b\c`)
    restart_with_administrator(name)
    expect log_in("boss").delete("/administrators/{name.percent_encode()}").status() == 204
    expect send_login("/login", name).int_at("role") == 0
  })
}

test "when two administrators dismiss each other at once, one remains" {
  with_server(() => {
    restart_with_administrator("chief")
    both = [log_in("boss"), log_in("chief")]
    statuses = simulate(only: [], () => tasks.map_index(2, task => {
      both[task].delete("/administrators/{both[1 - task].name}").status()
    }))

    expect statuses.sorted() == [204, 403]
    for task, member in both { expect is_administrator(member) == (statuses[task] == 204) }
  })
}
