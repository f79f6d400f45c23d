// These tests try every route of the real server. Those about one subject are in src/scenes/.
import server/access_test { Customer }
import server/request_search
import server/scenarios { Reply, TestClient, anonymous, as_user, served_routes }
import server/two_worlds
import ./scenes/requests {
  adopt, change_password, empty_trash, log_in, move, preview, release, restore, send_invoice,
  set_allowance, set_tariff, sign_up, upload,
}
import ./scenes/set_up { editor_of, flat_tariff, with_server }

with scenarios

// Each customer is a title, with a file in a folder and another in its trash.
fn set_up_title(name: Str) -> Customer {
  (editor, boss) = (editor_of(name), log_in("boss"))
  joined = change_password(sign_up("{name}-spare"), "{name}-spare password", "a fresh secret")
  seat = "/titles/{name}/editors/{joined.text_at("id")}"
  _ = boss.put(seat, "")
  _ = set_allowance(name, 12)
  _ = boss.put("/tariffs/2027-01", flat_tariff)
  _ = boss.post("/statements/2027-02/close", "")
  _ = send_invoice(boss, "2027-01", "0.00")
  _ = send_invoice(boss, "2027-02", "0.00", name)
  _ = boss.get("/statements/2027-01")

  file = upload(editor, "/{name}-folder/a", "shared picture").text_at("file")
  _ = editor.get("/titles/{name}/files/{name}-folder/a")
  _ = adopt(editor, "/{name}-inbox/b", file)
  _ = move(editor, "/{name}-inbox/", "/{name}-folder/")
  ids = [1, 2].map(n => adopt(editor, "/{name}-old/{n}", file).text_at("id"))
  _ = preview(editor, "/{name}-old/")
  _ = release(editor, "/{name}-old/")
  _ = restore(editor, ids)
  _ = empty_trash(editor)
  _ = release(editor, "/{name}-old/1")
  _ = editor.get("/statements/2027-03/titles/{name}")
  Customer {
    people: [editor],
    staff: [boss],
    staff_only: [
      "DELETE /administrators/:name",
      "POST /titles",
      "/titles/:title/editors/:member",
      "PUT /titles/:title/allowance",
      "PUT /tariffs/:month",
      "POST /statements/:month/close",
      "PUT /invoices/:month",
    ],
    leavers: [(as_user("{name}-spare").with_login(joined), boss.new_request("DELETE", seat, ""))],
  }
}

test "each route keeps titles apart, but for what they have in common" {
  set_time_limit(5m)
  access_test.run(with_server, set_up_title, [
    :shared("GET /titles"),
    :shared("/files/*"),
    :shared("GET /tariffs"),
    :shared("GET /statements"),
    :shared("GET /statements/:month"),
    :shared("GET /invoices/:month"),

    // A title's costs depend on who else holds its files, and on all that the group stores.
    :shared_reply("GET /statements/:month/titles/:title"),
    :shared_reply("GET /titles/:title/release-preview"),

    // Any title's upload replaces the one stored copy of a picture.
    :shared_table("kit_files"),
  ])
}

// Anyone can make an account, and `:shared` above lets every account read those routes.
test "an account that edits no title is refused by every route that reads" {
  with_server(() => {
    file = upload(set_up_title("vogue").people[0], "/fox", "a red fox").text_at("file")
    stranger = sign_up("stranger")
    reads = served_routes().filter(((method, route)) => method == "GET" and route != "/healthz")
    expect reads.size >= 15
    for (_, route) in reads {
      for month in ["2027-02", "2027-03"] {
        path = route.replace(":title", "vogue").replace(":file", file).replace(":month", month)
        expect (route, stranger.get(path.replace("*", "fox") + "?path=/").status()) == (route, 403)
      }
    }
  })
}

test "nothing that another title is sent depends on the names of Vogue's folders" {
  set_time_limit(5m)
  two_worlds.run(with_server, worlds => {
    (vogue, wired) = (editor_of("vogue"), editor_of("wired"))
    _ = set_tariff("2027-01", flat_tariff)
    file = upload(wired, "/fox", "fox").text_at("file")
    outsiders = [wired, sign_up("stranger"), anonymous()]
    _ = worlds.secretly_either(
      owner: vogue,
      outsiders: outsiders,
      () => fill_folder(vogue, "/scoop/", file),
      () => fill_folder(vogue, "/autumn/hats/", file),
    )

    editor = vogue.get("/titles/vogue/editors").text_at("editors.0.id")
    for outsider in outsiders {
      _ = outsider.delete("/titles/vogue/editors/{editor}")
      _ = outsider.post("/statements/2027-02/close", "")
      _ = send_invoice(outsider, "2027-02", "0.00")
      _ = outsider.delete("/administrators/boss")
      _ = change_password(outsider, "a wrong guess", "a fresh secret")
    }

    worlds.also_get([
      "/files/{file}/holdings?limit=1",
      "/files/{file}/holdings?limit=2",
      "/statements/2027-03",
      "/statements/2027-03/titles/vogue",
      "/statements/2027-03/titles/wired",
      "/titles/vogue/files/scoop/held",
      "/titles/vogue/holdings?path=/scoop/",
      "/titles/vogue/trash?path=/scoop/",
      "/titles/vogue/release-preview?path=/scoop/",
      "/titles/wired/release-preview?path=/scoop/",
      "/titles/wired/release-preview?path=/",
    ])
  })
}

fn fill_folder(editor: TestClient, folder: Str, file: Str) -> Reply {
  for name in ["held", "trashed", "new"] {
    expect adopt(editor, folder + name, file).status() == 201
  }

  expect move(editor, "{folder}new", "{folder}moved").status() == 200
  release(editor, "{folder}trashed")
}

// The search can't guess a password or add an administrator, so scenes/accounts.tests covers those
// routes.
test "no sequence of requests breaks a rule" (seed: request_search.Seed) {
  request_search.run(with_server, seed, set_up_title, except: [
    "POST /password",
    "DELETE /administrators/:name",
  ])
}
