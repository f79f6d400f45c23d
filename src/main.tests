// These tests run the real server on a simulated network, disk and clock, from 1 March 2027.
import time
import server/access_test { Customer }
import server/request_search
import server/rules
import server/scenarios {
  Reply, TestClient, anonymous, as_user, day, kill, power_loss, served_routes, start, wait,
}
import server/two_worlds
import server/verbs { Verbs }
import ./figures { Figures }
import ./ledger
import ./scenes/replies { corrections, entered, line_paths, lines_of, listed }
import ./scenes/requests {
  adopt, change_password, close, empty_trash, enter_invoice, log_in, log_in_at, move, preview,
  read_as_boss, release, restore, send_invoice, set_allowance, set_tariff, sign_up, upload,
}
import ./scenes/set_up {
  add_three_titles, cover, editor_of, equal_sizes, flat_tariff, go_to, picture, with_server,
}
import ./state { Statement }

with scenarios

// Statements that are already closed are sent by this code too, so this text has to stay as it is.
test "a closed statement is sent in the form that it had when it was closed" {
  is_old = each(false, true)
  with_either_release(() => {
    (vogue, wired, _) = (editor_of("vogue"), editor_of("wired"), editor_of("elle"))
    tariff =
      `{"tiers":[{"from_bytes":0,"price":100000.000000},{"from_bytes":2000,"price":50000.000000}]}`
    _ = set_tariff("2027-03", tariff)
    for editor in [vogue, wired] { _ = upload(editor, "/fox", picture("fox", 3_100)) }
    for editor in [vogue, wired] { _ = release(editor, "/") }
    _ = empty_trash(wired)
    wait(31 * day)

    if is_old { close_march_as_old_release() }
    closed = close("2027-03")
    dues = [
      `,"corrections":[],"dues":[{"title":"vogue","share":0.26,"corrections":0.00,"due":0.26}`,
      `{"title":"wired","share":0.00,"corrections":0.00,"due":0.00}],"total_due":0.26`,
    ].join(",")
    (added, mark) = if is_old { ("", "") } else { (dues[..], "\u{feff}") }
    days = List.filled_by(31, at => {
      `{"date":"2027-03-` + (at + 1).zero_pad(2) + `","bytes":3100,"cost":"0.008225806451"}`
    })

    expect closed.body
      == [
        `{"month":"2027-03","status":"closed","closed_at":` + closed.json_at("closed_at"),
        `"tariff":` + tariff,
        `"list_total":0.31,"volume_discount":0.05,"total":0.26`,
        `"charges":[{"title":"vogue","files":1,"usage":"0.250887096755"`,
        `"trash_usage":"0.246774193530","rounding":"0.009112903245","amount":0.26}`,
        `{"title":"wired","files":1,"usage":"0.004112903225"`,
        `"trash_usage":"0.000000000000","rounding":"-0.004112903225","amount":0.00}]`,
        `"days":[` + days.join(",") + "]{added}}",
      ].join(",")
    expect log_in_at("elle").get("/statements/2027-03/titles/elle").body
      == "{mark}file,path,size,days_alone,days_shared,days_in_trash,cost,trash_cost\r\n"
  })
}

// Closes March as the releases before the byte-order mark and invoices did. Their lines named
// /tmp/a even once it was gone.
fn close_unmarked(caller: http.Staff<Text>, _: http.Request) {
  march = time.YearMonth { year: 2027, month: 3 }
  draft = Frozen.of(ledger.draft(database.state(), march))
  lines = draft.lines.map(text => text[3..].replace("/keep/a", "/tmp/a"))
  attachments.create_many(
    rules.staff(caller),
    "(statements)",
    database.upload_folder(),
    lines.map(text => text[..]),
    database,
    (state, tx, files) => {
      closed = ledger.close(edit state, draft, files, tx.now)
      state.statements.put(march, Statement {
        ..closed,
        figures: Figures.of(draft.bill),
        blank_lines: closed.blank_lines[3..],
      })
    },
  )
}

fn serve_unmarked() {
  with saved_state.Store = database.open() {
    http.serve(
      "127.0.0.1",
      8090,
      http.Config { staff_role: administrator },
      sign_in,
      http.coded_errors,
      router => router.write("POST /close", close_unmarked),
      store: database.upkeep(),
    )
  }
}

fn main_or_unmarked() -> u8 {
  if Env.get("UNMARKED") != "yes" { return main() }
  serve_unmarked() catch _ { return 1 }
  0
}

fn with_either_release(scene: fn()) {
  scenarios.run(main_or_unmarked, settings: set_up.boss_settings, scene)
}

fn close_march_as_old_release() {
  boss = log_in("boss")
  kill()
  start(["UNMARKED=yes"])
  expect boss.post("/close", "").status() == 204
  kill()
  start(["UNMARKED=no"])
}

test "lines have a byte-order mark, unless their month was closed without one" {
  with_either_release(() => {
    (vogue, _) = (editor_of("vogue"), editor_of("elle"))
    _ = set_tariff("2027-03", flat_tariff)
    _ = upload(vogue, "/%C3%A9t%C3%A9/caf%C3%A9.jpg", picture("fox", 3_100))
    wait(31 * day)
    boss = log_in("boss")
    unmarked = ["vogue", "elle"].map(title => {
      (title, copy boss.get("/statements/2027-03/titles/{title}").body[3..])
    })

    close_march_as_old_release()
    for april_is_closed in [false, true] {
      if april_is_closed {
        wait(30 * day)
        expect close("2027-04").status() == 200 and close("2027-03").status() == 200
      }

      reader = log_in("boss")
      for (title, lines) in unmarked {
        expect lines.starts_with("file,path,")
        expect reader.get("/statements/2027-03/titles/{title}").body == lines
      }

      expect lines_of(reader.get("/statements/2027-04/titles/vogue"))[0][1] == "/été/café.jpg"
      expect lines_of(reader.get("/statements/2027-04/titles/elle")).is_empty()
    }
  })
}

test "a month that an old release closed is corrected again and again, and never changes" {
  with_either_release(() => {
    add_three_titles(equal_sizes)
    go_to("04-02")
    close_march_as_old_release()
    march = read_as_boss("/statements/2027-03")

    go_to("05-02")
    expect entered(enter_invoice("2027-03", "2.40")) == ["2.40 INV 2027-05"]
    expect corrections(read_as_boss("/statements/2027-04")).is_empty()

    go_to("06-01")
    may = close("2027-05")
    expect corrections(may) == ["2027-03 INV -0.60 = elle -0.20, vogue -0.20, wired -0.20"]
    expect may.json_at("total_due") == "2.40"
    expect entered(enter_invoice("2027-03", "6.00"))[1..] == ["6.00 INV 2027-06"]
    power_loss()
    start([])

    expect corrections(read_as_boss("/statements/2027-06"))
      == ["2027-03 INV 3.60 = elle 1.20, vogue 1.20, wired 1.20"]
    expect read_as_boss("/statements/2027-05").body == may.body
    expect read_as_boss("/statements/2027-03").body == march.body and not march.contains("due")
    expect listed(read_as_boss("/statements"), "closed", ["month", "total_due"])
      == ["2027-03 3.00", "2027-05 2.40"]
  })
}

test "a line that an old release closed still names a copy that's gone" {
  with_either_release(() => {
    _ = set_tariff("2027-03", flat_tariff)
    vogue = editor_of("vogue")
    file = upload(vogue, "/keep/a", cover).text_at("file")
    go_to("03-20")
    _ = adopt(vogue, "/tmp/a", file)
    _ = release(vogue, "/tmp/")
    go_to("04-02")
    close_march_as_old_release()
    expect read_as_boss("/statements/2027-03/titles/vogue").body.contains(`"/tmp/a"`)
    expect line_paths("vogue", "2027-04") == ["/keep/a"]
  })
}

// Each customer is a title, with a file in a folder and another in its trash.
fn set_up_title(name: Str) -> Customer {
  (editor, boss) = (editor_of(name), log_in("boss"))
  joined = change_password(sign_up("{name}-spare"), "{name}-spare password", "a fresh secret")
  seat = "/titles/{name}/editors/{joined.text_at("id")}"
  _ = boss.put(seat, "")
  _ = set_allowance(name, 12)
  _ = boss.put("/tariffs/2027-01", flat_tariff)
  _ = boss.post("/statements/2027-02/close", "")
  _ = send_invoice(boss, "2027-01", "0.00")
  _ = send_invoice(boss, "2027-02", "0.00", name)
  _ = boss.get("/statements/2027-01")

  file = upload(editor, "/{name}-folder/a", "shared picture").text_at("file")
  _ = editor.get("/titles/{name}/files/{name}-folder/a")
  _ = adopt(editor, "/{name}-inbox/b", file)
  _ = move(editor, "/{name}-inbox/", "/{name}-folder/")
  ids = [1, 2].map(n => adopt(editor, "/{name}-old/{n}", file).text_at("id"))
  _ = preview(editor, "/{name}-old/")
  _ = release(editor, "/{name}-old/")
  _ = restore(editor, ids)
  _ = empty_trash(editor)
  _ = release(editor, "/{name}-old/1")
  _ = editor.get("/statements/2027-03/titles/{name}")
  Customer {
    people: [editor],
    staff: [boss],
    staff_only: [
      "DELETE /administrators/:name",
      "POST /titles",
      "/titles/:title/editors/:member",
      "PUT /titles/:title/allowance",
      "PUT /tariffs/:month",
      "POST /statements/:month/close",
      "PUT /invoices/:month",
    ],
    leavers: [(as_user("{name}-spare").with_login(joined), boss.new_request("DELETE", seat, ""))],
  }
}

test "each route keeps titles apart, but for what they have in common" {
  set_time_limit(5m)
  access_test.run(with_server, set_up_title, [
    :shared("GET /titles"),
    :shared("/files/*"),
    :shared("GET /tariffs"),
    :shared("GET /statements"),
    :shared("GET /statements/:month"),
    :shared("GET /invoices/:month"),

    // A title's costs depend on who else holds its files, and on all that the group stores.
    :shared_reply("GET /statements/:month/titles/:title"),
    :shared_reply("GET /titles/:title/release-preview"),

    // Any title's upload replaces the one stored copy of a picture.
    :shared_table("kit_files"),
  ])
}

// Anyone can make an account, and `:shared` above lets every account read those routes.
test "an account that edits no title is refused by every route that reads" {
  with_server(() => {
    file = upload(set_up_title("vogue").people[0], "/fox", "a red fox").text_at("file")
    stranger = sign_up("stranger")
    reads = served_routes().filter(((method, route)) => method == "GET" and route != "/healthz")
    expect reads.size >= 15
    for (_, route) in reads {
      for month in ["2027-02", "2027-03"] {
        path = route.replace(":title", "vogue").replace(":file", file).replace(":month", month)
        expect (route, stranger.get(path.replace("*", "fox") + "?path=/").status()) == (route, 403)
      }
    }
  })
}

test "nothing that another title is sent depends on the names of Vogue's folders" {
  set_time_limit(5m)
  two_worlds.run(with_server, worlds => {
    (vogue, wired) = (editor_of("vogue"), editor_of("wired"))
    _ = set_tariff("2027-01", flat_tariff)
    file = upload(wired, "/fox", "fox").text_at("file")
    outsiders = [wired, sign_up("stranger"), anonymous()]
    _ = worlds.secretly_either(
      owner: vogue,
      outsiders: outsiders,
      () => fill_folder(vogue, "/scoop/", file),
      () => fill_folder(vogue, "/autumn/hats/", file),
    )

    editor = vogue.get("/titles/vogue/editors").text_at("editors.0.id")
    for outsider in outsiders {
      _ = outsider.delete("/titles/vogue/editors/{editor}")
      _ = outsider.post("/statements/2027-02/close", "")
      _ = send_invoice(outsider, "2027-02", "0.00")
      _ = outsider.delete("/administrators/boss")
      _ = change_password(outsider, "a wrong guess", "a fresh secret")
    }

    worlds.also_get([
      "/files/{file}/holdings?limit=1",
      "/files/{file}/holdings?limit=2",
      "/statements/2027-03",
      "/statements/2027-03/titles/vogue",
      "/statements/2027-03/titles/wired",
      "/titles/vogue/files/scoop/held",
      "/titles/vogue/holdings?path=/scoop/",
      "/titles/vogue/trash?path=/scoop/",
      "/titles/vogue/release-preview?path=/scoop/",
      "/titles/wired/release-preview?path=/scoop/",
      "/titles/wired/release-preview?path=/",
    ])
  })
}

fn fill_folder(editor: TestClient, folder: Str, file: Str) -> Reply {
  for name in ["held", "trashed", "new"] {
    expect adopt(editor, folder + name, file).status() == 201
  }

  expect move(editor, "{folder}new", "{folder}moved").status() == 200
  release(editor, "{folder}trashed")
}

// The search can't guess a password or add an administrator, so scenes above cover those routes.
test "no sequence of requests breaks a rule" (seed: request_search.Seed) {
  request_search.run(with_server, seed, set_up_title, except: [
    "POST /password",
    "DELETE /administrators/:name",
  ])
}
