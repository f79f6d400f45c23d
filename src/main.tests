// These tests run the real server on a simulated network, disk and clock, from 1 March 2027.
import tasks
import time
import server/access_test { Customer }
import server/request_search
import server/rules
import server/scenarios {
  Reply, TestClient, anonymous, as_user, day, kill, move_clock, power_loss, served_routes,
  set_disk_fault, start, wait,
}
import server/two_worlds
import server/verbs { Verbs }
import ./figures { Figures }
import ./ledger
import ./scenes/replies { charged, dues, is_refused, line_paths, lines_of, listed }
import ./scenes/requests {
  adopt, change_password, close, empty_trash, enter_invoice, log_in, log_in_at, move, preview,
  read_as_boss, release, restore, send_invoice, set_allowance, set_tariff, sign_up, upload,
}
import ./scenes/set_up { cover, editor_of, flat_tariff, go_to, picture, with_server }
import ./state { Statement }

with scenarios

// Statements that are already closed are sent by this code too, so this text has to stay as it is.
test "a closed statement is sent in the form that it had when it was closed" {
  is_old = each(false, true)
  with_either_release(() => {
    (vogue, wired, _) = (editor_of("vogue"), editor_of("wired"), editor_of("elle"))
    tariff =
      `{"tiers":[{"from_bytes":0,"price":100000.000000},{"from_bytes":2000,"price":50000.000000}]}`
    _ = set_tariff("2027-03", tariff)
    for editor in [vogue, wired] { _ = upload(editor, "/fox", picture("fox", 3_100)) }
    for editor in [vogue, wired] { _ = release(editor, "/") }
    _ = empty_trash(wired)
    wait(31 * day)

    if is_old { close_march_as_old_release() }
    closed = close("2027-03")
    dues = [
      `,"corrections":[],"dues":[{"title":"vogue","share":0.26,"corrections":0.00,"due":0.26}`,
      `{"title":"wired","share":0.00,"corrections":0.00,"due":0.00}],"total_due":0.26`,
    ].join(",")
    (added, mark) = if is_old { ("", "") } else { (dues[..], "\u{feff}") }
    days = List.filled_by(31, at => {
      `{"date":"2027-03-` + (at + 1).zero_pad(2) + `","bytes":3100,"cost":"0.008225806451"}`
    })

    expect closed.body
      == [
        `{"month":"2027-03","status":"closed","closed_at":` + closed.json_at("closed_at"),
        `"tariff":` + tariff,
        `"list_total":0.31,"volume_discount":0.05,"total":0.26`,
        `"charges":[{"title":"vogue","files":1,"usage":"0.250887096755"`,
        `"trash_usage":"0.246774193530","rounding":"0.009112903245","amount":0.26}`,
        `{"title":"wired","files":1,"usage":"0.004112903225"`,
        `"trash_usage":"0.000000000000","rounding":"-0.004112903225","amount":0.00}]`,
        `"days":[` + days.join(",") + "]{added}}",
      ].join(",")
    expect log_in_at("elle").get("/statements/2027-03/titles/elle").body
      == "{mark}file,path,size,days_alone,days_shared,days_in_trash,cost,trash_cost\r\n"
  })
}

// Closes March as the releases before the byte-order mark and invoices did. Their lines named
// /tmp/a even once it was gone.
fn close_unmarked(caller: http.Staff<Text>, _: http.Request) {
  march = time.YearMonth { year: 2027, month: 3 }
  draft = Frozen.of(ledger.draft(database.state(), march))
  lines = draft.lines.map(text => text[3..].replace("/keep/a", "/tmp/a"))
  attachments.create_many(
    rules.staff(caller),
    "(statements)",
    database.upload_folder(),
    lines.map(text => text[..]),
    database,
    (state, tx, files) => {
      closed = ledger.close(edit state, draft, files, tx.now)
      state.statements.put(march, Statement {
        ..closed,
        figures: Figures.of(draft.bill),
        blank_lines: closed.blank_lines[3..],
      })
    },
  )
}

fn serve_unmarked() {
  with saved_state.Store = database.open() {
    http.serve(
      "127.0.0.1",
      8090,
      http.Config { staff_role: administrator },
      sign_in,
      http.coded_errors,
      router => router.write("POST /close", close_unmarked),
      store: database.upkeep(),
    )
  }
}

fn main_or_unmarked() -> u8 {
  if Env.get("UNMARKED") != "yes" { return main() }
  serve_unmarked() catch _ { return 1 }
  0
}

fn with_either_release(scene: fn()) {
  scenarios.run(main_or_unmarked, settings: set_up.boss_settings, scene)
}

fn close_march_as_old_release() {
  boss = log_in("boss")
  kill()
  start(["UNMARKED=yes"])
  expect boss.post("/close", "").status() == 204
  kill()
  start(["UNMARKED=no"])
}

test "lines have a byte-order mark, unless their month was closed without one" {
  with_either_release(() => {
    (vogue, _) = (editor_of("vogue"), editor_of("elle"))
    _ = set_tariff("2027-03", flat_tariff)
    _ = upload(vogue, "/%C3%A9t%C3%A9/caf%C3%A9.jpg", picture("fox", 3_100))
    wait(31 * day)
    boss = log_in("boss")
    unmarked = ["vogue", "elle"].map(title => {
      (title, copy boss.get("/statements/2027-03/titles/{title}").body[3..])
    })

    close_march_as_old_release()
    for april_is_closed in [false, true] {
      if april_is_closed {
        wait(30 * day)
        expect close("2027-04").status() == 200 and close("2027-03").status() == 200
      }

      reader = log_in("boss")
      for (title, lines) in unmarked {
        expect lines.starts_with("file,path,")
        expect reader.get("/statements/2027-03/titles/{title}").body == lines
      }

      expect lines_of(reader.get("/statements/2027-04/titles/vogue"))[0][1] == "/été/café.jpg"
      expect lines_of(reader.get("/statements/2027-04/titles/elle")).is_empty()
    }
  })
}

fn entered(reply: Reply) -> List<Text> {
  listed(reply, "entries", ["amount", "reference", "billed_in"])
}

// From 1 March, Elle, Vogue and Wired each hold a file. At 10,000 bytes, it costs 1.00 a month.
fn with_three_titles(sizes: [Int], scene: fn()) {
  with_server(() => {
    add_three_titles(sizes)
    scene()
  })
}

fn add_three_titles(sizes: [Int]) {
  _ = set_tariff("2027-03", flat_tariff)
  for at, title in ["elle", "vogue", "wired"] {
    expect upload(editor_of(title), "/cover", picture(title, sizes[at])).status() == 201
  }
}

fn corrections(statement: Reply) -> List<Text> {
  var shown = listed(statement, "corrections", ["month", "reference", "amount"])
  for i in 0..shown.size {
    shown[i].add(" = " + listed(statement, "corrections.{i}.parts", ["title", "amount"]).join(", "))
  }

  shown
}

fn lines_for_march() -> List<Text> {
  boss = log_in("boss")
  titles: List<Text> = ["elle", "vogue", "wired"]
  titles.map(title => boss.get("/statements/2027-03/titles/{title}").body)
}

const equal_sizes = [10_000; 3]

test "only an administrator enters an invoice, and only a valid one for a month that can be billed" {
  with_three_titles(equal_sizes, () => {
    go_to("04-02")
    (elle, boss) = (log_in_at("elle"), log_in("boss"))
    expect send_invoice(elle, "2027-03", "1.00").status() == 403
    for amount in ["-0.01", "1.005", "1000000000.01", "1e30", "null", `"1.005"`] {
      expect (amount, send_invoice(boss, "2027-03", amount).status()) == (amount, 400)
    }

    references: List<Text> = ["", "é".repeat(50) + "x", "a\nb", "\u{0}", "\u{7f}", "\u{85}"]
    for reference in references {
      expect send_invoice(boss, "2027-03", "1.00", reference).status() == 400
    }

    for body in [`{"amount":1}`, `{"reference":"a"}`, `{"amount":1,"reference":"a","tax":1}`] {
      expect boss.put("/invoices/2027-03", body).status() == 400
    }

    for amount in ["0.00", "1.00"] {
      expect is_refused(send_invoice(boss, "2027-04", amount), "not_over")
      expect is_refused(send_invoice(boss, "2027-02", amount), "no_tariff")
    }

    expect elle.get("/invoices/2027-03").body == `{"entries":[]}`
    expect sign_up("stranger").get("/invoices/2027-03").status() == 403
    expect send_invoice(boss, "2027-03", "1000000000.00", "é".repeat(50)).status() == 200
    expect dues(elle.get("/statements/2027-03"))
      == "1000000000.00 = elle 333333333.34, vogue 333333333.33, wired 333333333.33"
  })
}

test "every entry is kept in order, but for a repeat of the latest" {
  with_three_titles(equal_sizes, () => {
    go_to("04-02")
    for (amount, reference) in [("9", "A"), ("10.0", "A"), ("10.00", "A"), ("10", "B")] {
      expect enter_invoice("2027-03", amount, reference).status() == 200
    }

    go_to("04-01")
    last = enter_invoice("2027-03", "9.00", "A")
    expect entered(last)
      == ["9.00 A 2027-03", "10.00 A 2027-03", "10.00 B 2027-03", "9.00 A 2027-03"]
    expect last.text_at("entries.0.entered_at").starts_with("2027-04-02T12:")

    power_loss()
    start([])
    expect log_in_at("elle").get("/invoices/2027-03").body == last.body
    expect entered(read_as_boss("/invoices/2027-04")).is_empty()
  })
}

test "a month with only empty files can be invoiced for nothing, but no more" {
  with_three_titles([0, 0, 0], () => {
    go_to("04-02")
    expect is_refused(enter_invoice("2027-03", "0.01"), "no_usage")
    expect entered(enter_invoice("2027-03", "0.00")) == ["0.00 INV 2027-03"]
    expect dues(close("2027-03")) == "0.00 = elle 0.00, vogue 0.00, wired 0.00"
    expect is_refused(enter_invoice("2027-03", "0.01"), "no_usage")
    expect entered(enter_invoice("2027-03", "0.00", "B"))[1..] == ["0.00 B 2027-04"]
  })
}

test "an open month's dues follow its latest invoice, and closing keeps them" {
  with_three_titles(equal_sizes, () => {
    go_to("04-02")
    (before, lines) = (read_as_boss("/statements/2027-03"), lines_for_march())
    expect not before.contains("invoice")
      and dues(before) == "3.00 = elle 1.00, vogue 1.00, wired 1.00"

    _ = enter_invoice("2027-03", "9.00")
    for _ in 0..2 {
      expect entered(enter_invoice("2027-03", "10.00", "INV-7"))
        == ["9.00 INV 2027-03", "10.00 INV-7 2027-03"]
    }

    (open, closed) = (read_as_boss("/statements/2027-03"), close("2027-03"))
    kill()
    start([])
    for shown in [open, closed, read_as_boss("/statements/2027-03")] {
      expect shown.json_at("invoice") == `{"amount":10.00,"reference":"INV-7"}`
      expect listed(shown, "dues", ["share"]) == ["3.34", "3.33", "3.33"]
      expect dues(shown) == "10.00 = elle 3.34, vogue 3.33, wired 3.33"
      for field in ["list_total", "volume_discount", "total", "charges", "days"] {
        expect shown.json_at(field) == before.json_at(field)
      }
    }

    for shown in [before, open, closed, read_as_boss("/statements/2027-04")] {
      expect shown.json_at("corrections") == "[]"
    }

    expect lines_for_march() == lines
    expect listed(read_as_boss("/statements"), "closed", ["total", "total_due"]) == ["3.00 10.00"]
  })
}

test "an invoice is divided by usage, even if the tariff's total comes to nothing" {
  with_three_titles([10, 0, 30], () => {
    go_to("04-02")
    _ = enter_invoice("2027-03", "8.00")
    closed = close("2027-03")
    expect closed.json_at("total") == "0.00"
      and dues(closed) == "8.00 = elle 2.00, vogue 0.00, wired 6.00"
  })
}

test "an invoiced month that a tariff leaves with no usage waits for either to be put right" {
  mends_tariff = each(false, true)
  with_three_titles(equal_sizes, () => {
    go_to("04-02")
    _ = enter_invoice("2027-03", "10.00")
    _ = set_tariff("2027-03", `{"tiers":[{"from_bytes":0,"price":0}]}`)
    expect is_refused(read_as_boss("/statements/2027-03"), "no_usage")
    expect is_refused(close("2027-03"), "no_usage")
    for amount in ["5.00", "10.00"] {
      expect is_refused(enter_invoice("2027-03", amount), "no_usage")
    }

    expect entered(read_as_boss("/invoices/2027-03")).size == 1
    expect lines_of(read_as_boss("/statements/2027-03/titles/elle")).size == 1

    mended = if mends_tariff {
      set_tariff("2027-03", flat_tariff)
    } else {
      enter_invoice("2027-03", "0.00")
    }

    expect mended.status() == 200
    expect close("2027-03").json_at("total_due") == if mends_tariff { "10.00" } else { "0.00" }
  })
}

test "a closed month is corrected in the current one, whose own invoice doesn't cover that" {
  with_three_titles(equal_sizes, () => {
    go_to("04-10")
    (march, lines) = (close("2027-03"), lines_for_march())
    _ = enter_invoice("2027-03", "4.00")
    for _ in 0..2 {
      expect entered(enter_invoice("2027-03", "5.00")) == ["4.00 INV 2027-04", "5.00 INV 2027-04"]
    }

    go_to("04-30")
    april = read_as_boss("/statements/2027-04")
    expect corrections(april) == [
      "2027-03 INV 1.00 = elle 0.34, vogue 0.33, wired 0.33",
      "2027-03 INV 1.00 = elle 0.33, vogue 0.34, wired 0.33",
    ]
    expect listed(april, "dues", ["share", "corrections"])
      == ["1.00 0.67", "1.00 0.67", "1.00 0.66"]
    expect dues(april) == "5.00 = elle 1.67, vogue 1.67, wired 1.66"
    expect read_as_boss("/statements/2027-03").body == march.body and lines_for_march() == lines

    go_to("05-02")
    _ = enter_invoice("2027-04", "6.00")
    for shown in [read_as_boss("/statements/2027-04"), close("2027-04")] {
      expect dues(shown) == "8.00 = elle 2.67, vogue 2.67, wired 2.66"
    }

    _ = enter_invoice("2027-04", "9.00")
    expect corrections(read_as_boss("/statements/2027-05"))
      == ["2027-04 INV 3.00 = elle 1.00, vogue 1.00, wired 1.00"]
  })
}

test "a title's part can be negative when the invoice rises, and a new reference alone has no parts" {
  with_three_titles([60_000, 60_000, 20_000], () => {
    go_to("04-02")
    _ = enter_invoice("2027-03", "14.10")
    expect dues(close("2027-03")) == "14.10 = elle 6.04, vogue 6.04, wired 2.02"
    expect entered(enter_invoice("2027-03", "14.10")) == ["14.10 INV 2027-03"]
    for reference in ["A", "B"] { _ = enter_invoice("2027-03", "14.11", reference) }

    april = read_as_boss("/statements/2027-04")
    expect april.int_at("corrections.size") == 2
    expect corrections(april)[0] == "2027-03 A 0.01 = elle 0.01, vogue 0.01, wired -0.01"
    expect april.json_at("corrections.1")
      == `{"month":"2027-03","reference":"B","amount":0.00,"parts":[]}`
  })
}

test "a credit goes to a title that has left, and not to one that came later" {
  with_three_titles(equal_sizes, () => {
    go_to("03-31")
    wired = log_in_at("wired")
    expect release(wired, "/").int_at("done") == 1 and empty_trash(wired).int_at("done") == 1
    go_to("04-01")
    _ = upload(editor_of("gq"), "/cover", picture("gq"))
    _ = close("2027-03")
    go_to("04-10")
    _ = enter_invoice("2027-03", "0.00")

    go_to("04-30")
    april = read_as_boss("/statements/2027-04")
    expect corrections(april) == ["2027-03 INV -3.00 = elle -1.00, vogue -1.00, wired -1.00"]
    expect charged(april) == "3.00 = elle 1.00, gq 1.00, vogue 1.00"
    expect dues(april) == "0.00 = elle 0.00, gq 1.00, vogue 0.00, wired -1.00"
    expect april.json_at("dues.3")
      == `{"title":"wired","share":0.00,"corrections":-1.00,"due":-1.00}`

    _ = enter_invoice("2027-03", "3.00")
    expect dues(read_as_boss("/statements/2027-04"))
      == "3.00 = elle 1.00, gq 1.00, vogue 1.00, wired 0.00"
  })
}

test "a month that an old release closed is corrected again and again, and never changes" {
  with_either_release(() => {
    add_three_titles(equal_sizes)
    go_to("04-02")
    close_march_as_old_release()
    march = read_as_boss("/statements/2027-03")

    go_to("05-02")
    expect entered(enter_invoice("2027-03", "2.40")) == ["2.40 INV 2027-05"]
    expect corrections(read_as_boss("/statements/2027-04")).is_empty()

    go_to("06-01")
    may = close("2027-05")
    expect corrections(may) == ["2027-03 INV -0.60 = elle -0.20, vogue -0.20, wired -0.20"]
    expect may.json_at("total_due") == "2.40"
    expect entered(enter_invoice("2027-03", "6.00"))[1..] == ["6.00 INV 2027-06"]
    power_loss()
    start([])

    expect corrections(read_as_boss("/statements/2027-06"))
      == ["2027-03 INV 3.60 = elle 1.20, vogue 1.20, wired 1.20"]
    expect read_as_boss("/statements/2027-05").body == may.body
    expect read_as_boss("/statements/2027-03").body == march.body and not march.contains("due")
    expect listed(read_as_boss("/statements"), "closed", ["month", "total_due"])
      == ["2027-03 3.00", "2027-05 2.40"]
  })
}

test "a clock that's set back doesn't bill a correction in a closed month" {
  today = each("03-15", "04-15")
  with_three_titles(equal_sizes, () => {
    go_to("05-02")
    for month in ["2027-03", "2027-04"] { _ = close(month) }
    go_to(today)
    for month in ["2027-04", "2027-03"] {
      reply = enter_invoice(month, "6.00")
      expect entered(reply) == ["6.00 INV 2027-05"]
      expect reply.text_at("entries.0.entered_at") == "2027-05-01T00:00:00.000Z"
    }

    go_to("06-01")
    may = close("2027-05")
    expect listed(may, "corrections", ["month"]) == ["2027-04", "2027-03"]
    expect dues(may) == "9.00 = elle 3.00, vogue 3.00, wired 3.00"
  })
}

test "invoices that arrive as their month closes are each billed once" {
  with_three_titles(equal_sizes, () => {
    go_to("04-02")
    boss = log_in("boss")
    replies = simulate(only: [], () => tasks.map_index(4, task => match task {
      0 => boss.post("/statements/2027-03/close", "")
      1 => send_invoice(boss, "2027-03", "6.00")
      else => send_invoice(boss, "2027-03", "9.00")
    }))

    expect replies.all(reply => reply.status() == 200)
    expect boss.get("/statements/2027-03").body == replies[0].body
    entries = boss.get("/invoices/2027-03")
    amounts = listed(entries, "entries", ["amount"])
    expect amounts.has("6.00") and amounts.has("9.00")
    expect every i in 1..amounts.size { amounts[i - 1] != amounts[i] }

    in_march = listed(entries, "entries", ["billed_in"]).count(month => month == "2027-03")
    expect replies[0].json_at("total_due") == (amounts[..in_march].last() else "3.00")
    april = boss.get("/statements/2027-04")
    expect april.int_at("corrections.size") == amounts.size - in_march
    expect 3 * (cents_at(replies[0], "dues.0.share") + cents_at(april, "dues.0.corrections"))
      == cents_at(entries, "entries.{amounts.size - 1}.amount")
  })
}

fn cents_at(reply: Reply, field: Str) -> Int {
  reply.json_at(field).replace(".", "").to_int() else panic("that's an amount")
}

test "a correction that's billed in a month as it closes is on that month's statement" {
  with_three_titles(equal_sizes, () => {
    go_to("04-30")
    _ = close("2027-03")
    boss = log_in("boss")

    // The slow disk keeps the entry from being saved until the closing has made its draft.
    set_disk_fault(:slow(1s))
    replies = simulate(only: [], () => tasks.map_index(2, task => {
      if task == 0 { return send_invoice(boss, "2027-03", "6.00") }
      wait(100ms)
      move_clock(day)
      boss.post("/statements/2027-04/close", "")
    }))

    set_disk_fault(:ok)
    in_april = replies[0].text_at("entries.0.billed_in") == "2027-04"
    expect [replies[1], boss.get("/statements/2027-05")].map(it => it.json_at("total_due"))
      == if in_april { ["6.00", "0.10"] } else { ["3.00", "3.10"] }
  })
}

test "whatever fails, an acknowledged correction is kept, and a retry doesn't bill it twice" {
  set_time_limit(120s)
  with_three_titles(equal_sizes, () => {
    go_to("04-30")
    _ = close("2027-03")
    boss = log_in("boss")
    reply = simulate(() => send_invoice(boss, "2027-03", "6.00"))
    if reply.end is :status(200) { expect boss.get("/invoices/2027-03").body == reply.body }
    expect entered(send_invoice(boss, "2027-03", "6.00")) == ["6.00 INV 2027-04"]
    expect dues(boss.get("/statements/2027-04")) == "6.00 = elle 2.00, vogue 2.00, wired 2.00"
  })
}

test "a line that an old release closed still names a copy that's gone" {
  with_either_release(() => {
    _ = set_tariff("2027-03", flat_tariff)
    vogue = editor_of("vogue")
    file = upload(vogue, "/keep/a", cover).text_at("file")
    go_to("03-20")
    _ = adopt(vogue, "/tmp/a", file)
    _ = release(vogue, "/tmp/")
    go_to("04-02")
    close_march_as_old_release()
    expect read_as_boss("/statements/2027-03/titles/vogue").body.contains(`"/tmp/a"`)
    expect line_paths("vogue", "2027-04") == ["/keep/a"]
  })
}

// Each customer is a title, with a file in a folder and another in its trash.
fn set_up_title(name: Str) -> Customer {
  (editor, boss) = (editor_of(name), log_in("boss"))
  joined = change_password(sign_up("{name}-spare"), "{name}-spare password", "a fresh secret")
  seat = "/titles/{name}/editors/{joined.text_at("id")}"
  _ = boss.put(seat, "")
  _ = set_allowance(name, 12)
  _ = boss.put("/tariffs/2027-01", flat_tariff)
  _ = boss.post("/statements/2027-02/close", "")
  _ = send_invoice(boss, "2027-01", "0.00")
  _ = send_invoice(boss, "2027-02", "0.00", name)
  _ = boss.get("/statements/2027-01")

  file = upload(editor, "/{name}-folder/a", "shared picture").text_at("file")
  _ = editor.get("/titles/{name}/files/{name}-folder/a")
  _ = adopt(editor, "/{name}-inbox/b", file)
  _ = move(editor, "/{name}-inbox/", "/{name}-folder/")
  ids = [1, 2].map(n => adopt(editor, "/{name}-old/{n}", file).text_at("id"))
  _ = preview(editor, "/{name}-old/")
  _ = release(editor, "/{name}-old/")
  _ = restore(editor, ids)
  _ = empty_trash(editor)
  _ = release(editor, "/{name}-old/1")
  _ = editor.get("/statements/2027-03/titles/{name}")
  Customer {
    people: [editor],
    staff: [boss],
    staff_only: [
      "DELETE /administrators/:name",
      "POST /titles",
      "/titles/:title/editors/:member",
      "PUT /titles/:title/allowance",
      "PUT /tariffs/:month",
      "POST /statements/:month/close",
      "PUT /invoices/:month",
    ],
    leavers: [(as_user("{name}-spare").with_login(joined), boss.new_request("DELETE", seat, ""))],
  }
}

test "each route keeps titles apart, but for what they have in common" {
  set_time_limit(5m)
  access_test.run(with_server, set_up_title, [
    :shared("GET /titles"),
    :shared("/files/*"),
    :shared("GET /tariffs"),
    :shared("GET /statements"),
    :shared("GET /statements/:month"),
    :shared("GET /invoices/:month"),

    // A title's costs depend on who else holds its files, and on all that the group stores.
    :shared_reply("GET /statements/:month/titles/:title"),
    :shared_reply("GET /titles/:title/release-preview"),

    // Any title's upload replaces the one stored copy of a picture.
    :shared_table("kit_files"),
  ])
}

// Anyone can make an account, and `:shared` above lets every account read those routes.
test "an account that edits no title is refused by every route that reads" {
  with_server(() => {
    file = upload(set_up_title("vogue").people[0], "/fox", "a red fox").text_at("file")
    stranger = sign_up("stranger")
    reads = served_routes().filter(((method, route)) => method == "GET" and route != "/healthz")
    expect reads.size >= 15
    for (_, route) in reads {
      for month in ["2027-02", "2027-03"] {
        path = route.replace(":title", "vogue").replace(":file", file).replace(":month", month)
        expect (route, stranger.get(path.replace("*", "fox") + "?path=/").status()) == (route, 403)
      }
    }
  })
}

test "nothing that another title is sent depends on the names of Vogue's folders" {
  set_time_limit(5m)
  two_worlds.run(with_server, worlds => {
    (vogue, wired) = (editor_of("vogue"), editor_of("wired"))
    _ = set_tariff("2027-01", flat_tariff)
    file = upload(wired, "/fox", "fox").text_at("file")
    outsiders = [wired, sign_up("stranger"), anonymous()]
    _ = worlds.secretly_either(
      owner: vogue,
      outsiders: outsiders,
      () => fill_folder(vogue, "/scoop/", file),
      () => fill_folder(vogue, "/autumn/hats/", file),
    )

    editor = vogue.get("/titles/vogue/editors").text_at("editors.0.id")
    for outsider in outsiders {
      _ = outsider.delete("/titles/vogue/editors/{editor}")
      _ = outsider.post("/statements/2027-02/close", "")
      _ = send_invoice(outsider, "2027-02", "0.00")
      _ = outsider.delete("/administrators/boss")
      _ = change_password(outsider, "a wrong guess", "a fresh secret")
    }

    worlds.also_get([
      "/files/{file}/holdings?limit=1",
      "/files/{file}/holdings?limit=2",
      "/statements/2027-03",
      "/statements/2027-03/titles/vogue",
      "/statements/2027-03/titles/wired",
      "/titles/vogue/files/scoop/held",
      "/titles/vogue/holdings?path=/scoop/",
      "/titles/vogue/trash?path=/scoop/",
      "/titles/vogue/release-preview?path=/scoop/",
      "/titles/wired/release-preview?path=/scoop/",
      "/titles/wired/release-preview?path=/",
    ])
  })
}

fn fill_folder(editor: TestClient, folder: Str, file: Str) -> Reply {
  for name in ["held", "trashed", "new"] {
    expect adopt(editor, folder + name, file).status() == 201
  }

  expect move(editor, "{folder}new", "{folder}moved").status() == 200
  release(editor, "{folder}trashed")
}

// The search can't guess a password or add an administrator, so scenes above cover those routes.
test "no sequence of requests breaks a rule" (seed: request_search.Seed) {
  request_search.run(with_server, seed, set_up_title, except: [
    "POST /password",
    "DELETE /administrators/:name",
  ])
}
