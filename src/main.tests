// These tests run the real server on a simulated network, disk and clock, from 1 March 2027.
import tasks
import time
import server/access_test { Customer }
import server/request_search
import server/rules
import server/scenarios {
  Reply, TestClient, anonymous, as_user, becomes_true, count_files_containing, day, kill,
  move_clock, power_loss, served_routes, set_disk_fault, start, wait,
}
import server/two_worlds
import server/verbs { Verbs }
import ./figures { Figures }
import ./ledger
import ./scenes/replies {
  charged, dues, held_paths, is_refused, line_paths, lines_of, listed, progress, trashed_paths,
  used,
}
import ./scenes/requests {
  adopt, allowance, change_password, close, download, empty_trash, enter_invoice, log_in, log_in_at,
  move, preview, read_as_boss, release, restore, send_invoice, set_allowance, set_tariff, sign_up,
  upload,
}
import ./scenes/set_up {
  cover, editor_of, flat_tariff, go_to, pass_march, picture, set_clock, with_files, with_server,
  with_vogue,
}
import ./state { Statement }

with scenarios

// Statements that are already closed are sent by this code too, so this text has to stay as it is.
test "a closed statement is sent in the form that it had when it was closed" {
  is_old = each(false, true)
  with_either_release(() => {
    (vogue, wired, _) = (editor_of("vogue"), editor_of("wired"), editor_of("elle"))
    tariff =
      `{"tiers":[{"from_bytes":0,"price":100000.000000},{"from_bytes":2000,"price":50000.000000}]}`
    _ = set_tariff("2027-03", tariff)
    for editor in [vogue, wired] { _ = upload(editor, "/fox", picture("fox", 3_100)) }
    for editor in [vogue, wired] { _ = release(editor, "/") }
    _ = empty_trash(wired)
    wait(31 * day)

    if is_old { close_march_as_old_release() }
    closed = close("2027-03")
    dues = [
      `,"corrections":[],"dues":[{"title":"vogue","share":0.26,"corrections":0.00,"due":0.26}`,
      `{"title":"wired","share":0.00,"corrections":0.00,"due":0.00}],"total_due":0.26`,
    ].join(",")
    (added, mark) = if is_old { ("", "") } else { (dues[..], "\u{feff}") }
    days = List.filled_by(31, at => {
      `{"date":"2027-03-` + (at + 1).zero_pad(2) + `","bytes":3100,"cost":"0.008225806451"}`
    })

    expect closed.body
      == [
        `{"month":"2027-03","status":"closed","closed_at":` + closed.json_at("closed_at"),
        `"tariff":` + tariff,
        `"list_total":0.31,"volume_discount":0.05,"total":0.26`,
        `"charges":[{"title":"vogue","files":1,"usage":"0.250887096755"`,
        `"trash_usage":"0.246774193530","rounding":"0.009112903245","amount":0.26}`,
        `{"title":"wired","files":1,"usage":"0.004112903225"`,
        `"trash_usage":"0.000000000000","rounding":"-0.004112903225","amount":0.00}]`,
        `"days":[` + days.join(",") + "]{added}}",
      ].join(",")
    expect log_in_at("elle").get("/statements/2027-03/titles/elle").body
      == "{mark}file,path,size,days_alone,days_shared,days_in_trash,cost,trash_cost\r\n"
  })
}

// Closes March as the releases before the byte-order mark and invoices did. Their lines named
// /tmp/a even once it was gone.
fn close_unmarked(caller: http.Staff<Text>, _: http.Request) {
  march = time.YearMonth { year: 2027, month: 3 }
  draft = Frozen.of(ledger.draft(database.state(), march))
  lines = draft.lines.map(text => text[3..].replace("/keep/a", "/tmp/a"))
  attachments.create_many(
    rules.staff(caller),
    "(statements)",
    database.upload_folder(),
    lines.map(text => text[..]),
    database,
    (state, tx, files) => {
      closed = ledger.close(edit state, draft, files, tx.now)
      state.statements.put(march, Statement {
        ..closed,
        figures: Figures.of(draft.bill),
        blank_lines: closed.blank_lines[3..],
      })
    },
  )
}

fn serve_unmarked() {
  with saved_state.Store = database.open() {
    http.serve(
      "127.0.0.1",
      8090,
      http.Config { staff_role: administrator },
      sign_in,
      http.coded_errors,
      router => router.write("POST /close", close_unmarked),
      store: database.upkeep(),
    )
  }
}

fn main_or_unmarked() -> u8 {
  if Env.get("UNMARKED") != "yes" { return main() }
  serve_unmarked() catch _ { return 1 }
  0
}

fn with_either_release(scene: fn()) {
  scenarios.run(main_or_unmarked, settings: set_up.boss_settings, scene)
}

fn close_march_as_old_release() {
  boss = log_in("boss")
  kill()
  start(["UNMARKED=yes"])
  expect boss.post("/close", "").status() == 204
  kill()
  start(["UNMARKED=no"])
}

test "lines have a byte-order mark, unless their month was closed without one" {
  with_either_release(() => {
    (vogue, _) = (editor_of("vogue"), editor_of("elle"))
    _ = set_tariff("2027-03", flat_tariff)
    _ = upload(vogue, "/%C3%A9t%C3%A9/caf%C3%A9.jpg", picture("fox", 3_100))
    wait(31 * day)
    boss = log_in("boss")
    unmarked = ["vogue", "elle"].map(title => {
      (title, copy boss.get("/statements/2027-03/titles/{title}").body[3..])
    })

    close_march_as_old_release()
    for april_is_closed in [false, true] {
      if april_is_closed {
        wait(30 * day)
        expect close("2027-04").status() == 200 and close("2027-03").status() == 200
      }

      reader = log_in("boss")
      for (title, lines) in unmarked {
        expect lines.starts_with("file,path,")
        expect reader.get("/statements/2027-03/titles/{title}").body == lines
      }

      expect lines_of(reader.get("/statements/2027-04/titles/vogue"))[0][1] == "/été/café.jpg"
      expect lines_of(reader.get("/statements/2027-04/titles/elle")).is_empty()
    }
  })
}

test "every new holding uses the month's allowance, and nothing gives it back" {
  with_server(() => {
    set_clock("2027-03-20T12:00:00Z")
    (vogue, elle) = (editor_of("vogue"), editor_of("elle"))
    expect set_allowance("vogue", 3).body == `{"holdings_per_month":3,"used":0}`
    first = upload(vogue, "/a/1", "a red fox")
    ids = [first.text_at("id"), adopt(vogue, "/a/2", first.text_at("file")).text_at("id")]
    _ = release(vogue, "/a/")
    expect used(vogue) == 2

    expect is_refused(restore(vogue, ids), "allowance_used")
    expect vogue.get("/titles/vogue/trash").int_at("holdings.size") == 2 and used(vogue) == 2
    expect restore(vogue, ids[..1]).status() == 200 and used(vogue) == 3
    expect upload(vogue, "/a/1", "a red fox").status() == 200
    expect is_refused(upload(vogue, "/b", "a barn owl"), "allowance_used")
    expect vogue.get("/files").int_at("files.size") == 1
    expect becomes_true(1m, () => count_files_containing("a barn owl") == 0)
    expect upload(elle, "/b", "a barn owl").status() == 201

    kill()
    start([])
    set_clock("2027-03-31T23:59:59Z")
    expect used(vogue) == 3 and is_refused(restore(vogue, ids[1..]), "allowance_used")
    set_clock("2027-04-01T00:00:00Z")
    expect allowance(vogue).body == `{"holdings_per_month":3,"used":0}`
    expect restore(vogue, ids[1..]).status() == 200
  })
}

test "only an administrator sets an allowance, and a low one takes nothing away" {
  with_server(() => {
    (vogue, elle, boss) = (editor_of("vogue"), editor_of("elle"), log_in("boss"))
    for reader in [vogue, boss] {
      expect reader.get("/titles/vogue/allowance").body == `{"holdings_per_month":100000,"used":0}`
    }

    expect vogue.put("/titles/vogue/allowance", `{"holdings_per_month":5}`).status() == 403
    expect elle.get("/titles/vogue/allowance").status() == 403
    for holdings in [-1, 10_000_001] { expect set_allowance("vogue", holdings).status() == 400 }
    expect set_allowance("vogue", 10_000_000).status() == 200
    expect set_allowance("wired", 5).status() == 404
    expect boss.get("/titles/wired/allowance").status() == 404

    file = upload(vogue, "/fox", "fox").text_at("file")
    _ = upload(vogue, "/owl", "owl")
    expect set_allowance("vogue", 0).body == `{"holdings_per_month":0,"used":2}`
    expect is_refused(adopt(vogue, "/new", file), "allowance_used")
    for name in ["fox", "owl"] { expect vogue.get("/titles/vogue/files/{name}").body == name }
    expect release(vogue, "/").int_at("done") == 2 and empty_trash(vogue).int_at("done") == 2
    expect used(vogue) == 2
  })
}

test "a request that begins no holding is answered as usual when the allowance is used up" {
  with_server(() => {
    vogue = editor_of("vogue")
    ids = ["/fox", "/owl"].map(path => upload(vogue, path, path).text_at("id"))
    _ = release(vogue, "/")
    file = upload(vogue, "/fox", "/fox").text_at("file")
    _ = set_allowance("vogue", 0)

    expect adopt(vogue, "/fox", file).status() == 200
    expect upload(vogue, "/fox", "another").text_at("error") == "path_taken"
    expect restore(vogue, [ids[1], "unknown"]).status() == 404
    expect restore(vogue, ids[..1]).status() == 200
    expect used(vogue) == 3
  })
}

test "a clock that's set back into a closed month doesn't bring back its allowance" {
  with_server(() => {
    vogue = pass_march()
    _ = close("2027-03")
    _ = set_allowance("vogue", 2)
    for path in ["/1", "/2"] { expect upload(vogue, path, "x").status() == 201 }
    move_clock(-10 * day)
    expect used(vogue) == 2 and is_refused(upload(vogue, "/3", "x"), "allowance_used")
  })
}

test "simultaneous requests get just the holdings that are left" {
  with_server(() => {
    vogue = editor_of("vogue")
    file = upload(vogue, "/fox", "a red fox").text_at("file")
    trashed = upload(vogue, "/owl", "a barn owl").text_at("id")
    _ = release(vogue, "/owl")
    _ = set_allowance("vogue", 4)
    replies = simulate(only: [], () => tasks.map_index(4, task => match task {
      0 => restore(vogue, [trashed])
      1 => adopt(vogue, "/adopted", file)
      else => upload(vogue, "/{task}", "picture {task}")
    }))

    expect replies.count(reply => reply.status() < 300) == 2
    expect replies.count(reply => is_refused(reply, "allowance_used")) == 2
    expect used(vogue) == 4 and held_paths(vogue).size == 3
  })
}

fn entered(reply: Reply) -> List<Text> {
  listed(reply, "entries", ["amount", "reference", "billed_in"])
}

// From 1 March, Elle, Vogue and Wired each hold a file. At 10,000 bytes, it costs 1.00 a month.
fn with_three_titles(sizes: [Int], scene: fn()) {
  with_server(() => {
    add_three_titles(sizes)
    scene()
  })
}

fn add_three_titles(sizes: [Int]) {
  _ = set_tariff("2027-03", flat_tariff)
  for at, title in ["elle", "vogue", "wired"] {
    expect upload(editor_of(title), "/cover", picture(title, sizes[at])).status() == 201
  }
}

fn corrections(statement: Reply) -> List<Text> {
  var shown = listed(statement, "corrections", ["month", "reference", "amount"])
  for i in 0..shown.size {
    shown[i].add(" = " + listed(statement, "corrections.{i}.parts", ["title", "amount"]).join(", "))
  }

  shown
}

fn lines_for_march() -> List<Text> {
  boss = log_in("boss")
  titles: List<Text> = ["elle", "vogue", "wired"]
  titles.map(title => boss.get("/statements/2027-03/titles/{title}").body)
}

const equal_sizes = [10_000; 3]

test "only an administrator enters an invoice, and only a valid one for a month that can be billed" {
  with_three_titles(equal_sizes, () => {
    go_to("04-02")
    (elle, boss) = (log_in_at("elle"), log_in("boss"))
    expect send_invoice(elle, "2027-03", "1.00").status() == 403
    for amount in ["-0.01", "1.005", "1000000000.01", "1e30", "null", `"1.005"`] {
      expect (amount, send_invoice(boss, "2027-03", amount).status()) == (amount, 400)
    }

    references: List<Text> = ["", "é".repeat(50) + "x", "a\nb", "\u{0}", "\u{7f}", "\u{85}"]
    for reference in references {
      expect send_invoice(boss, "2027-03", "1.00", reference).status() == 400
    }

    for body in [`{"amount":1}`, `{"reference":"a"}`, `{"amount":1,"reference":"a","tax":1}`] {
      expect boss.put("/invoices/2027-03", body).status() == 400
    }

    for amount in ["0.00", "1.00"] {
      expect is_refused(send_invoice(boss, "2027-04", amount), "not_over")
      expect is_refused(send_invoice(boss, "2027-02", amount), "no_tariff")
    }

    expect elle.get("/invoices/2027-03").body == `{"entries":[]}`
    expect sign_up("stranger").get("/invoices/2027-03").status() == 403
    expect send_invoice(boss, "2027-03", "1000000000.00", "é".repeat(50)).status() == 200
    expect dues(elle.get("/statements/2027-03"))
      == "1000000000.00 = elle 333333333.34, vogue 333333333.33, wired 333333333.33"
  })
}

test "every entry is kept in order, but for a repeat of the latest" {
  with_three_titles(equal_sizes, () => {
    go_to("04-02")
    for (amount, reference) in [("9", "A"), ("10.0", "A"), ("10.00", "A"), ("10", "B")] {
      expect enter_invoice("2027-03", amount, reference).status() == 200
    }

    go_to("04-01")
    last = enter_invoice("2027-03", "9.00", "A")
    expect entered(last)
      == ["9.00 A 2027-03", "10.00 A 2027-03", "10.00 B 2027-03", "9.00 A 2027-03"]
    expect last.text_at("entries.0.entered_at").starts_with("2027-04-02T12:")

    power_loss()
    start([])
    expect log_in_at("elle").get("/invoices/2027-03").body == last.body
    expect entered(read_as_boss("/invoices/2027-04")).is_empty()
  })
}

test "a month with only empty files can be invoiced for nothing, but no more" {
  with_three_titles([0, 0, 0], () => {
    go_to("04-02")
    expect is_refused(enter_invoice("2027-03", "0.01"), "no_usage")
    expect entered(enter_invoice("2027-03", "0.00")) == ["0.00 INV 2027-03"]
    expect dues(close("2027-03")) == "0.00 = elle 0.00, vogue 0.00, wired 0.00"
    expect is_refused(enter_invoice("2027-03", "0.01"), "no_usage")
    expect entered(enter_invoice("2027-03", "0.00", "B"))[1..] == ["0.00 B 2027-04"]
  })
}

test "an open month's dues follow its latest invoice, and closing keeps them" {
  with_three_titles(equal_sizes, () => {
    go_to("04-02")
    (before, lines) = (read_as_boss("/statements/2027-03"), lines_for_march())
    expect not before.contains("invoice")
      and dues(before) == "3.00 = elle 1.00, vogue 1.00, wired 1.00"

    _ = enter_invoice("2027-03", "9.00")
    for _ in 0..2 {
      expect entered(enter_invoice("2027-03", "10.00", "INV-7"))
        == ["9.00 INV 2027-03", "10.00 INV-7 2027-03"]
    }

    (open, closed) = (read_as_boss("/statements/2027-03"), close("2027-03"))
    kill()
    start([])
    for shown in [open, closed, read_as_boss("/statements/2027-03")] {
      expect shown.json_at("invoice") == `{"amount":10.00,"reference":"INV-7"}`
      expect listed(shown, "dues", ["share"]) == ["3.34", "3.33", "3.33"]
      expect dues(shown) == "10.00 = elle 3.34, vogue 3.33, wired 3.33"
      for field in ["list_total", "volume_discount", "total", "charges", "days"] {
        expect shown.json_at(field) == before.json_at(field)
      }
    }

    for shown in [before, open, closed, read_as_boss("/statements/2027-04")] {
      expect shown.json_at("corrections") == "[]"
    }

    expect lines_for_march() == lines
    expect listed(read_as_boss("/statements"), "closed", ["total", "total_due"]) == ["3.00 10.00"]
  })
}

test "an invoice is divided by usage, even if the tariff's total comes to nothing" {
  with_three_titles([10, 0, 30], () => {
    go_to("04-02")
    _ = enter_invoice("2027-03", "8.00")
    closed = close("2027-03")
    expect closed.json_at("total") == "0.00"
      and dues(closed) == "8.00 = elle 2.00, vogue 0.00, wired 6.00"
  })
}

test "an invoiced month that a tariff leaves with no usage waits for either to be put right" {
  mends_tariff = each(false, true)
  with_three_titles(equal_sizes, () => {
    go_to("04-02")
    _ = enter_invoice("2027-03", "10.00")
    _ = set_tariff("2027-03", `{"tiers":[{"from_bytes":0,"price":0}]}`)
    expect is_refused(read_as_boss("/statements/2027-03"), "no_usage")
    expect is_refused(close("2027-03"), "no_usage")
    for amount in ["5.00", "10.00"] {
      expect is_refused(enter_invoice("2027-03", amount), "no_usage")
    }

    expect entered(read_as_boss("/invoices/2027-03")).size == 1
    expect lines_of(read_as_boss("/statements/2027-03/titles/elle")).size == 1

    mended = if mends_tariff {
      set_tariff("2027-03", flat_tariff)
    } else {
      enter_invoice("2027-03", "0.00")
    }

    expect mended.status() == 200
    expect close("2027-03").json_at("total_due") == if mends_tariff { "10.00" } else { "0.00" }
  })
}

test "a closed month is corrected in the current one, whose own invoice doesn't cover that" {
  with_three_titles(equal_sizes, () => {
    go_to("04-10")
    (march, lines) = (close("2027-03"), lines_for_march())
    _ = enter_invoice("2027-03", "4.00")
    for _ in 0..2 {
      expect entered(enter_invoice("2027-03", "5.00")) == ["4.00 INV 2027-04", "5.00 INV 2027-04"]
    }

    go_to("04-30")
    april = read_as_boss("/statements/2027-04")
    expect corrections(april) == [
      "2027-03 INV 1.00 = elle 0.34, vogue 0.33, wired 0.33",
      "2027-03 INV 1.00 = elle 0.33, vogue 0.34, wired 0.33",
    ]
    expect listed(april, "dues", ["share", "corrections"])
      == ["1.00 0.67", "1.00 0.67", "1.00 0.66"]
    expect dues(april) == "5.00 = elle 1.67, vogue 1.67, wired 1.66"
    expect read_as_boss("/statements/2027-03").body == march.body and lines_for_march() == lines

    go_to("05-02")
    _ = enter_invoice("2027-04", "6.00")
    for shown in [read_as_boss("/statements/2027-04"), close("2027-04")] {
      expect dues(shown) == "8.00 = elle 2.67, vogue 2.67, wired 2.66"
    }

    _ = enter_invoice("2027-04", "9.00")
    expect corrections(read_as_boss("/statements/2027-05"))
      == ["2027-04 INV 3.00 = elle 1.00, vogue 1.00, wired 1.00"]
  })
}

test "a title's part can be negative when the invoice rises, and a new reference alone has no parts" {
  with_three_titles([60_000, 60_000, 20_000], () => {
    go_to("04-02")
    _ = enter_invoice("2027-03", "14.10")
    expect dues(close("2027-03")) == "14.10 = elle 6.04, vogue 6.04, wired 2.02"
    expect entered(enter_invoice("2027-03", "14.10")) == ["14.10 INV 2027-03"]
    for reference in ["A", "B"] { _ = enter_invoice("2027-03", "14.11", reference) }

    april = read_as_boss("/statements/2027-04")
    expect april.int_at("corrections.size") == 2
    expect corrections(april)[0] == "2027-03 A 0.01 = elle 0.01, vogue 0.01, wired -0.01"
    expect april.json_at("corrections.1")
      == `{"month":"2027-03","reference":"B","amount":0.00,"parts":[]}`
  })
}

test "a credit goes to a title that has left, and not to one that came later" {
  with_three_titles(equal_sizes, () => {
    go_to("03-31")
    wired = log_in_at("wired")
    expect release(wired, "/").int_at("done") == 1 and empty_trash(wired).int_at("done") == 1
    go_to("04-01")
    _ = upload(editor_of("gq"), "/cover", picture("gq"))
    _ = close("2027-03")
    go_to("04-10")
    _ = enter_invoice("2027-03", "0.00")

    go_to("04-30")
    april = read_as_boss("/statements/2027-04")
    expect corrections(april) == ["2027-03 INV -3.00 = elle -1.00, vogue -1.00, wired -1.00"]
    expect charged(april) == "3.00 = elle 1.00, gq 1.00, vogue 1.00"
    expect dues(april) == "0.00 = elle 0.00, gq 1.00, vogue 0.00, wired -1.00"
    expect april.json_at("dues.3")
      == `{"title":"wired","share":0.00,"corrections":-1.00,"due":-1.00}`

    _ = enter_invoice("2027-03", "3.00")
    expect dues(read_as_boss("/statements/2027-04"))
      == "3.00 = elle 1.00, gq 1.00, vogue 1.00, wired 0.00"
  })
}

test "a month that an old release closed is corrected again and again, and never changes" {
  with_either_release(() => {
    add_three_titles(equal_sizes)
    go_to("04-02")
    close_march_as_old_release()
    march = read_as_boss("/statements/2027-03")

    go_to("05-02")
    expect entered(enter_invoice("2027-03", "2.40")) == ["2.40 INV 2027-05"]
    expect corrections(read_as_boss("/statements/2027-04")).is_empty()

    go_to("06-01")
    may = close("2027-05")
    expect corrections(may) == ["2027-03 INV -0.60 = elle -0.20, vogue -0.20, wired -0.20"]
    expect may.json_at("total_due") == "2.40"
    expect entered(enter_invoice("2027-03", "6.00"))[1..] == ["6.00 INV 2027-06"]
    power_loss()
    start([])

    expect corrections(read_as_boss("/statements/2027-06"))
      == ["2027-03 INV 3.60 = elle 1.20, vogue 1.20, wired 1.20"]
    expect read_as_boss("/statements/2027-05").body == may.body
    expect read_as_boss("/statements/2027-03").body == march.body and not march.contains("due")
    expect listed(read_as_boss("/statements"), "closed", ["month", "total_due"])
      == ["2027-03 3.00", "2027-05 2.40"]
  })
}

test "a clock that's set back doesn't bill a correction in a closed month" {
  today = each("03-15", "04-15")
  with_three_titles(equal_sizes, () => {
    go_to("05-02")
    for month in ["2027-03", "2027-04"] { _ = close(month) }
    go_to(today)
    for month in ["2027-04", "2027-03"] {
      reply = enter_invoice(month, "6.00")
      expect entered(reply) == ["6.00 INV 2027-05"]
      expect reply.text_at("entries.0.entered_at") == "2027-05-01T00:00:00.000Z"
    }

    go_to("06-01")
    may = close("2027-05")
    expect listed(may, "corrections", ["month"]) == ["2027-04", "2027-03"]
    expect dues(may) == "9.00 = elle 3.00, vogue 3.00, wired 3.00"
  })
}

test "invoices that arrive as their month closes are each billed once" {
  with_three_titles(equal_sizes, () => {
    go_to("04-02")
    boss = log_in("boss")
    replies = simulate(only: [], () => tasks.map_index(4, task => match task {
      0 => boss.post("/statements/2027-03/close", "")
      1 => send_invoice(boss, "2027-03", "6.00")
      else => send_invoice(boss, "2027-03", "9.00")
    }))

    expect replies.all(reply => reply.status() == 200)
    expect boss.get("/statements/2027-03").body == replies[0].body
    entries = boss.get("/invoices/2027-03")
    amounts = listed(entries, "entries", ["amount"])
    expect amounts.has("6.00") and amounts.has("9.00")
    expect every i in 1..amounts.size { amounts[i - 1] != amounts[i] }

    in_march = listed(entries, "entries", ["billed_in"]).count(month => month == "2027-03")
    expect replies[0].json_at("total_due") == (amounts[..in_march].last() else "3.00")
    april = boss.get("/statements/2027-04")
    expect april.int_at("corrections.size") == amounts.size - in_march
    expect 3 * (cents_at(replies[0], "dues.0.share") + cents_at(april, "dues.0.corrections"))
      == cents_at(entries, "entries.{amounts.size - 1}.amount")
  })
}

fn cents_at(reply: Reply, field: Str) -> Int {
  reply.json_at(field).replace(".", "").to_int() else panic("that's an amount")
}

test "a correction that's billed in a month as it closes is on that month's statement" {
  with_three_titles(equal_sizes, () => {
    go_to("04-30")
    _ = close("2027-03")
    boss = log_in("boss")

    // The slow disk keeps the entry from being saved until the closing has made its draft.
    set_disk_fault(:slow(1s))
    replies = simulate(only: [], () => tasks.map_index(2, task => {
      if task == 0 { return send_invoice(boss, "2027-03", "6.00") }
      wait(100ms)
      move_clock(day)
      boss.post("/statements/2027-04/close", "")
    }))

    set_disk_fault(:ok)
    in_april = replies[0].text_at("entries.0.billed_in") == "2027-04"
    expect [replies[1], boss.get("/statements/2027-05")].map(it => it.json_at("total_due"))
      == if in_april { ["6.00", "0.10"] } else { ["3.00", "3.10"] }
  })
}

test "whatever fails, an acknowledged correction is kept, and a retry doesn't bill it twice" {
  set_time_limit(120s)
  with_three_titles(equal_sizes, () => {
    go_to("04-30")
    _ = close("2027-03")
    boss = log_in("boss")
    reply = simulate(() => send_invoice(boss, "2027-03", "6.00"))
    if reply.end is :status(200) { expect boss.get("/invoices/2027-03").body == reply.body }
    expect entered(send_invoice(boss, "2027-03", "6.00")) == ["6.00 INV 2027-04"]
    expect dues(boss.get("/statements/2027-04")) == "6.00 = elle 2.00, vogue 2.00, wired 2.00"
  })
}

test "a folder moves with its subfolders, and leaves nothing behind" {
  with_files(["/spring/a.jpg", "/spring/raw/b.jpg", "/springer/c.jpg"], vogue => {
    wired = editor_of("wired")
    _ = upload(wired, "/spring/a.jpg", "a red fox")
    expect move(vogue, "/spring/", "/2027/spring/").body == `{"done":2,"remaining":0}`
    for _ in 0..2 {
      expect held_paths(vogue)
        == ["/2027/spring/a.jpg", "/2027/spring/raw/b.jpg", "/springer/c.jpg"]
      expect download(vogue, "/2027/spring/a.jpg").body == picture("/spring/a.jpg")
      expect download(vogue, "/spring/a.jpg").status() == 404 and trashed_paths(vogue).is_empty()
      expect progress(move(vogue, "/spring/", "/2027/spring/")) == (0, 0)
      expect held_paths(wired) == ["/spring/a.jpg"]
      power_loss()
      start([])
    }
  })
}

fn folder_of_size(bytes: Int) -> Text { "/" + "f".repeat(bytes - 2) + "/" }

test "only an editor moves a title's files, and only to paths that an upload would take" {
  with_files(["/a/x", "/a/yy"], vogue => {
    refused: List<(Text, Text)> = [
      ("/a/", "/b"),
      ("/a/x", "/b/"),
      ("/a/x", "/a/x"),
      ("/a/", "/a/"),
      ("/a/", "/a/b/"),
      ("/a/b/", "/a/"),
      ("/", "/b/"),
      ("/a/", "/"),
      ("/a/x", "/..;x"),
      ("/a/", `/b\../`),
      ("/nothing/", "/..;b/"),
      ("/a/x", "b"),
      ("/a/", folder_of_size(1_023)),
    ]

    for (from, to) in refused {
      expect (from, to, move(vogue, from, to).status()) == (from, to, 400)
    }

    for outsider in [editor_of("wired"), log_in("boss")] {
      expect outsider.post("/titles/vogue/moves", `{"from":"/a/","to":"/b/"}`).status() == 403
    }

    expect held_paths(vogue) == ["/a/x", "/a/yy"]
    longest = folder_of_size(1_022)
    expect progress(move(vogue, "/a/", longest)) == (2, 0)
    expect download(vogue, "{longest}yy").body == picture("/a/yy")
  })
}

test "a path that's taken refuses the whole move, but one that's too long is refused first" {
  folder = folder_of_size(1_022)
  paths: List<Text> = ["/a/w", "/a/x", "/a/zzz", "/b/x", "{folder}x"]
  with_files(paths, vogue => {
    expect is_refused(move(vogue, "/a/", "/b/"), "path_taken")
    expect is_refused(move(vogue, "/a/w", "/a/x"), "path_taken")
    expect move(vogue, "/a/", folder).status() == 400
    expect held_paths(vogue) == paths

    // Neither the trash nor a folder of the same name is in the way.
    _ = release(vogue, "/b/x")
    expect progress(move(vogue, "/a/w", "/a/x/w")) == (1, 0)
    expect progress(move(vogue, "/a/", "/b/")) == (3, 0)
    expect held_paths(vogue, "/b/") == ["/b/x", "/b/x/w", "/b/zzz"]
  })
}

test "two copies of a file become one, unless another file is in the way" {
  is_in_the_way = each(false, true)
  with_files(["/in/x.jpg", "/in/y.jpg"], vogue => {
    _ = upload(vogue, "/out/x.jpg", picture("/in/x.jpg"))
    if is_in_the_way { _ = upload(vogue, "/out/y.jpg", picture("/out/y.jpg")) }

    before = vogue.get("/titles/vogue/holdings")
    reply = move(vogue, "/in/", "/out/")
    expect trashed_paths(vogue).is_empty()
    if is_in_the_way {
      expect is_refused(reply, "path_taken") and before.int_at("holdings.size") == 4
      expect vogue.get("/titles/vogue/holdings").body == before.body
      return
    }

    expect progress(reply) == (2, 0) and held_paths(vogue) == ["/out/x.jpg", "/out/y.jpg"]
    expect download(vogue, "/out/x.jpg").body == picture("/in/x.jpg")
    expect line_paths("vogue", "2027-03").sorted() == ["/out/x.jpg", "/out/y.jpg"]

    // No spare copy keeps the file, or its cost.
    expect release(vogue, "/").int_at("done") == 2 and empty_trash(vogue).int_at("done") == 2
    go_to("03-31")
    expect charged(read_as_boss("/statements/2027-03")) == "0.06 = vogue 0.06"
    expect becomes_true(1m, () => count_files_containing(picture("/in/x.jpg", 100)) == 0)
  })
}

test "merging two copies with the clock set back leaves no day unbilled" {
  (from, to) = each(("/early", "/late"), ("/late", "/early"))
  with_files(["/early"], vogue => {
    go_to("03-20")
    _ = upload(vogue, "/late", picture("/early"))
    go_to("03-05")
    expect progress(move(vogue, from, to)) == (1, 0) and held_paths(vogue) == [to]
    go_to("04-02")
    expect charged(close("2027-03")) == "1.00 = vogue 1.00"
    expect line_paths("vogue", "2027-03") == [to]
  })
}

test "a move needs no allowance, and uses none" {
  with_files(["/a/x", "/a/y"], vogue => {
    _ = set_allowance("vogue", 0)
    expect progress(move(vogue, "/a/", "/b/")) == (2, 0) and used(vogue) == 2
    go_to("04-10")
    editor = log_in_at("vogue")
    expect progress(move(editor, "/b/", "/c/")) == (2, 0) and used(editor) == 0
  })
}

fn big_folder() -> List<Text> { List.filled_by(2_500, n => "/big/{(n + 1).zero_pad(4)}") }

fn first_held(editor: TestClient, folder: Str) -> Text? {
  listed(editor.get("/titles/{editor.name}/holdings?path={folder}&limit=1"), "holdings", ["path"])
    .first()
}

test "a large folder moves 1,000 files at a time, and a refusal leaves the earlier ones moved" {
  set_time_limit(5m)
  with_files(big_folder(), vogue => {
    _ = upload(vogue, "/huge/2000", "in the way")
    charges = vogue.get("/statements/2027-03").json_at("charges")
    expect progress(move(vogue, "/big/", "/huge/")) == (1_000, 1_500)
    expect is_refused(move(vogue, "/big/", "/huge/"), "path_taken")
    expect first_held(vogue, "/big/") == "/big/1001" and first_held(vogue, "/huge/") == "/huge/0001"

    _ = release(vogue, "/huge/2000")
    for expected in [(1_000, 500), (500, 0)] {
      expect vogue.get("/statements/2027-03").json_at("charges") == charges
      expect progress(move(vogue, "/big/", "/huge/")) == expected
    }

    expect vogue.get("/statements/2027-03").json_at("charges") == charges
    expect first_held(vogue, "/big/") is none
  })
}

// A test counts CPU time in steps, so a request that took more each month would soon be stopped.
test "1,000 of the longest paths can be moved month after month" {
  set_time_limit(120s)
  with_vogue(vogue => {
    file = upload(vogue, "/fox", "a red fox").text_at("file")
    for n in 0..1_000 { _ = adopt(vogue, "/0/{n}".pad_end(1_024, 'x'), file) }
    for n in 0..10 {
      move_clock(31 * day)
      expect progress(move(log_in_at("vogue"), "/{n % 2}/", "/{1 - n % 2}/")) == (1_000, 0)
    }
  })
}

test "whatever fails, a request's files are all at their old paths or all at their new ones" {
  set_time_limit(120s)
  with_files(["/in/x", "/in/y", "/in/z"], vogue => {
    _ = upload(vogue, "/out/y", picture("/in/y"))
    before = held_paths(vogue)
    reply = simulate(() => move(vogue, "/in/", "/out/"))
    has_moved = held_paths(vogue) != before
    if reply.end is :status(200) { expect has_moved }
    if has_moved { expect held_paths(vogue) == ["/out/x", "/out/y", "/out/z"] }

    expect progress(move(vogue, "/in/", "/out/")) == (if has_moved { 0 } else { 3 }, 0)
    for name in ["x", "y", "z"] {
      expect download(vogue, "/out/{name}").body == picture("/in/{name}")
    }
  })
}

test "two copies that are moved onto each other at once leave one" {
  with_files(["/a"], vogue => {
    _ = upload(vogue, "/b", picture("/a"))
    trips = [("/a", "/b"), ("/b", "/a")]
    replies = simulate(only: [], () => tasks.map(trips, ((from, to)) => move(vogue, from, to)))
    expect replies.all(reply => progress(reply) == (1, 0))
    left = held_paths(vogue)
    expect left.size == 1 and download(vogue, left[0]).body == picture("/a")
  })
}

test "a move that races an upload, a release and another move loses nothing" {
  with_files(["/in/x", "/in/y"], vogue => {
    replies = simulate(only: [], () => tasks.map_index(4, task => match task {
      0 => move(vogue, "/in/", "/out/")
      1 => move(vogue, "/in/", "/other/")
      2 => upload(vogue, "/out/y", "a red fox")
      else => release(vogue, "/in/x")
    }))

    went_out = not is_refused(replies[0], "path_taken") and replies[0].int_at("done") > 0
    (folder, is_released) =
      (if went_out { "/out/" } else { "/other/" }, replies[3].int_at("done") == 1)
    expect download(vogue, "{folder}y").body == picture("/in/y")
    expect held_paths(vogue, "/in/").is_empty()
      and held_paths(vogue).has("{folder}x") != is_released
    expect trashed_paths(vogue).has("/in/x") == is_released
    expect replies[2].status() == if went_out { 409 } else { 201 }
    if not went_out { expect download(vogue, "/out/y").body == "a red fox" }
  })
}

test "a line that an old release closed still names a copy that's gone" {
  with_either_release(() => {
    _ = set_tariff("2027-03", flat_tariff)
    vogue = editor_of("vogue")
    file = upload(vogue, "/keep/a", cover).text_at("file")
    go_to("03-20")
    _ = adopt(vogue, "/tmp/a", file)
    _ = release(vogue, "/tmp/")
    go_to("04-02")
    close_march_as_old_release()
    expect read_as_boss("/statements/2027-03/titles/vogue").body.contains(`"/tmp/a"`)
    expect line_paths("vogue", "2027-04") == ["/keep/a"]
  })
}

// Each customer is a title, with a file in a folder and another in its trash.
fn set_up_title(name: Str) -> Customer {
  (editor, boss) = (editor_of(name), log_in("boss"))
  joined = change_password(sign_up("{name}-spare"), "{name}-spare password", "a fresh secret")
  seat = "/titles/{name}/editors/{joined.text_at("id")}"
  _ = boss.put(seat, "")
  _ = set_allowance(name, 12)
  _ = boss.put("/tariffs/2027-01", flat_tariff)
  _ = boss.post("/statements/2027-02/close", "")
  _ = send_invoice(boss, "2027-01", "0.00")
  _ = send_invoice(boss, "2027-02", "0.00", name)
  _ = boss.get("/statements/2027-01")

  file = upload(editor, "/{name}-folder/a", "shared picture").text_at("file")
  _ = editor.get("/titles/{name}/files/{name}-folder/a")
  _ = adopt(editor, "/{name}-inbox/b", file)
  _ = move(editor, "/{name}-inbox/", "/{name}-folder/")
  ids = [1, 2].map(n => adopt(editor, "/{name}-old/{n}", file).text_at("id"))
  _ = preview(editor, "/{name}-old/")
  _ = release(editor, "/{name}-old/")
  _ = restore(editor, ids)
  _ = empty_trash(editor)
  _ = release(editor, "/{name}-old/1")
  _ = editor.get("/statements/2027-03/titles/{name}")
  Customer {
    people: [editor],
    staff: [boss],
    staff_only: [
      "DELETE /administrators/:name",
      "POST /titles",
      "/titles/:title/editors/:member",
      "PUT /titles/:title/allowance",
      "PUT /tariffs/:month",
      "POST /statements/:month/close",
      "PUT /invoices/:month",
    ],
    leavers: [(as_user("{name}-spare").with_login(joined), boss.new_request("DELETE", seat, ""))],
  }
}

test "each route keeps titles apart, but for what they have in common" {
  set_time_limit(5m)
  access_test.run(with_server, set_up_title, [
    :shared("GET /titles"),
    :shared("/files/*"),
    :shared("GET /tariffs"),
    :shared("GET /statements"),
    :shared("GET /statements/:month"),
    :shared("GET /invoices/:month"),

    // A title's costs depend on who else holds its files, and on all that the group stores.
    :shared_reply("GET /statements/:month/titles/:title"),
    :shared_reply("GET /titles/:title/release-preview"),

    // Any title's upload replaces the one stored copy of a picture.
    :shared_table("kit_files"),
  ])
}

// Anyone can make an account, and `:shared` above lets every account read those routes.
test "an account that edits no title is refused by every route that reads" {
  with_server(() => {
    file = upload(set_up_title("vogue").people[0], "/fox", "a red fox").text_at("file")
    stranger = sign_up("stranger")
    reads = served_routes().filter(((method, route)) => method == "GET" and route != "/healthz")
    expect reads.size >= 15
    for (_, route) in reads {
      for month in ["2027-02", "2027-03"] {
        path = route.replace(":title", "vogue").replace(":file", file).replace(":month", month)
        expect (route, stranger.get(path.replace("*", "fox") + "?path=/").status()) == (route, 403)
      }
    }
  })
}

test "nothing that another title is sent depends on the names of Vogue's folders" {
  set_time_limit(5m)
  two_worlds.run(with_server, worlds => {
    (vogue, wired) = (editor_of("vogue"), editor_of("wired"))
    _ = set_tariff("2027-01", flat_tariff)
    file = upload(wired, "/fox", "fox").text_at("file")
    outsiders = [wired, sign_up("stranger"), anonymous()]
    _ = worlds.secretly_either(
      owner: vogue,
      outsiders: outsiders,
      () => fill_folder(vogue, "/scoop/", file),
      () => fill_folder(vogue, "/autumn/hats/", file),
    )

    editor = vogue.get("/titles/vogue/editors").text_at("editors.0.id")
    for outsider in outsiders {
      _ = outsider.delete("/titles/vogue/editors/{editor}")
      _ = outsider.post("/statements/2027-02/close", "")
      _ = send_invoice(outsider, "2027-02", "0.00")
      _ = outsider.delete("/administrators/boss")
      _ = change_password(outsider, "a wrong guess", "a fresh secret")
    }

    worlds.also_get([
      "/files/{file}/holdings?limit=1",
      "/files/{file}/holdings?limit=2",
      "/statements/2027-03",
      "/statements/2027-03/titles/vogue",
      "/statements/2027-03/titles/wired",
      "/titles/vogue/files/scoop/held",
      "/titles/vogue/holdings?path=/scoop/",
      "/titles/vogue/trash?path=/scoop/",
      "/titles/vogue/release-preview?path=/scoop/",
      "/titles/wired/release-preview?path=/scoop/",
      "/titles/wired/release-preview?path=/",
    ])
  })
}

fn fill_folder(editor: TestClient, folder: Str, file: Str) -> Reply {
  for name in ["held", "trashed", "new"] {
    expect adopt(editor, folder + name, file).status() == 201
  }

  expect move(editor, "{folder}new", "{folder}moved").status() == 200
  release(editor, "{folder}trashed")
}

// The search can't guess a password or add an administrator, so scenes above cover those routes.
test "no sequence of requests breaks a rule" (seed: request_search.Seed) {
  request_search.run(with_server, seed, set_up_title, except: [
    "POST /password",
    "DELETE /administrators/:name",
  ])
}
