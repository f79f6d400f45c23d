// Months that an earlier release closed. A small stand-in for that release closes them.
import json { Json }
import time { YearMonth }
import server/attachments
import server/http { Request, Staff }
import server/members
import server/rules
import server/saved_state
import server/scenarios { day, kill, power_loss, start, wait }
import server/verbs { Verbs }
import /src/closing
import /src/figures { Figures }
import /src/main as program
import /src/state { Statement, administrator, database }
import ./replies { corrections, entered, line_paths, lines_of, listed }
import ./requests {
  adopt, close, empty_trash, enter_invoice, log_in, log_in_at, read_as_boss, release, set_tariff,
  upload,
}
import ./set_up { add_three_titles, cover, editor_of, equal_sizes, flat_tariff, go_to, picture }

with scenarios

// Each title's CSV.
data OldLines is Json { by_title: Map<Text, Text> }

// Saves March as the releases before invoices and the byte-order mark did: with no dues, and with
// the lines that it's sent.
fn save_old_statement(caller: Staff<Text>, _: Request, lines: OldLines) {
  march = YearMonth { year: 2027, month: 3 }
  draft = Frozen.of(closing.draft(database.state(), march))
  attachments.create_many(
    rules.staff(caller),
    "(statements)",
    database.upload_folder(),
    draft.bill.charges.map(charge => lines.by_title[charge.title].bytes[..]),
    database,
    (state, tx, files) => {
      closed = closing.close(edit state, draft, files, tx.now)
      state.statements.put(march, Statement {
        ..closed,
        figures: Figures.of(draft.bill),
        blank_lines: without_mark(closed.blank_lines),
      })
    },
  )
}

fn without_mark(lines: Str) -> Text {
  lines.strip_prefix("\u{feff}") else panic("today's lines have a byte-order mark")
}

fn serve_old_release() {
  with saved_state.Store = database.open() {
    http.serve(
      "127.0.0.1",
      8090,
      http.Config { staff_role: administrator },
      request => members.identify_caller(request, database.members()),
      http.coded_errors,
      router => router.write("POST /close", save_old_statement),
      store: database.upkeep(),
    )
  }
}

fn main_of_either_release() -> u8 {
  if Env.get("RELEASE") != "old" { return program.main() }
  serve_old_release() catch _ { return 1 }
  0
}

fn with_either_release(scene: fn()) {
  scenarios.run(main_of_either_release, settings: set_up.boss_settings, scene)
}

// Today's lines for March, as an old release wrote them.
fn unmarked_lines(title: Str) -> Text {
  without_mark(read_as_boss("/statements/2027-03/titles/{title}").body)
}

fn close_march_as_old_release() {
  titles = listed(read_as_boss("/statements/2027-03"), "charges", ["title"])
  close_march_with(Map.of(titles, title => (title, unmarked_lines(title))))
}

fn close_march_with(by_title: Map<Text, Text>) {
  boss = log_in("boss")
  kill()
  start(["RELEASE=old"])
  expect boss.post("/close", json.encode(OldLines { by_title })).status() == 204
  kill()
  start(["RELEASE=current"])
}

// Statements that are already closed are sent by this code too, so this text has to stay as it is.
test "a closed statement is sent in the form that it had when it was closed" {
  is_old = each(false, true)
  with_either_release(() => {
    (vogue, wired, _) = (editor_of("vogue"), editor_of("wired"), editor_of("elle"))
    tariff =
      `{"tiers":[{"from_bytes":0,"price":100000.000000},{"from_bytes":2000,"price":50000.000000}]}`
    _ = set_tariff("2027-03", tariff)
    for editor in [vogue, wired] { _ = upload(editor, "/fox", picture("fox", 3_100)) }
    for editor in [vogue, wired] { _ = release(editor, "/") }
    _ = empty_trash(wired)
    wait(31 * day)

    if is_old { close_march_as_old_release() }
    closed = close("2027-03")
    dues = [
      `,"corrections":[],"dues":[{"title":"vogue","share":0.26,"corrections":0.00,"due":0.26}`,
      `{"title":"wired","share":0.00,"corrections":0.00,"due":0.00}],"total_due":0.26`,
    ].join(",")
    (added, mark) = if is_old { ("", "") } else { (dues[..], "\u{feff}") }
    days = List.filled_by(31, at => {
      `{"date":"2027-03-` + (at + 1).zero_pad(2) + `","bytes":3100,"cost":"0.008225806451"}`
    })

    expect closed.body
      == [
        `{"month":"2027-03","status":"closed","closed_at":` + closed.json_at("closed_at"),
        `"tariff":` + tariff,
        `"list_total":0.31,"volume_discount":0.05,"total":0.26`,
        `"charges":[{"title":"vogue","files":1,"usage":"0.250887096755"`,
        `"trash_usage":"0.246774193530","rounding":"0.009112903245","amount":0.26}`,
        `{"title":"wired","files":1,"usage":"0.004112903225"`,
        `"trash_usage":"0.000000000000","rounding":"-0.004112903225","amount":0.00}]`,
        `"days":[` + days.join(",") + "]{added}}",
      ].join(",")
    expect log_in_at("elle").get("/statements/2027-03/titles/elle").body
      == "{mark}file,path,size,days_alone,days_shared,days_in_trash,cost,trash_cost\r\n"
  })
}

test "lines have a byte-order mark, unless their month was closed without one" {
  with_either_release(() => {
    (vogue, _) = (editor_of("vogue"), editor_of("elle"))
    _ = set_tariff("2027-03", flat_tariff)
    _ = upload(vogue, "/%C3%A9t%C3%A9/caf%C3%A9.jpg", picture("fox", 3_100))
    wait(31 * day)
    unmarked = ["vogue", "elle"].map(title => (title, unmarked_lines(title)))
    close_march_as_old_release()
    for april_is_closed in [false, true] {
      if april_is_closed {
        wait(30 * day)
        expect close("2027-04").status() == 200 and close("2027-03").status() == 200
      }

      reader = log_in("boss")
      for (title, lines) in unmarked {
        expect lines.starts_with("file,path,")
        expect reader.get("/statements/2027-03/titles/{title}").body == lines
      }

      expect lines_of(reader.get("/statements/2027-04/titles/vogue"))[0][1] == "/été/café.jpg"
      expect lines_of(reader.get("/statements/2027-04/titles/elle")).is_empty()
    }
  })
}

test "a month that an old release closed is corrected again and again, and never changes" {
  with_either_release(() => {
    add_three_titles(equal_sizes)
    go_to("04-02")
    close_march_as_old_release()
    march = read_as_boss("/statements/2027-03")

    go_to("05-02")
    expect entered(enter_invoice("2027-03", "2.40")) == ["2.40 INV 2027-05"]
    expect corrections(read_as_boss("/statements/2027-04")).is_empty()

    go_to("06-01")
    may = close("2027-05")
    expect corrections(may) == ["2027-03 INV -0.60 = elle -0.20, vogue -0.20, wired -0.20"]
    expect may.json_at("total_due") == "2.40"
    expect entered(enter_invoice("2027-03", "6.00"))[1..] == ["6.00 INV 2027-06"]
    power_loss()
    start([])

    expect corrections(read_as_boss("/statements/2027-06"))
      == ["2027-03 INV 3.60 = elle 1.20, vogue 1.20, wired 1.20"]
    expect read_as_boss("/statements/2027-05").body == may.body
    expect read_as_boss("/statements/2027-03").body == march.body and not march.contains("due")
    expect listed(read_as_boss("/statements"), "closed", ["month", "total_due"])
      == ["2027-03 3.00", "2027-05 2.40"]
  })
}

test "a line that an old release closed still names a copy that's gone" {
  with_either_release(() => {
    _ = set_tariff("2027-03", flat_tariff)
    vogue = editor_of("vogue")
    file = upload(vogue, "/keep/a", cover).text_at("file")
    go_to("03-20")
    _ = adopt(vogue, "/tmp/a", file)
    _ = release(vogue, "/tmp/")
    go_to("04-02")

    // Old releases named the last copy that was put in place, even once it was gone.
    lines = unmarked_lines("vogue").replace("/keep/a", "/tmp/a")
    close_march_with(Map.of_pairs([("vogue", lines)]))
    sent = read_as_boss("/statements/2027-03/titles/vogue").body
    expect sent == lines and sent.contains(`"/tmp/a"`)
    expect line_paths("vogue", "2027-04") == ["/keep/a"]
  })
}
