// Open statements, their tariffs, and closing a month.
import tasks
import server/scenarios { day, move_clock, power_loss, set_disk_fault, start, wait }
import ./replies { charged, is_refused, lines_of }
import ./requests {
  adopt, close, empty_trash, enter_invoice, log_in, log_in_at, preview, release, set_tariff, upload,
}
import ./set_up { cover, editor_of, flat_tariff, go_to, pass_march, picture, with_server }

with scenarios

test "a statement follows a file through sharing and the trash" {
  with_server(() => {
    (vogue, wired) = (editor_of("vogue"), editor_of("wired"))
    _ = set_tariff("2027-01", flat_tariff)
    file = upload(vogue, "/fox", picture("fox", 3_100)).text_at("file")
    wait(2 * day)
    for path in ["/a/fox", "/b/fox,%22red%22"] { _ = upload(wired, path, picture("fox", 3_100)) }
    wait(2 * day)
    _ = release(vogue, "/")
    wait(day)
    _ = release(wired, "/")
    wait(2 * day)

    // Vogue was alone for 2 days, and Wired for 1. They shared 3 as holders, and 2 in the trash.
    statement = vogue.get("/statements/2027-03")
    expect charged(statement) == "0.08 = vogue 0.05, wired 0.03"
    expect statement.text_at("charges.1.usage") == "0.035000000000"
    expect statement.text_at("charges.1.rounding") == "-0.005000000000"
    expect statement.json_at("days.7")
      == `{"date":"2027-03-08","bytes":3100,"cost":"0.010000000000"}`

    expect lines_of(wired.get("/statements/2027-03/titles/wired"))
      == [[file, `/b/fox,"red"`, "3100", "1", "3", "2", "0.035000000000", "0.010000000000"]]
    expect vogue.get("/statements/2027-03/titles/wired").status() == 403
  })
}

test "a month uses the latest tariff that had begun" {
  with_server(() => {
    vogue = editor_of("vogue")
    _ = upload(vogue, "/fox", picture("fox", 3_100))
    expect vogue.put("/tariffs/2027-03", flat_tariff).status() == 403
    expect set_tariff("2027-04", flat_tariff).status() == 200
    expect vogue.get("/statements/2027-03").text_at("error") == "no_tariff"
    expect vogue.get("/statements/2027-04").status() == 404

    _ = set_tariff("2027-01", flat_tariff)
    _ = set_tariff(
      "2027-02",
      `{"tiers":[{"from_bytes":0,"price":100000},{"from_bytes":1,"price":0}]}`,
    )
    expect vogue.get("/tariffs").int_at("tariffs.size") == 3
    expect vogue.get("/statements/2027-03").json_at("volume_discount") == "0.01"
    expect charged(vogue.get("/statements/2027-02")) == "0.00 ="
    expect lines_of(vogue.get("/statements/2027-02/titles/vogue")).is_empty()
  })
}

test "with no tariff nothing can be billed, but a month that isn't over is refused for that first" {
  with_server(() => {
    _ = upload(editor_of("vogue"), "/a.jpg", cover)
    for (today, refusal) in [("03-01", "not_over"), ("04-02", "no_tariff")] {
      go_to(today)
      vogue = log_in_at("vogue")
      expect is_refused(vogue.get("/statements/2027-03"), "no_tariff")
      expect is_refused(vogue.get("/statements/2027-03/titles/vogue"), "no_tariff")
      expect is_refused(preview(vogue, "/"), "no_tariff")
      expect is_refused(close("2027-03"), refusal)
      expect is_refused(enter_invoice("2027-03", "1.00"), refusal)
    }

    _ = set_tariff("2027-03", flat_tariff)
    expect charged(close("2027-03")) == "3.10 = vogue 3.10"
  })
}

test "a closed statement outlasts new tariffs, deletions, a clock that's set back and a power cut" {
  with_server(() => {
    vogue = pass_march()
    open_lines = vogue.get("/statements/2027-03/titles/vogue").body
    expect vogue.post("/statements/2027-03/close", "").status() == 403
    closed = close("2027-03")
    expect closed.text_at("status") == "closed" and charged(closed) == "0.31 = vogue 0.31"

    free = `{"tiers":[{"from_bytes":0,"price":0}]}`
    expect set_tariff("2027-03", free).status() == 409
    expect set_tariff("2027-02", free).status() == 200
    move_clock(-10 * day)
    expect upload(editor_of("wired"), "/fox", picture("fox", 3_100)).text_at("since")
      == "2027-04-01T00:00:00.000Z"
    expect release(vogue, "/").int_at("done") == 1 and empty_trash(vogue).int_at("done") == 1
    power_loss()
    start([])

    expect vogue.get("/statements/2027-03").body == closed.body
    expect close("2027-03").body == closed.body
    expect vogue.get("/statements/2027-03/titles/vogue").body == open_lines
    expect lines_of(log_in_at("wired").get("/statements/2027-03/titles/wired")).is_empty()
    expect vogue.get("/statements").text_at("closed.0.month") == "2027-03"
    expect charged(close("2027-01")) == "0.00 ="
  })
}

test "closing a month leaves each title its own lines" {
  with_server(() => {
    titles: List<Text> = ["wired", "elle", "vogue"]
    _ = set_tariff("2027-03", flat_tariff)
    for title in titles {
      _ = upload(editor_of(title), "/{title}-scoop", picture(title))
    }

    wait(31 * day)
    expect close("2027-03").status() == 200
    for title in titles {
      lines = lines_of(log_in_at(title).get("/statements/2027-03/titles/{title}"))
      expect lines.map(line => line[1]) == ["/{title}-scoop"]
    }
  })
}

test "a month that's closed twice at once, as its tariff changes, has one true statement" {
  with_server(() => {
    (vogue, boss) = (pass_march(), log_in("boss"))
    replies = simulate(only: [], () => tasks.map_index(3, task => {
      if task == 0 {
        return boss.put("/tariffs/2027-03", `{"tiers":[{"from_bytes":0,"price":0}]}`)
      }

      boss.post("/statements/2027-03/close", "")
    }))

    closed = close("2027-03")
    expect closed.json_at("total") == if replies[0].status() == 200 { "0.00" } else { "0.31" }
    for reply in replies[1..] {
      expect reply.body == closed.body or reply.text_at("error") == "changed"
    }

    expect lines_of(vogue.get("/statements/2027-03/titles/vogue")).size == 1
  })
}

test "a holding that's dated in a month as it closes is on that month's statement" {
  with_server(() => {
    (vogue, boss, wired) = (pass_march(), log_in("boss"), editor_of("wired"))
    file = vogue.get("/files").text_at("files.0.file")

    // The slow disk keeps the adoption from being saved until the closing has read the history.
    move_clock(-day)
    set_disk_fault(:slow(1s))
    replies = simulate(only: [], () => tasks.map_index(2, task => {
      if task == 0 { return adopt(wired, "/fox", file) }
      wait(100ms)
      move_clock(day)
      boss.post("/statements/2027-03/close", "")
    }))

    set_disk_fault(:ok)
    in_march = replies[0].text_at("since").starts_with("2027-03")
    expect close("2027-03").int_at("charges.size") == if in_march { 2 } else { 1 }
  })
}

test "whatever fails, a month is closed whole or not at all" {
  set_time_limit(120s)
  with_server(() => {
    (vogue, boss) = (pass_march(), log_in("boss"))
    lines = vogue.get("/statements/2027-03/titles/vogue").body
    reply = simulate(() => boss.post("/statements/2027-03/close", ""))
    if reply.end is :status(200) { expect vogue.get("/statements/2027-03").body == reply.body }
    expect charged(close("2027-03")) == "0.31 = vogue 0.31"
    expect vogue.get("/statements/2027-03/titles/vogue").body == lines
  })
}
