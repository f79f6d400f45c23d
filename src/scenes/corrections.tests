// An invoice for a closed month, which is billed in the current one.
import tasks
import server/scenarios { Reply, day, move_clock, set_disk_fault, wait }
import ./replies { charged, corrections, dues, entered, lines_for_march, listed }
import ./requests {
  close, empty_trash, enter_invoice, log_in, log_in_at, read_as_boss, release, send_invoice, upload,
}
import ./set_up { editor_of, equal_sizes, go_to, picture, with_three_titles }

with scenarios

test "a closed month is corrected in the current one, whose own invoice doesn't cover that" {
  with_three_titles(equal_sizes, () => {
    go_to("04-10")
    (march, lines) = (close("2027-03"), lines_for_march())
    _ = enter_invoice("2027-03", "4.00")
    for _ in 0..2 {
      expect entered(enter_invoice("2027-03", "5.00")) == ["4.00 INV 2027-04", "5.00 INV 2027-04"]
    }

    go_to("04-30")
    april = read_as_boss("/statements/2027-04")
    expect corrections(april) == [
      "2027-03 INV 1.00 = elle 0.34, vogue 0.33, wired 0.33",
      "2027-03 INV 1.00 = elle 0.33, vogue 0.34, wired 0.33",
    ]
    expect listed(april, "dues", ["share", "corrections"])
      == ["1.00 0.67", "1.00 0.67", "1.00 0.66"]
    expect dues(april) == "5.00 = elle 1.67, vogue 1.67, wired 1.66"
    expect read_as_boss("/statements/2027-03").body == march.body and lines_for_march() == lines

    go_to("05-02")
    _ = enter_invoice("2027-04", "6.00")
    for shown in [read_as_boss("/statements/2027-04"), close("2027-04")] {
      expect dues(shown) == "8.00 = elle 2.67, vogue 2.67, wired 2.66"
    }

    _ = enter_invoice("2027-04", "9.00")
    expect corrections(read_as_boss("/statements/2027-05"))
      == ["2027-04 INV 3.00 = elle 1.00, vogue 1.00, wired 1.00"]
  })
}

test "a title's part can be negative when the invoice rises, and a new reference alone has no parts" {
  with_three_titles([60_000, 60_000, 20_000], () => {
    go_to("04-02")
    _ = enter_invoice("2027-03", "14.10")
    expect dues(close("2027-03")) == "14.10 = elle 6.04, vogue 6.04, wired 2.02"
    expect entered(enter_invoice("2027-03", "14.10")) == ["14.10 INV 2027-03"]
    for reference in ["A", "B"] { _ = enter_invoice("2027-03", "14.11", reference) }

    april = read_as_boss("/statements/2027-04")
    expect april.int_at("corrections.size") == 2
    expect corrections(april)[0] == "2027-03 A 0.01 = elle 0.01, vogue 0.01, wired -0.01"
    expect april.json_at("corrections.1")
      == `{"month":"2027-03","reference":"B","amount":0.00,"parts":[]}`
  })
}

test "a credit goes to a title that has left, and not to one that came later" {
  with_three_titles(equal_sizes, () => {
    go_to("03-31")
    wired = log_in_at("wired")
    expect release(wired, "/").int_at("done") == 1 and empty_trash(wired).int_at("done") == 1
    go_to("04-01")
    _ = upload(editor_of("gq"), "/cover", picture("gq"))
    _ = close("2027-03")
    go_to("04-10")
    _ = enter_invoice("2027-03", "0.00")

    go_to("04-30")
    april = read_as_boss("/statements/2027-04")
    expect corrections(april) == ["2027-03 INV -3.00 = elle -1.00, vogue -1.00, wired -1.00"]
    expect charged(april) == "3.00 = elle 1.00, gq 1.00, vogue 1.00"
    expect dues(april) == "0.00 = elle 0.00, gq 1.00, vogue 0.00, wired -1.00"
    expect april.json_at("dues.3")
      == `{"title":"wired","share":0.00,"corrections":-1.00,"due":-1.00}`

    _ = enter_invoice("2027-03", "3.00")
    expect dues(read_as_boss("/statements/2027-04"))
      == "3.00 = elle 1.00, gq 1.00, vogue 1.00, wired 0.00"
  })
}

test "a clock that's set back doesn't bill a correction in a closed month" {
  today = each("03-15", "04-15")
  with_three_titles(equal_sizes, () => {
    go_to("05-02")
    for month in ["2027-03", "2027-04"] { _ = close(month) }
    go_to(today)
    for month in ["2027-04", "2027-03"] {
      reply = enter_invoice(month, "6.00")
      expect entered(reply) == ["6.00 INV 2027-05"]
      expect reply.text_at("entries.0.entered_at") == "2027-05-01T00:00:00.000Z"
    }

    go_to("06-01")
    may = close("2027-05")
    expect listed(may, "corrections", ["month"]) == ["2027-04", "2027-03"]
    expect dues(may) == "9.00 = elle 3.00, vogue 3.00, wired 3.00"
  })
}

fn cents_at(reply: Reply, field: Str) -> Int {
  reply.json_at(field).replace(".", "").to_int() else panic("that's an amount")
}

test "invoices that arrive as their month closes are each billed once" {
  with_three_titles(equal_sizes, () => {
    go_to("04-02")
    boss = log_in("boss")
    replies = simulate(only: [], () => tasks.map_index(4, task => match task {
      0 => boss.post("/statements/2027-03/close", "")
      1 => send_invoice(boss, "2027-03", "6.00")
      else => send_invoice(boss, "2027-03", "9.00")
    }))

    expect replies.all(reply => reply.status() == 200)
    expect boss.get("/statements/2027-03").body == replies[0].body
    entries = boss.get("/invoices/2027-03")
    amounts = listed(entries, "entries", ["amount"])
    expect amounts.has("6.00") and amounts.has("9.00")
    expect every i in 1..amounts.size { amounts[i - 1] != amounts[i] }

    in_march = listed(entries, "entries", ["billed_in"]).count(month => month == "2027-03")
    expect replies[0].json_at("total_due") == (amounts[..in_march].last() else "3.00")
    april = boss.get("/statements/2027-04")
    expect april.int_at("corrections.size") == amounts.size - in_march
    expect 3 * (cents_at(replies[0], "dues.0.share") + cents_at(april, "dues.0.corrections"))
      == cents_at(entries, "entries.{amounts.size - 1}.amount")
  })
}

test "a correction that's billed in a month as it closes is on that month's statement" {
  with_three_titles(equal_sizes, () => {
    go_to("04-30")
    _ = close("2027-03")
    boss = log_in("boss")

    // The slow disk keeps the entry from being saved until the closing has made its draft.
    set_disk_fault(:slow(1s))
    replies = simulate(only: [], () => tasks.map_index(2, task => {
      if task == 0 { return send_invoice(boss, "2027-03", "6.00") }
      wait(100ms)
      move_clock(day)
      boss.post("/statements/2027-04/close", "")
    }))

    set_disk_fault(:ok)
    in_april = replies[0].text_at("entries.0.billed_in") == "2027-04"
    expect [replies[1], boss.get("/statements/2027-05")].map(it => it.json_at("total_due"))
      == if in_april { ["6.00", "0.10"] } else { ["3.00", "3.10"] }
  })
}

test "whatever fails, an acknowledged correction is kept, and a retry doesn't bill it twice" {
  set_time_limit(120s)
  with_three_titles(equal_sizes, () => {
    go_to("04-30")
    _ = close("2027-03")
    boss = log_in("boss")
    reply = simulate(() => send_invoice(boss, "2027-03", "6.00"))
    if reply.end is :status(200) { expect boss.get("/invoices/2027-03").body == reply.body }
    expect entered(send_invoice(boss, "2027-03", "6.00")) == ["6.00 INV 2027-04"]
    expect dues(boss.get("/statements/2027-04")) == "6.00 = elle 2.00, vogue 2.00, wired 2.00"
  })
}
