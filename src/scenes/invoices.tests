// Entering the supplier's invoice, and the dues of a month that's still open.
import server/scenarios { kill, power_loss, start }
import ./replies { dues, entered, is_refused, lines_for_march, lines_of, listed }
import ./requests {
  close, enter_invoice, log_in, log_in_at, read_as_boss, send_invoice, set_tariff, sign_up,
}
import ./set_up { equal_sizes, flat_tariff, go_to, with_three_titles }

with scenarios

test "only an administrator enters an invoice, and only a valid one for a month that can be billed" {
  with_three_titles(equal_sizes, () => {
    go_to("04-02")
    (elle, boss) = (log_in_at("elle"), log_in("boss"))
    expect send_invoice(elle, "2027-03", "1.00").status() == 403
    for amount in ["-0.01", "1.005", "1000000000.01", "1e30", "null", `"1.005"`] {
      expect (amount, send_invoice(boss, "2027-03", amount).status()) == (amount, 400)
    }

    references: List<Text> = ["", "é".repeat(50) + "x", "a\nb", "\u{0}", "\u{7f}", "\u{85}"]
    for reference in references {
      expect send_invoice(boss, "2027-03", "1.00", reference).status() == 400
    }

    for body in [`{"amount":1}`, `{"reference":"a"}`, `{"amount":1,"reference":"a","tax":1}`] {
      expect boss.put("/invoices/2027-03", body).status() == 400
    }

    for amount in ["0.00", "1.00"] {
      expect is_refused(send_invoice(boss, "2027-04", amount), "not_over")
      expect is_refused(send_invoice(boss, "2027-02", amount), "no_tariff")
    }

    expect elle.get("/invoices/2027-03").body == `{"entries":[]}`
    expect sign_up("stranger").get("/invoices/2027-03").status() == 403
    expect send_invoice(boss, "2027-03", "1000000000.00", "é".repeat(50)).status() == 200
    expect dues(elle.get("/statements/2027-03"))
      == "1000000000.00 = elle 333333333.34, vogue 333333333.33, wired 333333333.33"
  })
}

test "every entry is kept in order, but for a repeat of the latest" {
  with_three_titles(equal_sizes, () => {
    go_to("04-02")
    for (amount, reference) in [("9", "A"), ("10.0", "A"), ("10.00", "A"), ("10", "B")] {
      expect enter_invoice("2027-03", amount, reference).status() == 200
    }

    go_to("04-01")
    last = enter_invoice("2027-03", "9.00", "A")
    expect entered(last)
      == ["9.00 A 2027-03", "10.00 A 2027-03", "10.00 B 2027-03", "9.00 A 2027-03"]
    expect last.text_at("entries.0.entered_at").starts_with("2027-04-02T12:")

    power_loss()
    start([])
    expect log_in_at("elle").get("/invoices/2027-03").body == last.body
    expect entered(read_as_boss("/invoices/2027-04")).is_empty()
  })
}

test "a month with only empty files can be invoiced for nothing, but no more" {
  with_three_titles([0, 0, 0], () => {
    go_to("04-02")
    expect is_refused(enter_invoice("2027-03", "0.01"), "no_usage")
    expect entered(enter_invoice("2027-03", "0.00")) == ["0.00 INV 2027-03"]
    expect dues(close("2027-03")) == "0.00 = elle 0.00, vogue 0.00, wired 0.00"
    expect is_refused(enter_invoice("2027-03", "0.01"), "no_usage")
    expect entered(enter_invoice("2027-03", "0.00", "B"))[1..] == ["0.00 B 2027-04"]
  })
}

test "an open month's dues follow its latest invoice, and closing keeps them" {
  with_three_titles(equal_sizes, () => {
    go_to("04-02")
    (before, lines) = (read_as_boss("/statements/2027-03"), lines_for_march())
    expect not before.contains("invoice")
      and dues(before) == "3.00 = elle 1.00, vogue 1.00, wired 1.00"

    _ = enter_invoice("2027-03", "9.00")
    for _ in 0..2 {
      expect entered(enter_invoice("2027-03", "10.00", "INV-7"))
        == ["9.00 INV 2027-03", "10.00 INV-7 2027-03"]
    }

    (open, closed) = (read_as_boss("/statements/2027-03"), close("2027-03"))
    kill()
    start([])
    for shown in [open, closed, read_as_boss("/statements/2027-03")] {
      expect shown.json_at("invoice") == `{"amount":10.00,"reference":"INV-7"}`
      expect listed(shown, "dues", ["share"]) == ["3.34", "3.33", "3.33"]
      expect dues(shown) == "10.00 = elle 3.34, vogue 3.33, wired 3.33"
      for field in ["list_total", "volume_discount", "total", "charges", "days"] {
        expect shown.json_at(field) == before.json_at(field)
      }
    }

    for shown in [before, open, closed, read_as_boss("/statements/2027-04")] {
      expect shown.json_at("corrections") == "[]"
    }

    expect lines_for_march() == lines
    expect listed(read_as_boss("/statements"), "closed", ["total", "total_due"]) == ["3.00 10.00"]
  })
}

test "an invoice is divided by usage, even if the tariff's total comes to nothing" {
  with_three_titles([10, 0, 30], () => {
    go_to("04-02")
    _ = enter_invoice("2027-03", "8.00")
    closed = close("2027-03")
    expect closed.json_at("total") == "0.00"
      and dues(closed) == "8.00 = elle 2.00, vogue 0.00, wired 6.00"
  })
}

test "an invoiced month that a tariff leaves with no usage waits for either to be put right" {
  mends_tariff = each(false, true)
  with_three_titles(equal_sizes, () => {
    go_to("04-02")
    _ = enter_invoice("2027-03", "10.00")
    _ = set_tariff("2027-03", `{"tiers":[{"from_bytes":0,"price":0}]}`)
    expect is_refused(read_as_boss("/statements/2027-03"), "no_usage")
    expect is_refused(close("2027-03"), "no_usage")
    for amount in ["5.00", "10.00"] {
      expect is_refused(enter_invoice("2027-03", amount), "no_usage")
    }

    expect entered(read_as_boss("/invoices/2027-03")).size == 1
    expect lines_of(read_as_boss("/statements/2027-03/titles/elle")).size == 1

    mended = if mends_tariff {
      set_tariff("2027-03", flat_tariff)
    } else {
      enter_invoice("2027-03", "0.00")
    }

    expect mended.status() == 200
    expect close("2027-03").json_at("total_due") == if mends_tariff { "10.00" } else { "0.00" }
  })
}
