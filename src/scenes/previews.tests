// What a preview says that a release would save, and whether later statements bear it out.
import server/scenarios { Reply, day, hour, wait }
import ./replies { charged, progress }
import ./requests {
  adopt, close, log_in_at, move, preview, read_as_boss, release, set_tariff, upload,
}
import ./set_up { cover, editor_of, go_to, picture, with_server, with_vogue }

with scenarios

test "a preview says what's saved and what shifts, and the next statements bear it out" {
  with_server(() => {
    (vogue, wired) = (editor_of("vogue"), editor_of("wired"))

    // The first 4,000 bytes cost 40 cents a month, and the rest half as much.
    _ = set_tariff(
      "2027-03",
      `{"tiers":[{"from_bytes":0,"price":100000},{"from_bytes":4000,"price":50000}]}`,
    )
    for path in ["/old/twice", "/twice"] { _ = upload(vogue, path, picture("twice", 2_000)) }
    _ = upload(vogue, "/old/shared", picture("shared", 2_000))
    _ = upload(vogue, "/old/alone", picture("alone", 4_000))
    _ = upload(wired, "/shared", picture("shared", 2_000))

    expected = preview(vogue, "/old/")
    expect expected.int_at("holdings") == 3 and expected.json_at("monthly_charge") == "0.53"
    expect expected.json_at("while_in_trash")
      == `{"saves":0.08,"shifted":0.08,"bill_falls_by":0.00,"shifts":[{"title":"wired","pays_more":0.08}]}`

    // Wired also loses the discount that Vogue's bytes had earned.
    expect expected.json_at("once_deleted")
      == `{"saves":0.33,"shifted":0.13,"bill_falls_by":0.20,"shifts":[{"title":"wired","pays_more":0.13}]}`
    expect preview(vogue, "/twice").json_at("once_deleted.saves") == "0.00"
    expect wired.get("/titles/vogue/release-preview?path=/").status() == 403

    wait(30 * day)
    _ = release(log_in_at("vogue"), "/old/")
    wait(62 * day)
    expect charged(close("2027-03")) == "0.60 = vogue 0.53, wired 0.07"
    expect charged(close("2027-04")) == "0.60 = vogue 0.45, wired 0.15"
    expect charged(close("2027-05")) == "0.40 = vogue 0.20, wired 0.20"
  })
}

test "a preview of a folder that was just moved says what releasing it saves" {
  with_vogue(vogue => {
    file = upload(vogue, "/inbox/fox", picture("fox", 3_100)).text_at("file")
    _ = adopt(vogue, "/archive/fox", file)
    _ = release(vogue, "/inbox/")

    expected = preview(vogue, "/archive/")
    _ = release(vogue, "/archive/")
    wait(62 * day)
    expect charged(close("2027-03")) == "0.31 = vogue 0.31"
    expect charged(close("2027-04")) == "0.00 ="
    expect expected.json_at("once_deleted")
      == `{"saves":0.31,"shifted":0.00,"bill_falls_by":0.31,"shifts":[]}`
  })
}

test "a moved folder is previewed and released at its new path, and no copy keeps it on the bill" {
  with_vogue(vogue => {
    _ = upload(vogue, "/in/a.jpg", cover)
    _ = move(vogue, "/in/", "/out/")
    expect preview(vogue, "/in/").json_at("once_deleted.saves") == "0.00"
    expect preview(vogue, "/out/").json_at("once_deleted.saves") == "3.10"
    expect progress(release(vogue, "/in/")) == (0, 0)
      and progress(release(vogue, "/out/")) == (1, 0)
    expect progress(vogue.delete("/titles/vogue/trash?path=/out/")) == (1, 0)

    go_to("03-31")
    expect charged(read_as_boss("/statements/2027-03")) == "0.10 = vogue 0.10"
  })
}

test "a preview doesn't shift a cost to trash that's about to expire" {
  with_vogue(vogue => {
    elle = editor_of("elle")
    file = upload(vogue, "/a/1", cover).text_at("file")
    _ = adopt(elle, "/fox", file)
    _ = release(elle, "/")
    wait(30 * day - hour)
    for _ in 0..2 {
      expect preview(log_in_at("vogue"), "/a/").json_at("once_deleted")
        == `{"saves":3.10,"shifted":0.00,"bill_falls_by":3.10,"shifts":[]}`
      wait(2 * hour)
    }
  })
}

fn previewed_charges(shown: Reply) -> Text {
  "{shown.json_at("monthly_charge")} now, {shown.json_at("lasting_charge")} lasting"
}

test "a cost shifts for good to a title that holds the file, but not to one that released it" {
  with_vogue(vogue => {
    elle = editor_of("elle")
    _ = adopt(elle, "/fox", upload(vogue, "/a/1", cover).text_at("file"))
    half_shifts = `{"saves":1.55,"shifted":1.55,"bill_falls_by":0.00,"shifts":[{"title":"elle","pays_more":1.55}]}`
    both_hold = preview(vogue, "/a/")
    expect previewed_charges(both_hold) == "1.55 now, 1.55 lasting"
    expect both_hold.json_at("once_deleted") == half_shifts

    _ = release(elle, "/")
    alone = preview(vogue, "/a/")
    expect previewed_charges(alone) == "3.10 now, 3.10 lasting"
    expect alone.json_at("while_in_trash") == half_shifts
    expect alone.json_at("once_deleted")
      == `{"saves":3.10,"shifted":0.00,"bill_falls_by":3.10,"shifts":[]}`
  })
}

test "a discount that another title's trash earns doesn't last" {
  with_server(() => {
    (vogue, elle) = (editor_of("vogue"), editor_of("elle"))
    _ = set_tariff(
      "2027-03",
      `{"tiers":[{"from_bytes":0,"price":100000},{"from_bytes":10000,"price":50000}]}`,
    )
    _ = upload(vogue, "/fox", picture("fox"))
    _ = upload(elle, "/owl", picture("owl"))
    _ = release(elle, "/")
    shown = preview(vogue, "/")
    expect previewed_charges(shown) == "0.75 now, 1.00 lasting"
    expect shown.json_at("once_deleted")
      == `{"saves":1.00,"shifted":0.00,"bill_falls_by":1.00,"shifts":[]}`
  })
}
