// Which path a statement line shows for a file.
import tasks
import server/scenarios { TestClient, day, kill, move_clock, set_disk_fault, start, wait }
import ./replies { charged, held_paths, line_paths, lines_of, listed, progress }
import ./requests {
  adopt, close, log_in, log_in_at, move, read_as_boss, release, set_tariff, upload,
}
import ./set_up {
  cover, editor_of, flat_tariff, go_to, pass_march, set_clock, with_files, with_server, with_vogue,
}

with scenarios

// Vogue has had the picture at /keep/a since 1 March, and adopts it at /tmp/a on 20 March.
fn adopt_second_copy() -> TestClient {
  _ = set_tariff("2027-03", flat_tariff)
  vogue = editor_of("vogue")
  file = upload(vogue, "/keep/a", cover).text_at("file")
  go_to("03-20")
  _ = adopt(vogue, "/tmp/a", file)
  expect line_paths("vogue", "2027-03") == ["/tmp/a"]
  vogue
}

test "a line names a copy that was still held when its month ended" {
  (released_on, in_march) = each(("03-20", "/keep/a"), ("04-10", "/tmp/a"))
  with_server(() => {
    _ = adopt_second_copy()
    go_to(released_on)
    _ = release(log_in_at("vogue"), "/tmp/")
    expect line_paths("vogue", "2027-{released_on[..2]}") == ["/keep/a"]

    go_to("04-30")
    for _ in 0..2 {
      for (month, path) in [("2027-03", in_march), ("2027-04", "/keep/a")] {
        expect line_paths("vogue", month) == [path]
        expect charged(read_as_boss("/statements/{month}")) == "3.10 = vogue 3.10"
      }

      expect close("2027-03").status() == 200
    }
  })
}

test "failing that, a line names a copy in the trash, or else the last that was put in place" {
  (deleted, line, charge) =
    each(("/tmp/", "/keep/a 31000 20 0 11", "3.10"), ("/", "/tmp/a 31000 20 0 0", "2.00"))

  with_server(() => {
    vogue = adopt_second_copy()
    _ = release(vogue, "/")
    _ = vogue.delete("/titles/vogue/trash?path={deleted}")
    go_to("03-31")
    expect lines_of(read_as_boss("/statements/2027-03/titles/vogue"))[0][1..6].join(" ") == line
    expect charged(read_as_boss("/statements/2027-03")) == "{charge} = vogue {charge}"
  })
}

test "the current month's line goes by what's held or in the trash now" {
  with_server(() => {
    vogue = adopt_second_copy()
    go_to("03-21")
    _ = release(vogue, "/tmp/")
    go_to("03-20")
    expect line_paths("vogue", "2027-03") == ["/keep/a"]

    // /tmp/a leaves the trash at noon on 20 April.
    go_to("03-25")
    _ = release(vogue, "/keep/")
    for (clock, path) in [("11:59", "/tmp/a"), ("12:01", "/keep/a")] {
      set_clock("2027-04-20T{clock}:00Z")
      expect line_paths("vogue", "2027-04") == [path]
    }
  })
}

test "a line shows a moved file's new path from that month on, and nobody's charge changes" {
  with_files(["/a.jpg"], uploader => {
    file = uploader.get("/files").text_at("files.0.file")
    _ = adopt(editor_of("wired"), "/w.jpg", file)
    go_to("04-10")
    expect progress(move(log_in_at("vogue"), "/a.jpg", "/b.jpg")) == (1, 0)

    go_to("04-30")
    expect charged(read_as_boss("/statements/2027-04")) == "1.00 = vogue 0.50, wired 0.50"
    expect lines_of(read_as_boss("/statements/2027-04/titles/vogue"))
        .map(line => line[..6].join(" "))
      == ["{file} /b.jpg 10000 0 30 0"]
    for _ in 0..2 {
      expect line_paths("vogue", "2027-03") == ["/a.jpg"]
      for month in ["2027-03", "2027-04"] { expect line_paths("wired", month) == ["/w.jpg"] }
      expect close("2027-03").status() == 200
    }
  })
}

test "a line shows where a file was last put or moved, even after a restart with an earlier clock" {
  with_files(["/a"], vogue => {
    file = vogue.get("/files").text_at("files.0.file")
    _ = adopt(vogue, "/b", file)
    go_to("04-10")
    _ = move(log_in_at("vogue"), "/a", "/c")
    expect line_paths("vogue", "2027-04") == ["/c"]

    kill()
    go_to("04-05")
    start([])
    _ = adopt(log_in_at("vogue"), "/d", file)
    go_to("05-10")
    _ = move(log_in_at("vogue"), "/b", "/e")
    go_to("06-10")
    expect [3, 4, 5, 6].flat_map(month => line_paths("vogue", "2027-0{month}"))
      == ["/b", "/d", "/e", "/e"]
  })
}

test "a move with the clock set back into a closed month counts from the next one" {
  with_server(() => {
    vogue = pass_march()
    _ = close("2027-03")
    lines = read_as_boss("/statements/2027-03/titles/vogue").body
    move_clock(-10 * day)
    expect progress(move(vogue, "/fox", "/zoo/fox")) == (1, 0)
    move_clock(20 * day)
    expect read_as_boss("/statements/2027-03/titles/vogue").body == lines
    expect line_paths("vogue", "2027-04") == ["/zoo/fox"]
  })
}

test "a move that's dated in a month as it closes is on that month's lines" {
  with_server(() => {
    (vogue, boss) = (pass_march(), log_in("boss"))

    // The slow disk keeps the move from being saved until the closing has read the history.
    move_clock(-day)
    set_disk_fault(:slow(1s))
    _ = simulate(only: [], () => tasks.map_index(2, task => {
      if task == 0 { return move(vogue, "/fox", "/zoo/fox") }
      wait(100ms)
      move_clock(day)
      boss.post("/statements/2027-03/close", "")
    }))

    set_disk_fault(:ok)
    expect close("2027-03").status() == 200
    expect line_paths("vogue", "2027-03") == ["/zoo/fox"]
  })
}

test "only a line guards its path from a spreadsheet's formulas" {
  with_vogue(vogue => {
    file = upload(vogue, "/a,=b", cover).text_at("file")
    expect line_paths("vogue", "2027-03") == ["/a,'=b"]
    expect held_paths(vogue) == ["/a,=b"]
    expect listed(vogue.get("/files/{file}/holdings"), "holdings.0.paths", ["path"]) == ["/a,=b"]
  })
}
