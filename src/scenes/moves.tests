// Moving and renaming files and folders.
import tasks
import server/scenarios {
  TestClient, becomes_true, count_files_containing, day, move_clock, power_loss, start,
}
import ./replies { charged, held_paths, is_refused, line_paths, listed, progress, trashed_paths }
import ./requests {
  adopt, close, download, empty_trash, log_in, log_in_at, move, read_as_boss, release, upload,
}
import ./set_up { editor_of, go_to, picture, with_files, with_vogue }

with scenarios

test "a folder moves with its subfolders, and leaves nothing behind" {
  with_files(["/spring/a.jpg", "/spring/raw/b.jpg", "/springer/c.jpg"], vogue => {
    wired = editor_of("wired")
    _ = upload(wired, "/spring/a.jpg", "a red fox")
    expect move(vogue, "/spring/", "/2027/spring/").body == `{"done":2,"remaining":0}`
    for _ in 0..2 {
      expect held_paths(vogue)
        == ["/2027/spring/a.jpg", "/2027/spring/raw/b.jpg", "/springer/c.jpg"]
      expect download(vogue, "/2027/spring/a.jpg").body == picture("/spring/a.jpg")
      expect download(vogue, "/spring/a.jpg").status() == 404 and trashed_paths(vogue).is_empty()
      expect progress(move(vogue, "/spring/", "/2027/spring/")) == (0, 0)
      expect held_paths(wired) == ["/spring/a.jpg"]
      power_loss()
      start([])
    }
  })
}

fn folder_of_size(bytes: Int) -> Text { "/" + "f".repeat(bytes - 2) + "/" }

test "only an editor moves a title's files, and only to paths that an upload would take" {
  with_files(["/a/x", "/a/yy"], vogue => {
    refused: List<(Text, Text)> = [
      ("/a/", "/b"),
      ("/a/x", "/b/"),
      ("/a/x", "/a/x"),
      ("/a/", "/a/"),
      ("/a/", "/a/b/"),
      ("/a/b/", "/a/"),
      ("/", "/b/"),
      ("/a/", "/"),
      ("/a/x", "/..;x"),
      ("/a/", `/b\../`),
      ("/nothing/", "/..;b/"),
      ("/a/x", "b"),
      ("/a/", folder_of_size(1_023)),
    ]

    for (from, to) in refused {
      expect (from, to, move(vogue, from, to).status()) == (from, to, 400)
    }

    for outsider in [editor_of("wired"), log_in("boss")] {
      expect outsider.post("/titles/vogue/moves", `{"from":"/a/","to":"/b/"}`).status() == 403
    }

    expect held_paths(vogue) == ["/a/x", "/a/yy"]
    longest = folder_of_size(1_022)
    expect progress(move(vogue, "/a/", longest)) == (2, 0)
    expect download(vogue, "{longest}yy").body == picture("/a/yy")
  })
}

test "a path that's taken refuses the whole move, but one that's too long is refused first" {
  folder = folder_of_size(1_022)
  paths: List<Text> = ["/a/w", "/a/x", "/a/zzz", "/b/x", "{folder}x"]
  with_files(paths, vogue => {
    expect is_refused(move(vogue, "/a/", "/b/"), "path_taken")
    expect is_refused(move(vogue, "/a/w", "/a/x"), "path_taken")
    expect move(vogue, "/a/", folder).status() == 400
    expect held_paths(vogue) == paths

    // Neither the trash nor a folder of the same name is in the way.
    _ = release(vogue, "/b/x")
    expect progress(move(vogue, "/a/w", "/a/x/w")) == (1, 0)
    expect progress(move(vogue, "/a/", "/b/")) == (3, 0)
    expect held_paths(vogue, "/b/") == ["/b/x", "/b/x/w", "/b/zzz"]
  })
}

test "two copies of a file become one, unless another file is in the way" {
  is_in_the_way = each(false, true)
  with_files(["/in/x.jpg", "/in/y.jpg"], vogue => {
    _ = upload(vogue, "/out/x.jpg", picture("/in/x.jpg"))
    if is_in_the_way { _ = upload(vogue, "/out/y.jpg", picture("/out/y.jpg")) }

    before = vogue.get("/titles/vogue/holdings")
    reply = move(vogue, "/in/", "/out/")
    expect trashed_paths(vogue).is_empty()
    if is_in_the_way {
      expect is_refused(reply, "path_taken") and before.int_at("holdings.size") == 4
      expect vogue.get("/titles/vogue/holdings").body == before.body
      return
    }

    expect progress(reply) == (2, 0) and held_paths(vogue) == ["/out/x.jpg", "/out/y.jpg"]
    expect download(vogue, "/out/x.jpg").body == picture("/in/x.jpg")
    expect line_paths("vogue", "2027-03").sorted() == ["/out/x.jpg", "/out/y.jpg"]

    // No spare copy keeps the file, or its cost.
    expect release(vogue, "/").int_at("done") == 2 and empty_trash(vogue).int_at("done") == 2
    go_to("03-31")
    expect charged(read_as_boss("/statements/2027-03")) == "0.06 = vogue 0.06"
    expect becomes_true(1m, () => count_files_containing(picture("/in/x.jpg", 100)) == 0)
  })
}

test "merging two copies with the clock set back leaves no day unbilled" {
  (from, to) = each(("/early", "/late"), ("/late", "/early"))
  with_files(["/early"], vogue => {
    go_to("03-20")
    _ = upload(vogue, "/late", picture("/early"))
    go_to("03-05")
    expect progress(move(vogue, from, to)) == (1, 0) and held_paths(vogue) == [to]
    go_to("04-02")
    expect charged(close("2027-03")) == "1.00 = vogue 1.00"
    expect line_paths("vogue", "2027-03") == [to]
  })
}

fn big_folder() -> List<Text> { List.filled_by(2_500, n => "/big/{(n + 1).zero_pad(4)}") }

fn first_held(editor: TestClient, folder: Str) -> Text? {
  listed(editor.get("/titles/{editor.name}/holdings?path={folder}&limit=1"), "holdings", ["path"])
    .first()
}

test "a large folder moves 1,000 files at a time, and a refusal leaves the earlier ones moved" {
  set_time_limit(5m)
  with_files(big_folder(), vogue => {
    _ = upload(vogue, "/huge/2000", "in the way")
    charges = vogue.get("/statements/2027-03").json_at("charges")
    expect progress(move(vogue, "/big/", "/huge/")) == (1_000, 1_500)
    expect is_refused(move(vogue, "/big/", "/huge/"), "path_taken")
    expect first_held(vogue, "/big/") == "/big/1001" and first_held(vogue, "/huge/") == "/huge/0001"

    _ = release(vogue, "/huge/2000")
    for expected in [(1_000, 500), (500, 0)] {
      expect vogue.get("/statements/2027-03").json_at("charges") == charges
      expect progress(move(vogue, "/big/", "/huge/")) == expected
    }

    expect vogue.get("/statements/2027-03").json_at("charges") == charges
    expect first_held(vogue, "/big/") is none
  })
}

// A test counts CPU time in steps, so a request that took more each month would soon be stopped.
test "1,000 of the longest paths can be moved month after month" {
  set_time_limit(120s)
  with_vogue(vogue => {
    file = upload(vogue, "/fox", "a red fox").text_at("file")
    for n in 0..1_000 { _ = adopt(vogue, "/0/{n}".pad_end(1_024, 'x'), file) }
    for n in 0..10 {
      move_clock(31 * day)
      expect progress(move(log_in_at("vogue"), "/{n % 2}/", "/{1 - n % 2}/")) == (1_000, 0)
    }
  })
}

test "whatever fails, a request's files are all at their old paths or all at their new ones" {
  set_time_limit(120s)
  with_files(["/in/x", "/in/y", "/in/z"], vogue => {
    _ = upload(vogue, "/out/y", picture("/in/y"))
    before = held_paths(vogue)
    reply = simulate(() => move(vogue, "/in/", "/out/"))
    has_moved = held_paths(vogue) != before
    if reply.end is :status(200) { expect has_moved }
    if has_moved { expect held_paths(vogue) == ["/out/x", "/out/y", "/out/z"] }

    expect progress(move(vogue, "/in/", "/out/")) == (if has_moved { 0 } else { 3 }, 0)
    for name in ["x", "y", "z"] {
      expect download(vogue, "/out/{name}").body == picture("/in/{name}")
    }
  })
}

test "two copies that are moved onto each other at once leave one" {
  with_files(["/a"], vogue => {
    _ = upload(vogue, "/b", picture("/a"))
    trips = [("/a", "/b"), ("/b", "/a")]
    replies = simulate(only: [], () => tasks.map(trips, ((from, to)) => move(vogue, from, to)))
    expect replies.all(reply => progress(reply) == (1, 0))
    left = held_paths(vogue)
    expect left.size == 1 and download(vogue, left[0]).body == picture("/a")
  })
}

test "a move that races an upload, a release and another move loses nothing" {
  with_files(["/in/x", "/in/y"], vogue => {
    replies = simulate(only: [], () => tasks.map_index(4, task => match task {
      0 => move(vogue, "/in/", "/out/")
      1 => move(vogue, "/in/", "/other/")
      2 => upload(vogue, "/out/y", "a red fox")
      else => release(vogue, "/in/x")
    }))

    went_out = not is_refused(replies[0], "path_taken") and replies[0].int_at("done") > 0
    (folder, is_released) =
      (if went_out { "/out/" } else { "/other/" }, replies[3].int_at("done") == 1)
    expect download(vogue, "{folder}y").body == picture("/in/y")
    expect held_paths(vogue, "/in/").is_empty()
      and held_paths(vogue).has("{folder}x") != is_released
    expect trashed_paths(vogue).has("/in/x") == is_released
    expect replies[2].status() == if went_out { 409 } else { 201 }
    if not went_out { expect download(vogue, "/out/y").body == "a red fox" }
  })
}
