// How many holdings a title may begin in a month.
import tasks
import server/scenarios { becomes_true, count_files_containing, day, kill, move_clock, start }
import ./replies { held_paths, is_refused, progress, used }
import ./requests {
  adopt, allowance, close, empty_trash, log_in, log_in_at, move, release, restore, set_allowance,
  upload,
}
import ./set_up { editor_of, go_to, pass_march, set_clock, with_files, with_server }

with scenarios

test "only an administrator sets an allowance, and a low one takes nothing away" {
  with_server(() => {
    (vogue, elle, boss) = (editor_of("vogue"), editor_of("elle"), log_in("boss"))
    for reader in [vogue, boss] {
      expect reader.get("/titles/vogue/allowance").body == `{"holdings_per_month":100000,"used":0}`
    }

    expect vogue.put("/titles/vogue/allowance", `{"holdings_per_month":5}`).status() == 403
    expect elle.get("/titles/vogue/allowance").status() == 403
    for holdings in [-1, 10_000_001] { expect set_allowance("vogue", holdings).status() == 400 }
    expect set_allowance("vogue", 10_000_000).status() == 200
    expect set_allowance("wired", 5).status() == 404
    expect boss.get("/titles/wired/allowance").status() == 404

    file = upload(vogue, "/fox", "fox").text_at("file")
    _ = upload(vogue, "/owl", "owl")
    expect set_allowance("vogue", 0).body == `{"holdings_per_month":0,"used":2}`
    expect is_refused(adopt(vogue, "/new", file), "allowance_used")
    for name in ["fox", "owl"] { expect vogue.get("/titles/vogue/files/{name}").body == name }
    expect release(vogue, "/").int_at("done") == 2 and empty_trash(vogue).int_at("done") == 2
    expect used(vogue) == 2
  })
}

test "every new holding uses the month's allowance, and nothing gives it back" {
  with_server(() => {
    set_clock("2027-03-20T12:00:00Z")
    (vogue, elle) = (editor_of("vogue"), editor_of("elle"))
    expect set_allowance("vogue", 3).body == `{"holdings_per_month":3,"used":0}`
    first = upload(vogue, "/a/1", "a red fox")
    ids = [first.text_at("id"), adopt(vogue, "/a/2", first.text_at("file")).text_at("id")]
    _ = release(vogue, "/a/")
    expect used(vogue) == 2

    expect is_refused(restore(vogue, ids), "allowance_used")
    expect vogue.get("/titles/vogue/trash").int_at("holdings.size") == 2 and used(vogue) == 2
    expect restore(vogue, ids[..1]).status() == 200 and used(vogue) == 3
    expect upload(vogue, "/a/1", "a red fox").status() == 200
    expect is_refused(upload(vogue, "/b", "a barn owl"), "allowance_used")
    expect vogue.get("/files").int_at("files.size") == 1
    expect becomes_true(1m, () => count_files_containing("a barn owl") == 0)
    expect upload(elle, "/b", "a barn owl").status() == 201

    kill()
    start([])
    set_clock("2027-03-31T23:59:59Z")
    expect used(vogue) == 3 and is_refused(restore(vogue, ids[1..]), "allowance_used")
    set_clock("2027-04-01T00:00:00Z")
    expect allowance(vogue).body == `{"holdings_per_month":3,"used":0}`
    expect restore(vogue, ids[1..]).status() == 200
  })
}

test "a request that begins no holding is answered as usual when the allowance is used up" {
  with_server(() => {
    vogue = editor_of("vogue")
    ids = ["/fox", "/owl"].map(path => upload(vogue, path, path).text_at("id"))
    _ = release(vogue, "/")
    file = upload(vogue, "/fox", "/fox").text_at("file")
    _ = set_allowance("vogue", 0)

    expect adopt(vogue, "/fox", file).status() == 200
    expect upload(vogue, "/fox", "another").text_at("error") == "path_taken"
    expect restore(vogue, [ids[1], "unknown"]).status() == 404
    expect restore(vogue, ids[..1]).status() == 200
    expect used(vogue) == 3
  })
}

test "a move needs no allowance, and uses none" {
  with_files(["/a/x", "/a/y"], vogue => {
    _ = set_allowance("vogue", 0)
    expect progress(move(vogue, "/a/", "/b/")) == (2, 0) and used(vogue) == 2
    go_to("04-10")
    editor = log_in_at("vogue")
    expect progress(move(editor, "/b/", "/c/")) == (2, 0) and used(editor) == 0
  })
}

test "a clock that's set back into a closed month doesn't bring back its allowance" {
  with_server(() => {
    vogue = pass_march()
    _ = close("2027-03")
    _ = set_allowance("vogue", 2)
    for path in ["/1", "/2"] { expect upload(vogue, path, "x").status() == 201 }
    move_clock(-10 * day)
    expect used(vogue) == 2 and is_refused(upload(vogue, "/3", "x"), "allowance_used")
  })
}

test "simultaneous requests get just the holdings that are left" {
  with_server(() => {
    vogue = editor_of("vogue")
    file = upload(vogue, "/fox", "a red fox").text_at("file")
    trashed = upload(vogue, "/owl", "a barn owl").text_at("id")
    _ = release(vogue, "/owl")
    _ = set_allowance("vogue", 4)
    replies = simulate(only: [], () => tasks.map_index(4, task => match task {
      0 => restore(vogue, [trashed])
      1 => adopt(vogue, "/adopted", file)
      else => upload(vogue, "/{task}", "picture {task}")
    }))

    expect replies.count(reply => reply.status() < 300) == 2
    expect replies.count(reply => is_refused(reply, "allowance_used")) == 2
    expect used(vogue) == 4 and held_paths(vogue).size == 3
  })
}
