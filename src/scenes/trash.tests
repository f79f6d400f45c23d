// Releasing files, and restoring or deleting them from the trash.
import tasks
import server/scenarios { count_files_containing, day, hour, wait }
import ./replies { held_paths, is_refused, listed, progress, trashed_paths }
import ./requests { adopt, empty_trash, log_in_at, move, release, restore, set_allowance, upload }
import ./set_up { cover, editor_of, go_to, with_files, with_server, with_vogue }

with scenarios

test "a released folder can be restored, all or nothing, and only by its title" {
  with_server(() => {
    (vogue, wired) = (editor_of("vogue"), editor_of("wired"))
    ids = [upload(vogue, "/a/1", "one").text_at("id"), upload(vogue, "/a/2", "two").text_at("id")]
    expect release(vogue, "/a/").int_at("done") == 2
    expect vogue.get("/titles/vogue/files/a/1").status() == 404
    expect vogue.get("/titles/vogue/trash").int_at("holdings.size") == 2
    expect restore(wired, ids).status() == 404

    expect upload(vogue, "/a/2", "new").status() == 201
    expect restore(vogue, ids).status() == 409
    expect held_paths(vogue) == ["/a/2"]

    expect release(vogue, "/a/2").int_at("done") == 1
    expect restore(vogue, ids).status() == 200
    expect vogue.get("/titles/vogue/files/a/2").body == "two"
    expect restore(vogue, ids).status() == 404
  })
}

test "the trash keeps its paths through a move, and a file is restored to where it was released" {
  with_files(["/old/k.jpg", "/old/t.jpg"], vogue => {
    _ = release(vogue, "/old/t.jpg")
    expect progress(move(vogue, "/old/", "/new/")) == (1, 0)
    expect trashed_paths(vogue) == ["/old/t.jpg"]

    _ = release(vogue, "/new/")
    expect restore(vogue, listed(vogue.get("/titles/vogue/trash"), "holdings", ["id"])).status()
      == 200
    expect held_paths(vogue) == ["/new/k.jpg", "/old/t.jpg"]
  })
}

test "trash expires while a used allowance blocks its restore, unless that's raised in time" {
  is_raised = each(false, true)
  with_vogue(vogue => {
    _ = set_allowance("vogue", 1)
    id = upload(vogue, "/a.jpg", cover).text_at("id")
    _ = release(vogue, "/a.jpg")
    expect is_refused(restore(vogue, [id]), "allowance_used")

    go_to(if is_raised { "03-30" } else { "04-01" })
    if is_raised { _ = set_allowance("vogue", 2) }
    expect restore(log_in_at("vogue"), [id]).status() == if is_raised { 200 } else { 404 }
  })
}

test "a file is deleted only once no title holds it or has it in the trash" {
  with_server(() => {
    (vogue, wired) = (editor_of("vogue"), editor_of("wired"))
    for editor in [vogue, wired] { _ = upload(editor, "/fox", "a red fox") }
    _ = release(vogue, "/")
    expect vogue.delete("/titles/vogue/trash").status() == 400
    expect empty_trash(vogue).int_at("done") == 1
    expect wired.get("/titles/wired/files/fox").body == "a red fox"

    _ = release(wired, "/")
    wait(30 * day - hour)
    expect count_files_containing("a red fox") == 1
    wait(2 * hour)
    expect count_files_containing("a red fox") == 0
    expect log_in_at("wired").get("/titles/wired/trash").int_at("holdings.size") == 0
    expect upload(log_in_at("vogue"), "/fox", "a red fox").status() == 201
  })
}

test "a file that's adopted or uploaded while its last holder deletes it isn't lost" {
  with_server(() => {
    (vogue, wired) = (editor_of("vogue"), editor_of("wired"))
    file = upload(vogue, "/fox", "a red fox").text_at("file")
    statuses = simulate(only: [], () => tasks.map_index(3, task => match task {
      0 => adopt(wired, "/adopted", file).status()
      1 => upload(wired, "/uploaded", "a red fox").status()
      else => {
        _ = release(vogue, "/")
        empty_trash(vogue).status()
      }
    }))

    expect statuses == [201, 201, 200] or statuses == [404, 201, 200]
    wait(hour)
    expect held_paths(wired).has("/adopted") == (statuses[0] == 201)
    for path in held_paths(wired) {
      expect wired.get("/titles/wired/files{path}").body == "a red fox"
    }

    expect count_files_containing("a red fox") == 1
  })
}

test "emptying the trash refuses a query that has anything but its path" {
  with_files(["/v/keep.jpg", "/v/R", "/v/&D/x.jpg"], vogue => {
    _ = release(vogue, "/")
    for query in [
      "path=/v/&D/", "path=/v/R&D/", "path=/v/&", "path=/v/&dry_run=true", "limit=1&path=/v/",
    ] {
      expect (query, vogue.delete("/titles/vogue/trash?{query}").status()) == (query, 400)
      expect trashed_paths(vogue).size == 3
    }

    // Other routes ignore what they don't know.
    expect vogue.get("/titles/vogue/trash?path=/v/&D/").int_at("holdings.size") == 3
    expect vogue.delete("/titles/vogue/trash?path=/v/%26D/").int_at("done") == 1
    expect trashed_paths(vogue) == ["/v/R", "/v/keep.jpg"]
  })
}

test "a plus in the path to empty is a space, unless it's escaped" {
  with_vogue(vogue => {
    for path in ["/v/a%2Bb/1", "/v/a%20b/1"] { _ = upload(vogue, path, cover) }
    _ = release(vogue, "/")
    expect trashed_paths(vogue) == ["/v/a b/1", "/v/a+b/1"]

    expect vogue.delete("/titles/vogue/trash?path=/v/a+b/").int_at("done") == 1
    expect trashed_paths(vogue) == ["/v/a+b/1"]
    expect vogue.delete("/titles/vogue/trash?path=/v/a%2Bb/").int_at("done") == 1
    expect trashed_paths(vogue).is_empty()
  })
}

fn folder_names(length: Int) -> List<Text> {
  if length == 0 { return ["z"] }
  starts: List<Text> = ["a", "a/", "&", "=", ";", "?", "path=/"]
  folder_names(length - 1).flat_map(name => starts.map(start => start + name))
}

test "whatever a folder is called, and escaped or not, emptying it deletes nothing outside it" {
  set_time_limit(120s)
  others: List<Text> = ["/v/a", "/v/a/keep", "/v/keep"]
  with_files(others, vogue => {
    file = upload(vogue, "/fox", "a red fox").text_at("file")
    _ = release(vogue, "/v/")
    for name in folder_names(1) + folder_names(2) + folder_names(3) {
      _ = adopt(vogue, "/v/{name}/x", file)
      _ = release(vogue, "/v/")
      reply = vogue.delete("/titles/vogue/trash?path=/v/{name}/")
      expect (name, trashed_paths(vogue).filter(path => others.has(path))) == (name, others)
      expect reply.status() == if name.contains("&") { 400 } else { 200 }

      escaped = vogue.delete("/titles/vogue/trash?path=/v/{name.percent_encode()}/")
      expect escaped.int_at("done") == if reply.status() == 400 { 1 } else { 0 }
    }

    expect trashed_paths(vogue) == others
  })
}
