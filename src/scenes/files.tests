// Uploading, adopting and listing files, and the paths that they may have.
import json
import tasks
import server/scenarios { TestClient, becomes_true, count_files_containing, power_loss, start }
import ./replies { held_paths, listed, used }
import ./requests { adopt, empty_trash, move, release, sign_up, upload }
import ./set_up { cover, editor_of, with_server, with_vogue }

with scenarios

test "the same bytes are stored once, whoever uploads them" {
  with_server(() => {
    (vogue, wired) = (editor_of("vogue"), editor_of("wired"))
    first = upload(vogue, "/a.jpg", "a red fox")
    second = upload(wired, "/zoo/fox%201.jpg", "a red fox")
    expect first.status() == 201 and second.status() == 201
    expect first.text_at("file") == second.text_at("file")
    expect becomes_true(1m, () => count_files_containing("a red fox") == 1)

    power_loss()
    start([])
    expect wired.get("/titles/wired/files/zoo/fox%201.jpg").body == "a red fox"
    expect held_paths(wired) == ["/zoo/fox 1.jpg"]
    expect vogue.get("/titles/wired/files/zoo/fox%201.jpg").status() == 403
    expect vogue.put("/titles/wired/files/b.jpg", "b", :bytes).status() == 403
  })
}

test "an upload can be repeated, but doesn't replace another file" {
  with_server(() => {
    vogue = editor_of("vogue")
    expect upload(vogue, "/a.jpg", "one").status() == 201
    expect upload(vogue, "/a.jpg", "one").status() == 200
    expect upload(vogue, "/a.jpg", "two").status() == 409
    expect upload(vogue, "/a/", "two").status() == 400
    expect vogue.get("/titles/vogue/files/a.jpg").body == "one"
  })
}

test "a late repeat under an idempotency key doesn't put a moved file back" {
  with_vogue(vogue => {
    keyed = vogue.with_header("idempotency-key", "the-cover-for-march")
    first = upload(keyed, "/a.jpg", cover)
    _ = move(vogue, "/a.jpg", "/b.jpg")

    again = upload(keyed, "/a.jpg", cover)
    expect again.status() == 201 and again.body == first.body
    expect again.header("x-already-done") == "1"
    expect held_paths(vogue) == ["/b.jpg"] and used(vogue) == 1
  })
}

test "whatever fails, an acknowledged upload is kept, and a retry doesn't hold it twice" {
  set_time_limit(120s)
  with_server(() => {
    editors = [editor_of("vogue"), editor_of("wired")]
    replies = simulate(() => tasks.map(editors, editor => upload(editor, "/fox", "a red fox")))
    for at, editor in editors {
      if replies[at].end is :status(201) {
        expect upload(editor, "/fox", "a red fox").status() == 200
      }

      file = upload(editor, "/fox", "a red fox").text_at("file")
      expect editor.get("/titles/{editor.name}/files/fox").body == "a red fox"
      if at == 1 {
        expect editor.get("/files/{file}/holdings").int_at("holdings.size") == 2
      }
    }
  })
}

test "a title adopts another's file, and the file's history outlasts it" {
  with_server(() => {
    (vogue, wired) = (editor_of("vogue"), editor_of("wired"))
    file = upload(vogue, "/secret-issue/fox", "a red fox").text_at("file")
    expect sign_up("stranger").get("/files/{file}").status() == 403
    expect wired.get("/files/{file}").body == "a red fox"
    for path in ["/fox", "/zoo/fox"] { expect adopt(wired, path, file).status() == 201 }
    expect wired.get("/files").json_at("files.0.holders") == `["vogue","wired"]`

    for editor in [vogue, wired] { _ = release(editor, "/") }
    expect wired.get("/files").int_at("files.size") == 0
    expect wired.get("/files/{file}").status() == 404
    expect adopt(wired, "/fox", file).status() == 404

    for editor in [vogue, wired] { _ = empty_trash(editor) }
    history = wired.get("/files/{file}/holdings")
    expect history.int_at("holdings.size") == 3 and history.text_at("holdings.0.title") == "vogue"
    expect history.contains("/zoo/fox") and not history.contains("secret-issue")
  })
}

test "a folder has its subfolders, but not the names that only start like it" {
  with_server(() => {
    vogue = editor_of("vogue")
    for path in ["/a", "/a/1", "/a/b/2", "/ab/3"] { _ = upload(vogue, path, "x") }
    _ = upload(editor_of("vogue-uk"), "/a/4", "x")
    expect held_paths(vogue, "/a/") == ["/a/1", "/a/b/2"]
    expect held_paths(vogue, "/a") == ["/a"]
    expect held_paths(vogue).size == 4

    next = vogue.get("/titles/vogue/holdings?limit=3").text_at("next")
    expect vogue.get("/titles/vogue/holdings?from={next}").text_at("holdings.0.path") == "/ab/3"
  })
}

// Follows `next` to the end of a list, two at a time, and gives the files on each page.
fn pages_of(editor: TestClient, route: Str, list: Str) -> List<List<Text>> {
  var pages = List<List<Text>>(), from = ""
  loop {
    page = editor.get("{route}?limit=2&from={from}")
    pages.push(listed(page, list, ["file"]))
    from = json.parse(page.body).at("next").opt_text() else return pages
  }
}

test "the trash and the library's files are listed a page at a time" {
  with_vogue(vogue => {
    trashed = ["one", "two", "three"].map(contents => {
      file = upload(vogue, "/a", contents).text_at("file")
      _ = release(vogue, "/a")
      file
    })

    kept = ["four", "five", "six"].map(name => upload(vogue, "/{name}", name).text_at("file"))
    expect pages_of(vogue, "/titles/vogue/trash", "holdings")
      == [[trashed[0], trashed[1]], [trashed[2]]]
    expect pages_of(vogue, "/files", "files") == [[kept[0], kept[1]], [kept[2]]]
  })
}

test "a file can't be adopted at a path that no download could name" {
  with_server(() => {
    vogue = editor_of("vogue")
    file = upload(vogue, "/fox", "a red fox").text_at("file")
    expect vogue.get("/titles/vogue/files/a%5C..%5Cfox").status() == 400
    expect adopt(vogue, `/a\..\fox`, file).status() == 400
  })
}

fn spellings(length: Int) -> List<Text> {
  if length == 0 { return ["/"] }
  characters: List<Text> = ["a", ".", "/", `\`, ";"]
  spellings(length - 1).flat_map(path => characters.map(next => path + next))
}

test "an adoption and an upload take the same paths, and each can be downloaded" {
  set_time_limit(120s)
  with_server(() => {
    (vogue, wired) = (editor_of("vogue"), editor_of("wired"))
    file = upload(vogue, "/fox", "a red fox").text_at("file")
    for path in spellings(1) + spellings(2) + spellings(3) + spellings(4) {
      in_url = path.replace(`\`, "%5C").replace(";", "%3B")
      status = adopt(wired, path, file).status()
      expect (path, status) == (path, upload(vogue, in_url, "a red fox").status())
      if status == 201 {
        expect wired.get("/titles/wired/files{in_url}").body == "a red fox"
      }
    }
  })
}

test "a path can have a joiner, but not a direction mark or a line separator" {
  (character, is_allowed) = each(
    ("\u{200e}", false),
    ("\u{200f}", false),
    ("\u{61c}", false),
    ("\u{202e}", false),
    ("\u{2028}", false),
    ("\u{200d}", true),
  )

  with_vogue(vogue => {
    file = upload(vogue, "/a.jpg", cover).text_at("file")
    statuses = [
      upload(vogue, "/up{character.percent_encode()}loaded.jpg", cover).status(),
      adopt(vogue, "/ad{character}opted.jpg", file).status(),
      move(vogue, "/a.jpg", "/mo{character}ved.jpg").status(),
    ]

    expect statuses == if is_allowed { [201, 201, 200] } else { [400, 400, 400] }
  })
}
