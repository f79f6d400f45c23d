// The paths that a file's history shows.
import random
import server/scenarios { Reply }
import ./replies { line_paths, listed }
import ./requests { adopt, close, log_in, log_in_at, move, release, upload }
import ./set_up { cover, editor_of, go_to, picture, set_clock, with_files, with_vogue }

with scenarios

fn paths_of(history: Reply, holding: Int) -> List<Text> {
  listed(history, "holdings.{holding}.paths", ["month", "path"])
}

test "a file's history shows each month's path, but only to its title and administrators" {
  with_vogue(vogue => {
    file = upload(vogue, "/march/a.jpg", cover).text_at("file")
    _ = adopt(editor_of("wired"), "/w.jpg", file)
    go_to("04-10")
    _ = close("2027-03")
    for (from, to) in [("/march/", "/x/"), ("/x/", "/april/")] {
      _ = move(log_in_at("vogue"), from, to)
    }

    go_to("05-05")
    _ = move(log_in_at("vogue"), "/april/", "/may/")
    for reader in [log_in_at("vogue"), log_in("boss")] {
      history = reader.get("/files/{file}/holdings")
      expect history.text_at("holdings.0.path") == "/may/a.jpg"
      expect history.json_at("holdings.0.paths")
        == [
          `[{"month":"2027-03","path":"/march/a.jpg"}`,
          `{"month":"2027-04","path":"/april/a.jpg"}`,
          `{"month":"2027-05","path":"/may/a.jpg"}]`,
        ].join(",")
    }

    for_wired = log_in_at("wired").get("/files/{file}/holdings")
    expect not for_wired.json_at("holdings.0").contains("path")
    expect for_wired.json_at("holdings.1.paths") == `[{"month":"2027-03","path":"/w.jpg"}]`
  })
}

test "a history keeps the first path beside that month's move, and a merged copy's own" {
  with_vogue(vogue => {
    file = upload(vogue, "/in/a.jpg", cover).text_at("file")
    _ = move(vogue, "/in/a.jpg", "/march/a.jpg")
    _ = adopt(vogue, "/b.jpg", file)
    go_to("04-10")
    _ = close("2027-03")
    _ = move(log_in_at("vogue"), "/march/a.jpg", "/b.jpg")

    history = log_in_at("vogue").get("/files/{file}/holdings")
    expect paths_of(history, 0) == ["2027-03 /in/a.jpg", "2027-03 /march/a.jpg", "2027-04 /b.jpg"]
    expect paths_of(history, 1) == ["2027-03 /b.jpg"]
    expect history.text_at("holdings.1.in_trash_until").starts_with("2027-04-10")
  })
}

// The paths that each holding had had by the end of a month, if it had begun.
fn paths_through(history: Reply, month: Str) -> List<List<Text>> {
  List
    .filled_by(history.int_at("holdings.size"), at => paths_of(history, at))
    .map(paths => paths.filter(it => it[..7] <= month))
    .filter(paths => not paths.is_empty())
}

// The clock jumps back and forth, and months are closed in any order.
test "a closed month's paths never change, and its line can be found among them" (seed: u32) {
  set_time_limit(120s)
  with_files(["/0"], uploader => {
    file = uploader.get("/files").text_at("files.0.file")
    var rng = random.new(Int(seed)), vogue = copy uploader, closed = Map<Text, List<List<Text>>>()
    for step in 0..40 {
      (path, month) = ("/{rng.below(3)}", "2027-0{3 + rng.below(2 + step / 10)}")
      match rng.below(10) {
        0 | 1 => _ = adopt(vogue, path, file)
        2 => _ = upload(vogue, path, picture("/0"))
        3 => _ = release(vogue, path)
        4 | 5 => {
          set_clock("{month}-15T12:00:00Z")
          vogue = log_in_at("vogue")
        }
        6 => if close(month).status() == 200 and not closed.has(month) {
          closed[month] = paths_through(vogue.get("/files/{file}/holdings"), month)
          for line in line_paths("vogue", month) {
            expect closed[month].any(paths => paths[paths.size - 1].ends_with(" {line}"))
          }
        }
        else => _ = move(vogue, path, "/{rng.below(3)}")
      }

      history = vogue.get("/files/{file}/holdings")
      for earlier, paths in closed { expect paths_through(history, earlier) == paths }
      for at in 0..history.int_at("holdings.size") {
        months = listed(history, "holdings.{at}.paths", ["month"])
        expect months[0] == history.text_at("holdings.{at}.since")[..7] and months.is_sorted()
        expect Set.of(months[1..]).size == months.size - 1
        expect history.text_at("holdings.{at}.paths.{months.size - 1}.path")
          == history.text_at("holdings.{at}.path")
      }
    }
  })
}
