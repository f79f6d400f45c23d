// An upload replaces the stored copy of a picture, and so repairs one that is damaged.
import tasks
import server/scenarios {
  TestClient, becomes_true, count_files_containing, kill, power_loss, read_file_bytes, remove_file,
  start, wait, write_file,
}
import ./replies { charged, held_paths, is_refused, used }
import ./requests {
  adopt, download, empty_trash, read_as_boss, release, restore, set_allowance, upload,
}
import ./set_up { cover, editor_of, go_to, with_vogue }

with scenarios

type Damage = cut_short | removed | altered

// Damages every stored file, so most scenes store only the cover. Cutting leaves 1,000 bytes.
fn damage_copy(damage: Damage) {
  wait(1s)
  paths = scenarios.main_host().edit_disk(disk => disk.files.keys())
  for path in paths.filter(it => it.contains("/blobs/") and not it.contains("/blobs/-")) {
    var bytes = read_file_bytes(path) else continue
    match damage {
      :cut_short => write_file(path, bytes.first_items(1_000))
      :removed => remove_file(path)
      :altered => {
        for at in 500..504 { bytes[at] = '?' }
        write_file(path, bytes)
      }
    }
  }
}

fn has_one_copy() -> Bool {
  becomes_true(1m, () => count_files_containing("a cover!") == 1)
}

fn expect_whole(editor: TestClient) {
  for path in held_paths(editor) {
    reply = download(editor, path)
    expect reply.status() == 200 and reply.body == cover
  }
}

test "an upload repairs a damaged picture for every title, and changes no charge" {
  damage = each(Damage.all)
  with_vogue(vogue => {
    (elle, wired) = (editor_of("elle"), editor_of("wired"))
    file = upload(vogue, "/a.jpg", cover).text_at("file")
    _ = adopt(elle, "/e.jpg", file)
    damage_copy(damage)
    expect download(vogue, "/a.jpg").status() == 503
    expect upload(wired, "/w.jpg", cover).status() == 201
    for _ in 0..2 {
      for (editor, path) in [(vogue, "/a.jpg"), (elle, "/e.jpg"), (wired, "/w.jpg")] {
        expect download(editor, path).status() == 200 and download(editor, path).body == cover
      }

      expect elle.get("/files/{file}").body == cover and has_one_copy()
      kill()
      start([])
    }

    go_to("03-31")
    expect charged(read_as_boss("/statements/2027-03"))
      == "3.10 = elle 1.04, vogue 1.03, wired 1.03"
  })
}

test "an upload at a path that has the picture repairs it, even in the trash, and begins no holding" {
  with_vogue(vogue => {
    elle = editor_of("elle")
    _ = set_allowance("vogue", 1)
    first = upload(vogue, "/a.jpg", cover)
    trashed = adopt(elle, "/e.jpg", first.text_at("file")).text_at("id")
    _ = release(elle, "/")
    damage_copy(:altered)

    again = upload(vogue, "/a.jpg", cover)
    expect again.status() == 200 and again.body == first.body and used(vogue) == 1
    expect restore(elle, [trashed]).status() == 200
    for reply in [download(vogue, "/a.jpg"), download(elle, "/e.jpg")] {
      expect reply.status() == 200 and reply.body == cover
    }
  })
}

test "neither an adoption nor an upload that's refused repairs a picture" {
  with_vogue(vogue => {
    (elle, wired) = (editor_of("elle"), editor_of("wired"))
    file = upload(vogue, "/a.jpg", cover).text_at("file")
    _ = upload(wired, "/w.jpg", "a barn owl")
    _ = set_allowance("elle", 0)
    damage_copy(:cut_short)

    expect adopt(wired, "/x.jpg", file).status() == 201
    expect is_refused(upload(wired, "/w.jpg", cover), "path_taken")
    expect is_refused(upload(elle, "/e.jpg", cover), "allowance_used")
    expect download(vogue, "/a.jpg").status() == 503

    expect upload(wired, "/x.jpg", cover).status() == 200
    expect_whole(vogue)
  })
}

type Incident =
  | upload(at_elle: Bool)
  | adopt(at_elle: Bool)
  | release(at_elle: Bool)
  | empty_trash(at_elle: Bool)
  | damage(Damage)
  | power_loss

type Incidents = List<Incident> where it.size <= 8

test "whatever came before an upload, every title's copy then downloads whole" (
  incidents: Incidents,
  last_is_elle: Bool,
) {
  set_time_limit(120s)
  with_vogue(vogue => {
    editors = Map.of_pairs([(false, vogue), (true, editor_of("elle"))])
    file = upload(vogue, "/a.jpg", cover).text_at("file")
    var is_whole = true
    for incident in incidents + [Incident.upload(last_is_elle), Incident.power_loss] {
      match incident {
        :upload(at_elle) => {
          expect upload(editors[at_elle], "/a.jpg", cover).status() is 200 | 201
          is_whole = true
        }
        :adopt(at_elle) => _ = adopt(editors[at_elle], "/b.jpg", file)
        :release(at_elle) => _ = release(editors[at_elle], "/")
        :empty_trash(at_elle) => _ = empty_trash(editors[at_elle])
        :damage(damage) => {
          damage_copy(damage)
          is_whole = false
        }
        :power_loss => {
          power_loss()
          start([])
        }
      }

      if is_whole {
        for _, editor in editors { expect_whole(editor) }
      }
    }

    expect has_one_copy()
  })
}

test "whatever fails, an upload that's acknowledged has repaired the picture" {
  set_time_limit(120s)
  with_vogue(vogue => {
    _ = upload(vogue, "/a.jpg", cover)
    damage_copy(:altered)
    reply = simulate(() => upload(vogue, "/a.jpg", cover))
    is_acknowledged = reply.end is :status(200)
    lost_power = scenarios.current_failure() is some(:power_loss(_))
    if not is_acknowledged { expect upload(vogue, "/a.jpg", cover).status() == 200 }
    power_loss()
    start([])
    expect_whole(vogue)
    expect becomes_true(1m, () => count_files_containing("????") == 0)

    // The store can leave an unused file behind if the power fails in the middle of any upload.
    if is_acknowledged or not lost_power { expect has_one_copy() }
  })
}

test "an upload that's sent again under its idempotency key repairs the picture too" {
  with_vogue(vogue => {
    keyed = vogue.with_header("idempotency-key", "the-cover-for-march")
    first = upload(keyed, "/a.jpg", cover)
    damage_copy(:removed)
    expect upload(keyed, "/a.jpg", cover).body == first.body
    expect_whole(vogue)

    // A late repeat still doesn't bring back a file that was released.
    _ = release(vogue, "/")
    expect upload(keyed, "/a.jpg", cover).body == first.body
    expect held_paths(vogue).is_empty() and used(vogue) == 1
  })
}

test "a picture downloads whole while other titles upload it again" {
  with_vogue(vogue => {
    (elle, wired) = (editor_of("elle"), editor_of("wired"))
    file = upload(vogue, "/a.jpg", cover).text_at("file")
    replies = simulate(only: [], () => tasks.map_index(4, task => match task {
      0 => upload(elle, "/e.jpg", cover)
      1 => upload(wired, "/w.jpg", cover)
      2 => download(vogue, "/a.jpg")
      else => vogue.get("/files/{file}")
    }))

    expect replies.map(reply => reply.status()) == [201, 201, 200, 200]
    expect replies[2..].all(reply => reply.body == cover) and has_one_copy()
  })
}
