// How scenes begin. Each runs the real server on a simulated network, disk and clock, from 1 March
// 2027.
import json
import time
import server/scenarios { TestClient, as_user, checkpoint, day, move_clock, wait }
import /src/main as program
import ./requests { close, log_in, log_in_at, send_login, set_tariff, upload }

pub const boss_settings: List<Text> = ["ADMIN_NAME=boss", "ADMIN_PASSWORD=boss password"]

pub fn with_server(scene: fn()) { scenarios.run(program.main, settings: boss_settings, scene) }

// Adds a title, and returns its one editor.
pub fn editor_of(title: Str) -> TestClient {
  boss = log_in("boss")
  expect boss.post("/titles", json.object().put("id", title).put("name", title).finish()).status()
    == 201
  joined = send_login("/join", "{title}-editor")
  expect boss.put("/titles/{title}/editors/{joined.text_at("id")}", "").status() == 204
  as_user(title).with_login(joined)
}

pub fn set_clock(to: Str) {
  moment = time.parse(to) else panic("that's a time")
  move_clock(moment - Moment.from_ms(checkpoint().at))
}

// Sets the clock to noon on a day of 2027, such as "04-10".
pub fn go_to(date: Str) { set_clock("2027-{date}T12:00:00Z") }

// At this price, 10,000 bytes cost 1.00 a month, and 3,100 cost a cent a day in March.
pub const flat_tariff = `{"tiers":[{"from_bytes":0,"price":100000}]}`

// A file's contents, which are its name over and over.
pub fn picture(name: Str, bytes: Size = 10_000) -> Text {
  "{name} ".repeat(bytes.ceil_div(name.size + 1))[..bytes]
}

pub const cover = picture("a cover!", 31_000)

// The flat price applies from March, and the scene gets Vogue's editor.
pub fn with_vogue(scene: fn(TestClient)) {
  with_server(() => {
    _ = set_tariff("2027-03", flat_tariff)
    scene(editor_of("vogue"))
  })
}

// The same, and Vogue has `picture(path)` at each path.
pub fn with_files(paths: [Text], scene: fn(TestClient)) {
  with_vogue(vogue => {
    for path in paths { expect upload(vogue, path, picture(path)).status() == 201 }
    scene(vogue)
  })
}

// Has Vogue hold a picture for all of March, and stops on 1 April.
pub fn pass_march() -> TestClient {
  _ = set_tariff("2027-01", flat_tariff)
  _ = upload(editor_of("vogue"), "/fox", picture("fox", 3_100))
  expect close("2027-03").text_at("error") == "not_over"
  wait(31 * day)
  log_in_at("vogue")
}

pub const equal_sizes = [10_000; 3]

// From 1 March, Elle, Vogue and Wired each hold a file. At 10,000 bytes, it costs 1.00 a month.
pub fn add_three_titles(sizes: [Int]) {
  _ = set_tariff("2027-03", flat_tariff)
  for at, title in ["elle", "vogue", "wired"] {
    expect upload(editor_of(title), "/cover", picture(title, sizes[at])).status() == 201
  }
}

pub fn with_three_titles(sizes: [Int], scene: fn()) {
  with_server(() => {
    add_three_titles(sizes)
    scene()
  })
}
