// Reads what the server says, in a form that a scene can compare.
import csv
import server/scenarios { Reply, TestClient }
import ./requests { allowance, log_in, read_as_boss }

pub fn is_refused(reply: Reply, code: Str) -> Bool {
  reply.status() == 409 and reply.text_at("error") == code
}

// Gives each item of a list in a reply as those of its fields, with spaces between them.
pub fn listed(reply: Reply, list: Str, fields: [Str]) -> List<Text> {
  List.filled_by(reply.int_at("{list}.size"), i => {
    fields.map(field => reply.text_at("{list}.{i}.{field}")).join(" ")
  })
}

pub fn progress(reply: Reply) -> (Int, Int) { (reply.int_at("done"), reply.int_at("remaining")) }

pub fn held_paths(editor: TestClient, selection: Str = "/") -> List<Text> {
  listed(editor.get("/titles/{editor.name}/holdings?path={selection}"), "holdings", ["path"])
}

pub fn trashed_paths(editor: TestClient) -> List<Text> {
  listed(editor.get("/titles/{editor.name}/trash"), "holdings", ["path"])
}

pub fn used(editor: TestClient) -> Int { allowance(editor).int_at("used") }

// Writes a statement's sum and each title's part of it, as in "0.08 = vogue 0.05, wired 0.03".
fn as_sum(statement: Reply, total: Str, list: Str, part: Str) -> Text {
  parts = listed(statement, list, ["title", part]).map(it => " {it}")
  "{statement.json_at(total)} =" + parts.join(",")
}

pub fn charged(statement: Reply) -> Text { as_sum(statement, "total", "charges", "amount") }

pub fn dues(statement: Reply) -> Text { as_sum(statement, "total_due", "dues", "due") }

// The rows of a statement's CSV, after its byte-order mark and its header.
pub fn lines_of(reply: Reply) -> List<List<Text>> {
  expect reply.bytes().starts_with([0xEF, 0xBB, 0xBF]) and reply.body[3..].starts_with("file,path,")
  rows = csv.rows(reply.body[3..], ',')
  expect rows[0].join(",") == "file,path,size,days_alone,days_shared,days_in_trash,cost,trash_cost"
  rows[1..]
}

pub fn line_paths(title: Str, month: Str) -> List<Text> {
  lines_of(read_as_boss("/statements/{month}/titles/{title}")).map(line => line[1])
}

pub fn lines_for_march() -> List<Text> {
  boss = log_in("boss")
  titles: List<Text> = ["elle", "vogue", "wired"]
  titles.map(title => boss.get("/statements/2027-03/titles/{title}").body)
}

pub fn entered(reply: Reply) -> List<Text> {
  listed(reply, "entries", ["amount", "reference", "billed_in"])
}

pub fn corrections(statement: Reply) -> List<Text> {
  var shown = listed(statement, "corrections", ["month", "reference", "amount"])
  for i in 0..shown.size {
    shown[i].add(" = " + listed(statement, "corrections.{i}.parts", ["title", "amount"]).join(", "))
  }

  shown
}
