// Sends a picture's stored copy, whether it was asked for by path or by hash.
import server/attachments
import server/http { Request }
import ./state { database }

// An upload may replace `file` before it's opened, and then the new copy is sent.
pub fn send(request: Request, file: attachments.File, name: Str, edit out: http.Stream) {
  folder = database.upload_folder()
  var stored = copy file
  loop {
    attachments.send(request, folder, stored, "application/octet-stream", name, edit out) catch e {
      latest = copy (database.state().contents.get(file.sha256) else fail e)
      if latest == stored or out.status() != 0 { fail e }
      stored = latest
      continue
    }

    return
  }
}
