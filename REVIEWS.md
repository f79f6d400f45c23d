# Reviews

## 2027-01-09, at cd6a93a

This review looked where the one below didn't. Nothing in it lost data or gave a wrong amount.

### Bug: a valid upload can get 500 while a large folder expires from the trash

**Input.** Vogue uploads 90,000 small files under `/archive/`, which is within the default allowance,
and releases the folder. Thirty days later, as the trash expires, it uploads a new file of a few bytes
at a free path every 0.3 s. Nothing else is using the server.

**The right answer.** 201, since the upload is valid and expiry is the server's own routine work. If the
server has to hold it off, that's a wait, or a 503 that says to try again.

**What it did.** An upload hung for 5 s, and then got 500 `unsure`, with no `Retry-After`: "this needs
more CPU time than a request's limit of 250 ms: it may have been done, so check before you try again".
The file wasn't stored. It depends on timing. I saw it in one of two runs with 90,000 files, and in all
three with 150,000 to 300,000, but not with 20,000. Other uploads waited up to 20 s, and all was well
again within a minute. Deleting up to 400,000 files by hand caused only a wait.

It also strikes a title whose own trash is empty. Elle adopted 150,000 of Vogue's files, Vogue deleted
its copies, and Elle released its own. When Elle's trash expired, 4 of Vogue's 79 uploads got 500, and
all of Elle's went through at once.

### For the owner to decide

1. **The bill stops working before the memory is full.** README.md says only that an open statement
   needs more memory while it runs. With `STET_MEMORY=400M`, the open statement got 503 at 200,000
   files, but uploads were accepted up to 231,000. By then a preview got 503 too. Closing the month got
   500 `unsure`, even after a restart, and worked with 800M.
2. **Emptying the trash ignores a parameter that it doesn't know.** So if a folder's name begins with
   `&` and the caller doesn't escape it, its parent is emptied for good.
   `DELETE /titles/vogue/trash?path=/v/&D/` deleted all seven files in the trash under `/v/`, none of
   which was in `/v/&D/`. A release with an unknown field in its body gets 400.

### Tried, with nothing wrong

All of this was on the built server, with its clock shifted where months had to pass.

- Upgrades from real builds of 5cf49f1, 7177508 and cf0d818, in turn and directly, after clean stops and
  kills. No closed statement or CSV changed by a byte, old months could be corrected, and old files
  could be moved and downloaded. The build before moves refused the newer data, and left it usable.
- Forty titles with 4 million files. With a holding for each, an open statement took 9 s, closing 14 s
  and a preview 40 s. With 8 million holdings, a preview of one file took 76 s. With 12 million, closing
  took 52 s, and the server reached 15 GB.
- Forty previews and statements at once on 370,000 holdings, with 1 GB and with 2 GB. Some got 503, and
  uploads carried on. Sixty simultaneous transfers of 200 MiB, each way.
- Closing a month, uploading the same pictures again and killing the server, all while 200,000 files
  expired. Every acknowledged upload could be downloaded, and no stray file was left on disk.
- Partial, compressed, chunked and empty uploads, resumed downloads, paging through one path that's in
  the trash seven times, and another title's cursor. Uploads, adoptions and downloads agreed on 8,000
  random paths of dots, escapes and separators.
- A password changed during an upload, a repeat under an idempotency key after a dismissal or an
  editor's removal, a dismissed `ADMIN_NAME` in other capitals, and a second server on the same data.

I didn't try backups, whose guide isn't in this copy of Stet.

## 2027-01-09, at a6e156a

### Bug: a good upload is accepted and thrown away if the stored copy is damaged

**Input.** Vogue uploads 300,000 random bytes at `/a.jpg`. Cut its file in `data/blobs/` to 1,000
bytes, as a disk fault or a bad restore might. Downloading it now gets 503, and the log says that it's
damaged. Vogue uploads the same bytes at `/a.jpg` again, and Wired uploads them at `/w.jpg`.

**The right answer.** A picture whose upload is acknowledged can be downloaded, or else the upload is
refused. Wired sent every byte, after the damage, and may delete its own copy once it's told that the
library has it. Rule 6 in NOTES.md says that a file is never lost while a title holds it.

**What it did.** Vogue got 200 and Wired 201, but neither upload was kept, and the disk had only the
1,000 bytes. Downloads got 503 by either path and by hash, and still did after a restart. Both titles
were billed for the file. An upload worked only once every title had released the file and deleted it
from the trash, so a copy in another title's trash is enough to lose one. It's the same if the stored
file is removed, or has four bytes changed. I saw no damage that the server itself caused.

### For the owner to decide

README.md or NOTES.md allows each of these. I tried them all, the first two on a simulated disk.

1. **On a full disk, two titles can't delete a file that both have in the trash.** Each gets 507 for
   it, since neither deletion frees it alone.
2. **On a full disk, a move gets 507,** though the ticket says that it should just go through.
3. **A title that has used its allowance can lose a picture that it released by mistake.** With an
   allowance of 1, I uploaded and released a file on 1 March. Restoring it got 409 `allowance_used`,
   and on 1 April, 404, as the trash had expired. An administrator has to raise the allowance in time.
4. **A folder can be left half moved.** With 1,001 files in `/big/` and another file at the last one's
   new path, the first request moved 1,000, and the second got 409 `path_taken`. The reply doesn't say
   which path is taken.
5. **A statement line can show a path that's gone.** I uploaded `/keep/a`, adopted it at `/tmp/a`, and
   released and deleted `/tmp/` that day. The month's line had `/tmp/a`, with 31 days held. So the
   editor isn't shown the copy that they're paying for.
6. **A file's history forgets old paths.** After March was closed, moving `/keep/` to `/k2/` left no
   `/keep/a` in the history. Rule 4 says that the history behind a closed statement never changes,
   which is true only of its titles and times.
7. **A month with very many corrections can't be closed.** With 1,000 titles whose ids had 64 bytes,
   and 1,200 corrections, closing got 413. No route takes a correction back.

Also, a path with a direction mark (U+200E or U+200F), which Hebrew and Arabic file names can have,
or with U+2028 gets 400. NOTES.md rules out only control characters.

### Tried, with nothing wrong

All of this was on the built server, with its clock shifted where months had to pass.

- Twenty random histories of 700 steps, over 7 to 21 months, against a model of my own. They had
  uploads, adoptions, moves, merges, trash, tiers, closings, invoices, corrections and kills. Charges,
  dues, lines, paths and downloads all agreed, and no closed statement or CSV changed by a byte.
- 37 odd paths, by upload, move, listing and download. Months from 0000-01 to 9999-12, odd amounts,
  and paging while the page's last file is moved or released.
- A stranger on every route that reads, an editor removed during an upload, a reused idempotency key,
  20 uploads racing for an allowance, an upload cut short, and a file deleted during its download.
- An upload and a download that each took over five minutes.
- Moving, merging, releasing and deleting 1,000 long paths at a time. With 250,000 holdings, a
  statement, its lines and a preview each took under a second. With 500,000 files in the trash,
  `GET /files` took 0.3 s. Just after a title deleted 149,000 files, its next upload waited 9 s.
