# Reviews

## 2027-01-09, at a6e156a

### Bug: a good upload is accepted and thrown away if the stored copy is damaged

**Input.** Vogue uploads 300,000 random bytes at `/a.jpg`. Cut its file in `data/blobs/` to 1,000
bytes, as a disk fault or a bad restore might. Downloading it now gets 503, and the log says that it's
damaged. Vogue uploads the same bytes at `/a.jpg` again, and Wired uploads them at `/w.jpg`.

**The right answer.** A picture whose upload is acknowledged can be downloaded, or else the upload is
refused. Wired sent every byte, after the damage, and may delete its own copy once it's told that the
library has it. Rule 6 in NOTES.md says that a file is never lost while a title holds it.

**What it did.** Vogue got 200 and Wired 201, but neither upload was kept, and the disk had only the
1,000 bytes. Downloads got 503 by either path and by hash, and still did after a restart. Both titles
were billed for the file. An upload worked only once every title had released the file and deleted it
from the trash, so a copy in another title's trash is enough to lose one. It's the same if the stored
file is removed, or has four bytes changed. I saw no damage that the server itself caused.

### For the owner to decide

README.md or NOTES.md allows each of these. I tried them all, the first two on a simulated disk.

1. **On a full disk, two titles can't delete a file that both have in the trash.** Each gets 507 for
   it, since neither deletion frees it alone.
2. **On a full disk, a move gets 507,** though the ticket says that it should just go through.
3. **A title that has used its allowance can lose a picture that it released by mistake.** With an
   allowance of 1, I uploaded and released a file on 1 March. Restoring it got 409 `allowance_used`,
   and on 1 April, 404, as the trash had expired. An administrator has to raise the allowance in time.
4. **A folder can be left half moved.** With 1,001 files in `/big/` and another file at the last one's
   new path, the first request moved 1,000, and the second got 409 `path_taken`. The reply doesn't say
   which path is taken.
5. **A statement line can show a path that's gone.** I uploaded `/keep/a`, adopted it at `/tmp/a`, and
   released and deleted `/tmp/` that day. The month's line had `/tmp/a`, with 31 days held. So the
   editor isn't shown the copy that they're paying for.
6. **A file's history forgets old paths.** After March was closed, moving `/keep/` to `/k2/` left no
   `/keep/a` in the history. Rule 4 says that the history behind a closed statement never changes,
   which is true only of its titles and times.
7. **A month with very many corrections can't be closed.** With 1,000 titles whose ids had 64 bytes,
   and 1,200 corrections, closing got 413. No route takes a correction back.

Also, a path with a direction mark (U+200E or U+200F), which Hebrew and Arabic file names can have,
or with U+2028 gets 400. NOTES.md rules out only control characters.

### Tried, with nothing wrong

All of this was on the built server, with its clock shifted where months had to pass.

- Twenty random histories of 700 steps, over 7 to 21 months, against a model of my own. They had
  uploads, adoptions, moves, merges, trash, tiers, closings, invoices, corrections and kills. Charges,
  dues, lines, paths and downloads all agreed, and no closed statement or CSV changed by a byte.
- 37 odd paths, by upload, move, listing and download. Months from 0000-01 to 9999-12, odd amounts,
  and paging while the page's last file is moved or released.
- A stranger on every route that reads, an editor removed during an upload, a reused idempotency key,
  20 uploads racing for an allowance, an upload cut short, and a file deleted during its download.
- An upload and a download that each took over five minutes.
- Moving, merging, releasing and deleting 1,000 long paths at a time. With 250,000 holdings, a
  statement, its lines and a preview each took under a second. With 500,000 files in the trash,
  `GET /files` took 0.3 s. Just after a title deleted 149,000 files, its next upload waited 9 s.
