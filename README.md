# Picture library

An HTTP service that keeps one copy of the files that a group's magazines share, and divides the
storage bill among them by who held each file, and when.

## Running it

Build it with `stet build`, and start it with a first administrator. It listens on `HOST` and `PORT`
(127.0.0.1:8080), and keeps its data in the folder `DATA` (data).

    ADMIN_NAME=boss ADMIN_PASSWORD='a long password' tmp/main

Then, in another shell:

    url=127.0.0.1:8080 month=$(date -u +%Y-%m)
    field() { python3 -c "import json, sys; print(json.load(sys.stdin)['$1'])"; }
    boss="Authorization: Bearer $(curl -s $url/login --json '{"name":"boss","password":"a long password"}' | field token)"
    joined=$(curl -s $url/join --json '{"name":"ann","password":"another long one"}')
    ann="Authorization: Bearer $(echo "$joined" | field token)"

    curl -H "$boss" $url/titles --json '{"id":"vogue","name":"Vogue"}'
    curl -H "$boss" -X PUT $url/titles/vogue/editors/$(echo "$joined" | field id)
    curl -H "$boss" -X PUT $url/tariffs/$month --json \
      '{"tiers":[{"from_bytes":0,"price":0.023},{"from_bytes":50000000000000,"price":0.022}]}'

    curl -H "$ann" -T README.md $url/titles/vogue/files/spring/notes.md
    curl -H "$ann" "$url/titles/vogue/release-preview?path=/spring/"
    curl -H "$ann" $url/statements/$month
    curl -H "$ann" $url/statements/$month/titles/vogue

Statements that the first release closed are upgraded as they're read, and show what they always did.
That release can't read the new form, so going back to it takes a backup. So does going back to any
release without allowances, once one has been set, without invoices, once one has been entered or
another month has been closed, or without moves, once a file has been moved.

## How the bill is divided

1. **A day's cost** is the tariff's price for all the bytes stored that day, over the number of days
   in the month. A price is in dollars for 10^9 bytes for a month, and each tier prices only the
   bytes that fall in it. The month's total is the sum of its days, with half a cent rounded up.
2. **A file's part** of that goes by its size, so everyone shares the volume discount, and one title's
   deletions can raise the others' price.
3. **Its holders pay equal shares.** A title that held it at any moment of the day (UTC) counts once,
   in however many folders and whoever uploaded it. If there were none, the titles that had it in their
   trash pay instead, equally and at the usual price. Each share is rounded down to 10^-12 dollars, and
   a title's shares add up to its `usage`.
4. **The total is divided in proportion to usage,** and rounded down to cents. Leftover cents go to
   the largest remainders, and in a tie to the first title by id. `rounding` shows the difference.

A released file stays in the title's trash for 30 days, unless it's restored or deleted sooner. Its
bytes are deleted once no title holds it or has it in the trash.

## What each title really owes

Those charges are at the tariff's prices, as are the lines and the previews. Once a month is over, an
administrator can enter the supplier's invoice for it, and the latest entry counts. They close each
month by hand, so the tariff and the invoice can be put right first.

- **A title's share** is the invoice divided as in step 4. With no invoice, it's the title's charge.
- **If the month is closed,** the entry is a correction, which is billed in the current month. A
  title's part is its share of the new invoice less its share just before, and can be negative.
- **A statement** shows its own `invoice`, the `corrections` that are billed in it, and each title's
  `share`, `corrections` and `due` in `dues`. A negative `due` is a credit. `total_due` is the
  invoice, or else the `total`, plus the corrections.

A month that was closed before there were invoices is sent without those fields, and can still be
corrected.

## Routes

A `path` is a file, such as `/spring/cover.jpg`. Where it selects files, it can also be a folder,
which ends in a slash. In a query's path, `&`, `+` and `#` must be escaped, as `%26`, `%2B` and `%23`.
A `file` is the SHA-256 of the contents. A month is written `2027-03`.

Lists of files and holdings take `limit`, and `from`, which is the previous page's `next`. A page can
end before `limit`, so follow `next` until a page has none.

| Route | For | What it does |
|-|-|-|
| `POST /join`, `/login` | Anyone | Takes `{name, password}`, and returns the member's `id` and a bearer `token`, which `POST /logout` ends |
| `POST /password` | Any member | Takes `{old_password, new_password}`, ends all of their tokens, and answers as a login does |
| `DELETE /administrators/:name` | Administrators | Makes another administrator an ordinary member |
| `POST /titles` | Administrators | Adds `{id, name}` |
| `PUT`, `DELETE /titles/:title/editors/:member` | Administrators | Appoints or removes an editor, by id |
| `PUT /titles/:title/allowance` | Administrators | Sets `{holdings_per_month}`, from 0 to 10,000,000 in place of the default 100,000, and answers as the `GET` does |
| `PUT /tariffs/:month` | Administrators | Sets `{tiers}` from that month until the next tariff |
| `POST /statements/:month/close` | Administrators | Closes a month that's over |
| `PUT /invoices/:month` | Administrators | Enters `{amount, reference}` as the whole cost of a month that's over, and answers as the `GET` does |
| `GET /titles`, `/tariffs`, `/statements` | Any editor* | Lists the titles, the tariffs and the closed months, each with its `total` and `total_due` |
| `GET /invoices/:month` | Any editor* | Lists its `entries`, oldest first, each with the month that it's `billed_in` |
| `GET /statements/:month` | Any editor* | Shows the total, each title's charge and dues, and each day's cost, so far if it's open |
| `GET /files`, `/files/:file` | Any editor* | Lists the files that are held, or downloads one |
| `GET /files/:file/holdings` | Any editor* | Shows who held a file and when, even if it's been deleted. A title's own editors* also see each holding's latest `path`, and its `paths`: a list of `{month, path}` with where it began, and then where each month's last move left it |
| `GET /statements/:month/titles/:title` | Its editors* | Gives the title's usage, file by file, as CSV |
| `GET /titles/:title/editors` | Its editors* | Lists them |
| `GET /titles/:title/allowance` | Its editors* | Shows the `holdings_per_month` that it may begin, and how many it has `used` this month |
| `PUT`, `GET /titles/:title/files/…` | Its editors | Uploads the body, of up to 2 GiB, or downloads it |
| `POST /titles/:title/adoptions` | Its editors | Holds `{file, path}` with no upload |
| `GET /titles/:title/holdings?path=`, `/titles/:title/trash?path=` | Its editors | Lists what it holds, or has in the trash |
| `GET /titles/:title/release-preview?path=` | Its editors | Shows what it would save in a month and what would shift to whom: `while_in_trash`, against its `monthly_charge`, and `once_deleted`, against its `lasting_charge` when all present trash is gone |
| `POST /titles/:title/moves` | Its editors | Moves or renames `{from, to}`, which are both files or both folders† |
| `POST /titles/:title/releases` | Its editors | Moves `{path}` to the trash† |
| `POST /titles/:title/restores` | Its editors | Restores `{holdings}`, a list of up to 1,000 ids from the trash |
| `DELETE /titles/:title/trash?path=` | Its editors | Deletes from the trash†. A query with anything but the one `path` gets 400 |

\* Administrators may use these too. For a route that isn't marked, they have to be one of its editors.

† These take up to 1,000 files at a time, so repeat the request until `remaining` is 0.

If a picture's stored copy is damaged or missing, downloading it fails. Uploading it again, at any path,
repairs it for every title that holds it or has it in the trash. Adopting it repairs nothing, and nor
does an upload that's refused.

An upload waits while the server is deleting files that its title was the last to upload, as when a
large trash expires or is emptied, whoever's it is. If that takes over 20 seconds, which it can with
150,000 files, the upload gets 503 with `Retry-After`, and nothing is stored.

## What's proved, and what isn't

**Proved of a bill,** from the stored holdings and a tariff to each title's lines and charge.
src/ledger_spec.stet and src/billing_spec.stet have the exact terms.
- It follows steps 1 to 4 exactly. Each file counts once, with all of its holdings.
- The charges add up to the total, to the cent. None is negative, and a title with no usage pays
  nothing.
- The lines add up to the total, but for half a cent and 10^-12 dollars from each share. So
  `rounding` can't hide a cost that's missing or counted twice.
- A title has lines only for files that it held or had in its trash. It's billed as a holder on just
  the days when it was one, and for trash only on days when the file was in its own.
- If the same titles had the same files on the same days, the charges are the same, leftover cents
  included, in however many folders and whatever the order. This supposes that a file's holdings
  agree on its size, which is checked as each one is made.
- The tiers never cost more than the list price.
- A statement's `total` and each title's `amount` are copied from a bill unchanged.
- In a preview, `saves` is `shifted` plus `bill_falls_by`. Each other title's part, in `shifts`, is
  only tested.

An amount that overflowed would fail its request. These are only tested: that a statement gets the
bill for the right tariff and days, the `usage`, `trash_usage`, `rounding` and daily costs that it
shows, and writing the CSV and the JSON.

**Proved of dues,** in src/figures.stet and src/settlement.stet:
- An invoice is divided as in step 4, by the `usage` that the statement shows. A title with no usage
  pays none of it. The only invoice that can't be divided is one above 0.00 when no title has usage.
- In a correction, each title's part is its new share less its old one. The parts add up to the
  correction's amount, which is the change in the month's cost.
- Each title's due is its share plus its parts, and no title is left out if either comes to anything.
  The dues add up to `total_due`, to the cent.

Reading `usage` from the statement, finding a month's latest invoice and its corrections, passing the
right shares from one of those steps to the next, and the order of the lists are only tested.

**Proved of a move,** in src/library.stet and src/library_spec.stet:
- Every title has the same files on the same days afterward, whatever the clock says. So each title's
  usage and charge are the same in every month, supposing again that a file's holdings agree on its
  size. The tariffs, invoices and closed statements, which dues also go by, aren't touched.
- Every title still holds each file that it held. No file is deleted or goes to the trash, the trash
  isn't changed, and no holding is begun.

That the files arrive at the right paths, which moves are refused, and which path a statement line
shows are only tested.

**Proved of every route and job,** and also checked on every change:
- A month is closed only once it's over, and its saved statement is then never changed or removed.
  That has every amount that's shown, and presenting it only copies them. That the routes send the
  saved statement, and its text, are only tested.
- A holding is never removed, and its title, file, start and first path never change. Once it's
  released it stays so, and no change to it is dated earlier than the server's clock.
- Who held a file or had it in the trash, and when, never changes for a closed month.
- The moves that are recorded for months before the current one never change. That a file's history
  makes the right `paths` of them is only tested.
- A file is stored once, under its hash, and the server doesn't delete it while a title holds it or
  has it in the trash.
- Only a title's editors change its holdings, apart from trash that expires. That a release, a move or
  a deletion picks only that title's files, and that expiry picks only expired ones, is checked on
  every call.
- A title is never changed or removed, and nor is an invoice entry.
- No change that begins a holding leaves its title over its allowance for that month. Counting the
  month's holdings, looking up the allowance, and that a request within it is accepted are only tested.

Working out when a month ends, which one is current and which is the latest closed one is only tested.

The proofs take the store's word for how it keeps rows and files, so they don't cover damage on disk.
It's proved, in src/library.stet, that an upload's own bytes become the file's stored copy. That the
picture then downloads whole, whatever the damage was, is only tested. A power cut in the middle of an
upload can leave an unused file in `DATA/blobs`, which no title is billed for.

**Only checked on every change,** which is refused if it fails: only an administrator changes titles,
editors, allowances, tariffs, statements and invoices; whoever changes a role is still an
administrator afterward, so one remains; there are at most 1,000 titles; a new holding has its file's
size; a file is deleted once nobody needs it; a move is recorded just when a holding's path changes;
a holding skips the trash only if the same file takes its place; an entry is billed in a month that's
open; a month is closed with its invoice and all the corrections that are billed in it; and a title's
share of a closed month, plus its parts in all the corrections to it, is its share of the latest
invoice.

**Only tested**
- CSV lines and a preview's amounts, against a slow model on generated histories and four tariffs.
  The model also checks statements, for whole and part months.
- Dues and corrections, against a slow model on generated invoices, closings, tariffs and clocks.
- That a month which was closed before there were invoices is sent as it always was.
- That a release takes just the files that its preview priced, and at a flat price, changes every
  title's later statements as the preview said.
- That `once_deleted` and `lasting_charge` don't depend on anyone's trash, on generated histories.
- That a refused move moves nothing, and that after a crash it has moved all of its files or none.
- That a new password ends the old tokens, and that a dismissed administrator stays dismissed.
- That a CSV has a byte-order mark, unless its month was closed without one.
- That trash lasts 30 days, and that closing a month saves each title's own lines.
- That an upload gets 201 or 503 while a large trash expires, by slow/expiry.py.
- Who may read what, and that no reply to another title depends on the names of a title's folders.
- That valid requests are accepted, and crashes, disk faults and simultaneous requests.

## Size and speed

The history is kept in memory, and an open statement or a preview goes through all of it. With
200,000 files and 370,000 holdings, those and closing a month each took 1 to 3 seconds, and the
server used about 600 MB. slow/large_library.sh runs a library of that size. Closing a month in
which 1,000 titles shared 300 files took 2 seconds.

**Statements and previews run out of memory before uploads do.** With `STET_MEMORY=400M`, the open
statement got 503 from 180,000 files, while uploads went on to 236,000.

An open month's invoice goes through the history too, and a correction doesn't. With 1,000 titles,
the 800th correction to a month took under 0.1 seconds. Closing a month saves its corrections in one
change, which the store limits to 64 MiB. With 1,000 titles whose ids had the full 64 bytes, a month
with 800 corrections closed in a second, and one with 1,200 got 413. Closing that one would take a
build with a larger `max_change_bytes`.

**On the default allowance of 100,000 holdings, a title can use up about 420 MB of memory in a
month.** That's for a different file in each holding, at paths of the full 1,024 bytes. With paths of
40 bytes it's about 160 MB, and releasing and restoring 1,000 of the longest paths in a loop takes
about 170 MB. Holdings are never removed, so the months add up, and an open statement or a preview
needs more while it runs. An upload takes no longer as the month's count grows.

Moves use no allowance, so only a holding's last move in each month is kept. Moving 100,000 files with
the longest paths took 5 seconds and 200 MB, and moving them again that month added next to nothing.
Each later month in which a file is moved keeps one more path for it.
