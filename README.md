# Picture library

A media group's magazines, which are called titles, keep many of the same pictures. This HTTP service
stores one copy of each, and divides the storage bill among the titles by who held each file, and when.
Editors upload, adopt, move and release files, and can preview what a release would save. Each month
has a statement that can be traced to single files, and that never changes once it's closed.

## Running it

Build the server, and start it with a first administrator. It listens on `HOST` and `PORT`, which are
127.0.0.1 and 8080 by default, and keeps its data in the folder that `DATA` names, or else in data.

    stet build
    ADMIN_NAME=boss ADMIN_PASSWORD='a long password' tmp/main

In this example, Vogue and Wired share a picture and split its cost. Run it in another shell, against
a server with no data yet. It needs python3, and curl 7.82 or later.

    url=127.0.0.1:8080 month=$(date -u +%Y-%m)
    api() { token=$1 route=$2; shift 2; curl -s -w '\n' --oauth2-bearer "$token" "$url$route" "$@"; }
    field() { python3 -c "import json, sys; print(json.load(sys.stdin)['$1'])"; }

    # The administrator sets a price that's high enough for one small picture to cost something.
    boss=$(curl -s $url/login --json '{"name":"boss","password":"a long password"}' | field token)
    api "$boss" /tariffs/$month -X PUT --json '{"tiers":[{"from_bytes":0,"price":100000}]}'

    # Ann joins, and the administrator makes her an editor of two new titles.
    joined=$(curl -s $url/join --json '{"name":"ann","password":"another long one"}')
    ann=$(echo "$joined" | field token)
    api "$boss" /titles --json '{"id":"vogue","name":"Vogue"}'
    api "$boss" /titles --json '{"id":"wired","name":"Wired"}'
    for title in vogue wired; do
      api "$boss" /titles/$title/editors/$(echo "$joined" | field id) -X PUT
    done

    # Vogue uploads a picture of 18,000 bytes, and Wired adopts it.
    file=$(head -c 18000 /dev/zero | api "$ann" /titles/vogue/files/spring/fox.jpg -T - | field file)
    api "$ann" /titles/wired/adoptions --json "{\"file\":\"$file\",\"path\":\"/fox.jpg\"}"

    api "$ann" /statements/$month
    api "$ann" /statements/$month/titles/vogue
    api "$ann" "/titles/vogue/release-preview?path=/spring/"

At that price the picture costs 1.80 a month, so the last three replies show this:
- The statement runs through today, so its `total` is one day's cost, 0.06. In its `charges`, Vogue and
  Wired each have an `amount` of 0.03.
- Vogue's CSV has one line, for `/spring/fox.jpg`, with 1 under `days_shared`.
- The preview gives Vogue a `monthly_charge` of 0.90. Releasing the folder `saves` all of that, but the
  bill doesn't fall, since Wired then `pays_more` by 0.90.

Once the month is over, the administrator closes it with `POST /statements/:month/close`.

## How the bill is divided

1. **A day's cost** is the tariff's price for all the bytes stored that day, over the number of days
   in the month. A price is in dollars for 10^9 bytes for a month, and each tier prices only the
   bytes that fall in it. The month's total is the sum of its days, with half a cent rounded up.
2. **A file's part** of that goes by its size, so everyone shares the volume discount, and one title's
   deletions can raise the others' price.
3. **Its holders pay equal shares.** A title that held it at any moment of the day (UTC) counts once,
   in however many folders and whoever uploaded it. If there were none, the titles that had it in their
   trash pay instead, equally and at the usual price. Each share is rounded down to 10^-12 dollars, and
   a title's shares add up to its `usage`.
4. **The total is divided in proportion to usage,** and rounded down to cents. Leftover cents go to
   the largest remainders, and in a tie to the first title by id. `rounding` shows the difference.

A released file stays in the title's trash for 30 days, unless it's restored or deleted sooner. Its
bytes are deleted once no title holds it or has it in the trash.

## What each title really owes

Those charges are at the tariff's prices, as are the lines and the previews. Once a month is over, an
administrator can enter the supplier's invoice for it, and the latest entry counts. They close each
month by hand, so the tariff and the invoice can be put right first.

- **A title's share** is the invoice divided as in step 4. With no invoice, it's the title's charge.
- **If the month is closed,** the entry is a correction, which is billed in the current month. A
  title's part is its share of the new invoice less its share just before, and can be negative.
- **A statement** shows its own `invoice`, the `corrections` that are billed in it, and each title's
  `share`, `corrections` and `due` in `dues`. A negative `due` is a credit. `total_due` is the
  invoice, or else the `total`, plus the corrections.

## Routes

A `path` is a file, such as `/spring/cover.jpg`. Where it selects files, it can also be a folder,
which ends in a slash. In a query's path, `&`, `+` and `#` must be escaped, as `%26`, `%2B` and `%23`.
A `file` is the SHA-256 of the contents. A month is written `2027-03`.

Lists of files and holdings take `limit`, and `from`, which is the previous page's `next`. A page can
end before `limit`, so follow `next` until a page has none.

| Route | For | What it does |
|-|-|-|
| `POST /join`, `/login` | Anyone | Takes `{name, password}`, and returns the member's `id` and a bearer `token`, which `POST /logout` ends |
| `POST /password` | Any member | Takes `{old_password, new_password}`, ends all of their tokens, and answers as a login does |
| `DELETE /administrators/:name` | Administrators | Makes another administrator an ordinary member |
| `POST /titles` | Administrators | Adds `{id, name}` |
| `PUT`, `DELETE /titles/:title/editors/:member` | Administrators | Appoints or removes an editor, by id |
| `PUT /titles/:title/allowance` | Administrators | Sets `{holdings_per_month}`, from 0 to 10,000,000 in place of the default 100,000, and answers as the `GET` does |
| `PUT /tariffs/:month` | Administrators | Sets `{tiers}` from that month until the next tariff |
| `POST /statements/:month/close` | Administrators | Closes a month that's over |
| `PUT /invoices/:month` | Administrators | Enters `{amount, reference}` as the whole cost of a month that's over, and answers as the `GET` does |
| `GET /titles`, `/tariffs`, `/statements` | Any editor* | Lists the titles, the tariffs and the closed months, each with its `total` and `total_due` |
| `GET /invoices/:month` | Any editor* | Lists its `entries`, oldest first, each with the month that it's `billed_in` |
| `GET /statements/:month` | Any editor* | Shows the total, each title's charge and dues, and each day's cost, so far if it's open |
| `GET /files`, `/files/:file` | Any editor* | Lists the files that are held, or downloads one |
| `GET /files/:file/holdings` | Any editor* | Shows who held a file and when, even if it's been deleted. A title's own editors* also see each holding's latest `path`, and its `paths`: a list of `{month, path}` with where it began, and then where each month's last move left it |
| `GET /statements/:month/titles/:title` | Its editors* | Gives the title's usage, file by file, as CSV |
| `GET /titles/:title/editors` | Its editors* | Lists them |
| `GET /titles/:title/allowance` | Its editors* | Shows the `holdings_per_month` that it may begin, and how many it has `used` this month |
| `PUT`, `GET /titles/:title/files/…` | Its editors | Uploads the body, of up to 2 GiB, or downloads it |
| `POST /titles/:title/adoptions` | Its editors | Holds `{file, path}` with no upload |
| `GET /titles/:title/holdings?path=`, `/titles/:title/trash?path=` | Its editors | Lists what it holds, or has in the trash |
| `GET /titles/:title/release-preview?path=` | Its editors | Shows what it would save in a month and what would shift to whom: `while_in_trash`, against its `monthly_charge`, and `once_deleted`, against its `lasting_charge` when all present trash is gone |
| `POST /titles/:title/moves` | Its editors | Moves or renames `{from, to}`, which are both files or both folders† |
| `POST /titles/:title/releases` | Its editors | Moves `{path}` to the trash† |
| `POST /titles/:title/restores` | Its editors | Restores `{holdings}`, a list of up to 1,000 ids from the trash |
| `DELETE /titles/:title/trash?path=` | Its editors | Deletes from the trash†. A query with anything but the one `path` gets 400 |

\* Administrators may use these too. Where "Its editors" has no star, an administrator has to be one.

† These take up to 1,000 files at a time, so repeat the request until `remaining` is 0.

If a picture's stored copy is damaged or missing, downloading it fails. Uploading it again, at any path,
repairs it for every title that holds it or has it in the trash. Adopting it repairs nothing, and nor
does an upload that's refused.

An upload waits while the server is deleting files that its title was the last to upload, as when a
large trash expires or is emptied, whoever's it is. If that takes over 20 seconds, which it can with
150,000 files, the upload gets 503 with `Retry-After`, and nothing is stored. A power cut in the
middle of an upload can leave an unused file in `DATA/blobs`, which no title is billed for.

## What's proved, and what's only tested

Something that's **proved** holds for every input, as `stet prove` shows. Something that's **checked**
has no proof, but the server tests it as it runs, and refuses a change that would break it. The rest is
**only tested**, by `stet test`, against slow models and on a simulated network, disk and clock.

These are the rules that must always hold, numbered as in NOTES.md.

| Rule | Proved | Checked | Only tested |
|-|-|-|-|
| 1. A statement adds up | The charges add up to `total`, and the dues to `total_due`. | | Writing them as JSON |
| 2. The same holdings give the same charges | A bill follows steps 1 to 4 exactly, and the order of the holdings doesn't matter.‡ | A new holding has its file's size. | Choosing a statement's tariff and days |
| 3. Folders never affect the bill | Neither more folders nor a move changes any usage or charge.‡ A move touches no tariff, invoice or closed statement, which dues also go by. | | |
| 4. A title pays only for its own files | It has lines only for files that it held or had in its trash, and only for those days. With no usage, it pays none of the total or of an invoice. | | Reading `usage` back from a statement, and that trash lasts 30 days |
| 5. A closed month never changes | Its saved statement stays, and showing it only copies its amounts. Who had each file in that month, and the moves recorded for it, stay too. | | That the routes send what was saved, byte for byte, and the `paths` in a file's history |
| 6. Each invoice entry is billed once | No entry is changed or removed. In a correction, a title's part is its new share less its old one. | An entry is billed in an open month, which closes with all that's billed in it. A title's share and its parts come to its share of the latest invoice. | Finding a month's invoice and corrections, passing on the right shares, and entries that meet a crash |
| 7. No file is lost | A file is stored once, under its hash, and isn't deleted while a title holds it or has it in the trash. An upload's own bytes become the stored copy. | | That the picture then downloads whole, after damage or a crash |
| 8. A move loses no picture | Each title still holds every file that it held, and nothing is deleted or goes to the trash. | A move is recorded just when a path changes. A holding skips the trash only if the same file takes its place. | That files reach the right paths, and that a refusal or a crash moves all of them or none |
| 9. A title's folders are its own | Only its editors change its holdings, apart from trash that expires. | A release, a move or a deletion picks only that title's files, and expiry only expired ones. | Who may read what, and that no reply to another title depends on its paths |
| 10. No title exceeds its allowance | No change that begins a holding leaves its title over that month's allowance. | | Counting the month's holdings, and looking up the allowance |
| 11. A lasting preview ignores the trash | | | All of it |
| 12. An administrator remains | | Whoever changes a role is still an administrator afterward. | |

‡ These proofs suppose that a file's holdings agree on its size, which is checked.

**These are proved too:**
- No charge is negative, and the tiers never cost more than the list price. The lines add up to the
  total, but for half a cent and 10^-12 dollars from each share, so `rounding` can't hide a cost.
- An invoice is divided as in step 4, unless it's above 0.00 and no title has usage. A title's due is
  its share plus its parts.
- In a preview, `saves` is `shifted` plus `bill_falls_by`.
- A month is closed only once it's over. A title is never changed or removed. A holding's record is
  only added to, and no change to it is backdated.

**These are checked too:** only an administrator changes titles, editors, allowances, tariffs, statements
and invoices, there are at most 1,000 titles, and a file is deleted once nobody needs it.

**Anything else is at most tested.** That includes a preview's amounts, a statement's `usage`,
`trash_usage`, `rounding` and daily costs, the CSV and its paths, passwords, that valid requests are
accepted, and working out when a month ends, which is current and which was closed last.

The proofs take the store's word for how it keeps rows and files, so they don't cover damage on disk.
An amount that overflowed would fail its request. The exact terms are in the claims, in src/*_spec.stet
and in src/state_rules.stet.

## Size and speed

The history is kept in memory, and an open statement or a preview goes through all of it. With
200,000 files and 370,000 holdings, those and closing a month each took 1 to 3 seconds, and the
server used about 600 MB. slow/large_library.sh runs a library of that size. Closing a month in
which 1,000 titles shared 300 files took 2 seconds.

**Statements and previews run out of memory before uploads do.** With `STET_MEMORY=400M`, the open
statement got 503 from 180,000 files, while uploads went on to 236,000.

An open month's invoice goes through the history too, and a correction doesn't. With 1,000 titles,
the 800th correction to a month took under 0.1 seconds. Closing a month saves its corrections in one
change, which the store limits to 64 MiB. With 1,000 titles whose ids had the full 64 bytes, a month
with 800 corrections closed in a second, and one with 1,200 got 413. Closing that one would take a
build with a larger `max_change_bytes`.

**On the default allowance of 100,000 holdings, a title can use up about 420 MB of memory in a
month.** That's for a different file in each holding, at paths of the full 1,024 bytes. With paths of
40 bytes it's about 160 MB, and releasing and restoring 1,000 of the longest paths in a loop takes
about 170 MB. Holdings are never removed, so the months add up, and an open statement or a preview
needs more while it runs. An upload takes no longer as the month's count grows.

Moves use no allowance, so only a holding's last move in each month is kept. Moving 100,000 files with
the longest paths took 5 seconds and 200 MB, and moving them again that month added next to nothing.
Each later month in which a file is moved keeps one more path for it.

## Data from earlier releases

A month that an earlier release closed shows what it always did. If that was before there were
invoices, it's sent without `invoice`, `corrections`, `dues` and `total_due`, and can still be
corrected. Its CSV may have no byte-order mark, or name a copy that was already gone. This is only
tested.

Going back to an earlier release takes a backup in these cases:
- It's the first release, which can't read its own statements once this one has upgraded them.
- It has no allowances, and one has been set.
- It has no invoices, and one has been entered or another month has been closed.
- It has no moves, and a file has been moved.
