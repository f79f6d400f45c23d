# Picture library

An HTTP service that keeps one copy of the files that a group's magazines share, and divides the
storage bill among them by who held each file, and when.

## Running it

Build it with `stet build`, and start it with a first administrator. It listens on `HOST` and `PORT`
(127.0.0.1:8080), and keeps its data in the folder `DATA` (data).

    ADMIN_NAME=boss ADMIN_PASSWORD='a long password' tmp/main

Then, in another shell:

    url=127.0.0.1:8080 month=$(date -u +%Y-%m)
    field() { python3 -c "import json, sys; print(json.load(sys.stdin)['$1'])"; }
    boss="Authorization: Bearer $(curl -s $url/login --json '{"name":"boss","password":"a long password"}' | field token)"
    joined=$(curl -s $url/join --json '{"name":"ann","password":"another long one"}')
    ann="Authorization: Bearer $(echo "$joined" | field token)"

    curl -H "$boss" $url/titles --json '{"id":"vogue","name":"Vogue"}'
    curl -H "$boss" -X PUT $url/titles/vogue/editors/$(echo "$joined" | field id)
    curl -H "$boss" -X PUT $url/tariffs/$month --json \
      '{"tiers":[{"from_bytes":0,"price":0.023},{"from_bytes":50000000000000,"price":0.022}]}'

    curl -H "$ann" -T README.md $url/titles/vogue/files/spring/notes.md
    curl -H "$ann" "$url/titles/vogue/release-preview?path=/spring/"
    curl -H "$ann" $url/statements/$month
    curl -H "$ann" $url/statements/$month/titles/vogue

## How the bill is divided

1. **A day's cost** is the tariff's price for all the bytes stored that day, over the number of days
   in the month. A price is in dollars for 10^9 bytes for a month, and each tier prices only the
   bytes that fall in it. The month's total is the sum of its days, with half a cent rounded up.
2. **A file's part** of that goes by its size, so everyone shares the volume discount.
3. **Its holders pay equal shares.** A title that held it at any moment of the day (UTC) counts once,
   in however many folders. If there were none, the titles that had it in their trash pay. Each
   share is rounded down to 10^-12 dollars, and a title's shares add up to its `usage`.
4. **The total is divided in proportion to usage,** and rounded down to cents. Leftover cents go to
   the largest remainders, and in a tie to the first title by id. `rounding` shows the difference.

A released file stays in the title's trash for 30 days, unless it's restored or deleted sooner. Its
bytes are deleted once no title holds it or has it in the trash.

## Routes

A `path` is a file, such as `/spring/cover.jpg`. Where it selects files, it can also be a folder,
which ends in a slash. A `file` is the SHA-256 of the contents. A month is written `2027-03`. Lists
of files and holdings take `limit`, and `from`, which is the previous page's `next`.

| Route | For | What it does |
|-|-|-|
| `POST /join`, `/login` | Anyone | Takes `{name, password}`, and returns the member's `id` and a bearer `token`, which `POST /logout` ends |
| `POST /titles` | Administrators | Adds `{id, name}` |
| `PUT`, `DELETE /titles/:title/editors/:member` | Administrators | Appoints or removes an editor, by id |
| `PUT /tariffs/:month` | Administrators | Sets `{tiers}` from that month until the next tariff |
| `POST /statements/:month/close` | Administrators | Closes a month that's over |
| `GET /titles`, `/tariffs`, `/statements` | Any editor* | Lists the titles, the tariffs and the closed months |
| `GET /statements/:month` | Any editor* | Shows the total, each title's charge and each day's cost, so far if it's open |
| `GET /files`, `/files/:file` | Any editor* | Lists the files that are held, or downloads one |
| `GET /files/:file/holdings` | Any editor* | Shows who held a file and when, even if it's been deleted |
| `GET /statements/:month/titles/:title` | Its editors* | Gives the title's usage, file by file, as CSV |
| `GET /titles/:title/editors` | Its editors* | Lists them |
| `PUT`, `GET /titles/:title/files/…` | Its editors | Uploads the body, of up to 2 GiB, or downloads it |
| `POST /titles/:title/adoptions` | Its editors | Holds `{file, path}` with no upload |
| `GET /titles/:title/holdings?path=`, `/titles/:title/trash?path=` | Its editors | Lists what it holds, or has in the trash |
| `GET /titles/:title/release-preview?path=` | Its editors | Shows what it would save in a month and what would shift to whom, `while_in_trash` and `once_deleted` |
| `POST /titles/:title/releases` | Its editors | Moves `{path}` to the trash† |
| `POST /titles/:title/restores` | Its editors | Restores `{holdings}`, a list of up to 1,000 ids from the trash |
| `DELETE /titles/:title/trash?path=` | Its editors | Deletes from the trash† |

\* And administrators. † Up to 1,000 files at a time, so repeat it until `remaining` is 0.

## What's proved, and what isn't

**Proved**
- A statement's charges add up to its total, to the cent. None is negative, and a title with no
  usage pays nothing.
- Dividing cents follows step 4 exactly, and leaves each share less than a cent from its proportion.
  That the titles go into it in order of id is only tested.
- Another holding of a file, on days when the title has it anyway, leaves what's billed from exactly
  as it was. Grouping the stored holdings by file is only tested.
- A holding counts as held on just the days when it was, and for nothing before it began or after it
  left the trash. A day's payers are its holders, or else those with the file in their trash.
  Laying those days out in a month is only tested.
- No route or job changes or removes a closed statement's record. That it's sent the same each time
  is only tested.
- The tiers never cost more than the list price.
- What a preview says a title saves is what shifts to the others, plus what the bill falls by.

The proofs take the store's word for how it keeps rows.

**Checked on every change,** which is refused if it fails: only a title's editors change its
holdings, apart from trash that expires; a closed month's history stays as it was; and a file is
stored once, for just as long as it's held or in the trash.

**Only tested:** the amounts in steps 1 to 3, against a slow model on generated histories; the CSV
lines and the preview's amounts; who may read what; and crashes, disk faults and simultaneous requests.

The history is kept in memory, and an open statement or a preview goes through all of it. With
200,000 files and 370,000 holdings, those and closing a month each took 1 to 3 seconds, and the
server used about 560 MB. slow/large_library.sh runs a library of that size.
