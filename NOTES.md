# Notes

## Rules that must always hold
1. A statement adds up, to the cent: the titles' charges to its `total`, and their dues to its
   `total_due`.
2. The same holdings and tariff always give the same charges, leftover cents included.
3. Folders never affect the bill. Holding a file in several never increases my title's share, and a
   move never changes any title's usage, charge or dues, in any month.
4. My title pays only for files that it held or had in its trash, and only for those days. It pays
   nothing toward a month in which it had no usage.
5. A closed month never changes: not its statement, any byte of its lines, or anything that a file's
   history shows of it, including its `paths`.
6. Every invoice entry is kept and billed once, even if it arrives while a month is being closed.
   However often a month is corrected, my title's share on its statement, plus its parts in all the
   corrections to it, is exactly its share of the latest invoice.
7. A file is stored once, and is never lost while any title holds it or can restore it. Once my upload
   is acknowledged, the picture downloads whole, even after a crash, whatever had happened to the
   stored copy before.
8. My title never loses a picture by moving it. Even after a crash, all of a request's files are at
   their old paths, or all are at their new ones.
9. Only my title's editors can add to, move or release its holdings, and only they and administrators
   see its paths.
10. No title begins a holding beyond its allowance, even by simultaneous requests.
11. A preview's `once_deleted` and `lasting_charge` never depend on what's in anyone's trash.
12. At least one administrator always remains.

## Other rules that a user would notice

### Accounts and titles
- An account can see nothing until an administrator makes it an editor. Accounts and titles are never
  removed, and there's no route to change a title's name.
- There is no way to keep a picture from the other titles. Every editor also sees each title's count
  of files and what its trash cost.
- A wrong old password gets 403 `bad_password`, and repeated guesses are slowed. A new one that sign-up
  would refuse gets 400.
- An administrator who dismisses themselves gets 409 `own_name`. A dismissed one still edits the titles
  that they did. Starting the server with a new `ADMIN_NAME` adds an administrator, but a name that's
  been used doesn't become one again.
- There are at most 1,000 titles, and a title can be the last to have uploaded at most 5,000,000 of
  the stored files.

### Paths and uploads
- A path is case-sensitive, has at most 1,024 bytes, and has no empty, `.` or `..` part. Nor may a new
  one have `.` or `..` set off by a backslash or a semicolon, as in `/a\..\b` or `/..;b`. In a URL,
  write those two characters as `%5C` and `%3B`.
- A path with a control character, a direction mark such as U+200E, or a line separator such as U+2028
  gets 400. The joiner U+200D is allowed.
- A path has one file. Putting another there, or restoring one to it, gets 409 until the first is
  released. Putting the same one there again begins no holding.
- Every upload that's accepted replaces the stored copy, damaged or not. A download that's under way
  carries on, but the `ETag` changes, so one that's resumed afterward starts from the beginning.
- An upload to a path that has a file ignores its `idempotency-key`, so a repeat gets 200. A late
  repeat, once the file has been moved or released, isn't a new upload. It gets the first reply, with
  `x-already-done`, and holds and repairs nothing.

### Moves
- A move puts files beside whatever is already there, and takes held files in the order of their
  paths. Nothing goes to the trash, and what's in the trash keeps its path.
- A move gets 400 if its two paths are the same or of different kinds, if one folder is inside the
  other, or if an upload would refuse `to` as malformed, even with nothing to move. Its files' new
  paths are tested only for the 1,000 that it takes: 400 if an upload would refuse any, and otherwise
  409 `path_taken` if any has a different file. So a later request can be refused with part of a folder
  moved.
- A moved file keeps its `id` and `since`. If the new path already had the same file, the holding that
  was there ends, and the history shows it with `in_trash_until` equal to `released_at`.

### The trash and allowances
- A file that's only in the trash can't be adopted or downloaded, but can be uploaded again.
- A restore is all or nothing, and starts a new holding, unless the title holds that file at that
  path again.
- An allowance is for a calendar month (UTC). Uploads, adoptions and restores all use it, and nothing
  gives any back. A request that would go over gets 409 `allowance_used`, unless it's refused for
  another reason, and changes nothing. An upload finds that out after its body is sent.
- A new allowance applies at once, and until it's set again. One that's below what's been used takes
  nothing away.
- Trash can expire while a used allowance blocks its restore. To prevent that, an administrator has to
  raise the allowance in time.

### Tariffs, statements and previews
- A tariff's tiers start at 0 bytes, and no tier costs more than the one before it. A price has at
  most six decimal places, and is at most $100,000.
- A month with no tariff has no statement or lines, and a preview needs a tariff for the current month.
  Each gets 409 `no_tariff`. Closing a month or entering its invoice gets 409 `not_over` if it isn't
  over, or else `no_tariff` if it has none.
- An open statement runs through the end of today, and follows any change to its month's tariff.
- Months can be closed in any order, and closing one again returns the same statement. A closed
  month's tariff can't be set. Closing gets 409 `changed` if the month was edited meanwhile.
- A statement line shows one path for a file. It comes from the title's copies that were still held
  when the month ended, or are now, for the current month. Failing those, it comes from those then in
  its trash, and failing those, from all that it had that month. Among them it's the last put in place.
  A move counts as putting it there from the month of the move on, and earlier months keep the old
  path, even if they're open.
- A title's CSV begins with a UTF-8 byte-order mark, for Excel. A `'` goes before any part of a line's
  path that a spreadsheet could take for a formula, so `/a,=b` is shown there as `/a,'=b`.
- A preview is for a whole month in which nothing else changes. For `monthly_charge` and
  `while_in_trash`, every title's present trash stays all month. A preview is in whole cents, so a few
  small files show as 0.00, and a leftover cent may fall differently on the real statement.

### Invoices
- An invoice's amount is from 0.00 to 1,000,000,000.00 in whole cents, and its reference is 1 to 100
  bytes with no control character. Repeating the latest entry changes nothing, but repeating an
  earlier one is a new entry. Like a tariff's price, an amount may be sent in quotes.
- An amount above 0.00 for a month with no usage gets 409 `no_usage`, even if it repeats the latest
  entry. If a later tariff leaves an invoiced month with no usage, its statement and closing get that
  too, until the tariff or the invoice is put right. Its lines can still be read.
- An invoice that's entered while its month is being closed is either on that statement or a
  correction, as its `billed_in` says. It doesn't make the closing fail.
- A title whose parts cancel out is still listed in `dues`.

### A full disk, or a clock that's set back
- On a full disk, a release of up to 100 files still works, and so does deleting from the trash if
  that frees a file, until the store's small reserve runs out. Other changes to holdings, including a
  move, get 507 and change nothing. So two titles that both have a file in the trash each get 507 for
  deleting it, since neither frees it alone.
- If the clock is set back into a closed month, or before one, changes count from the end of the
  latest closed month, and use the allowance of the month after it. An invoice is dated the same way,
  and a correction is billed in that later month.
- If the clock is set back, a move replaces that holding's moves in later months, on lines and in
  `paths`. One that's dated before its holding began counts in the holding's first month.
