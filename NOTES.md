# Notes

## Open questions about the spec
- Should an upload that's repeated under its `idempotency-key`, after the file was moved or released,
  count as a new upload? That would repair the picture, but a late retry would also put it back at its
  old path. For now it gets the first reply, with `x-already-done`, and holds and repairs nothing.

## Rules that must always hold
1. The titles' charges add up to the total bill, to the cent.
2. The same holdings and tariff always give the same charges, leftover cents included.
3. Holding a file in several folders never increases my title's share.
4. A closed statement never changes, and nor does any byte of its lines, or the history behind it.
5. My title pays only for files that it held or had in its trash, and only for those days.
6. A file is stored once, and is never lost while any title holds it or can restore it.
7. Only my title's editors can add to, move or release its holdings.
8. No title begins a holding beyond its allowance, even by simultaneous requests.
9. A preview's `once_deleted` and `lasting_charge` never depend on what's in anyone's trash.
10. At least one administrator always remains.
11. However often a month is corrected, my title's share on its statement, plus its parts in all the
    corrections to that month, is exactly its share of the latest invoice.
12. No invoice entry is removed, lost or billed twice, even if it arrives while a month is being closed.
13. A statement's dues add up to its `total_due`, to the cent.
14. My title pays nothing toward a month in which it had no usage.
15. A move never changes any title's usage, charge or dues, in any month.
16. My title never loses a picture by moving it. Even after a crash, all of a request's files are at
    their old paths, or all are at their new ones.
17. Once my upload is acknowledged, the picture downloads whole, even after a crash, whatever had
    happened to the stored copy before.
18. Nothing that a file's history shows of a closed month ever changes, including its `paths`.
19. Only my title's editors and administrators see its paths.

## Other rules that a user would notice
- A day's holders are all the titles that held the file at any moment of that day, in UTC. They pay
  equal parts, whoever uploaded it.
- Only on a day when no title holds a file do the titles that have it in their trash pay, equally,
  at the usual price. Trash lasts 30 days.
- Everyone gets the volume discount. The tiers apply to all that the group stores on a day, so one
  title's deletions can raise the others' price.
- A statement's `total`, charges and lines, and the previews, are at the prices of a tariff that an
  administrator enters. Its `dues` go by the supplier's invoice, if one has been entered. An
  administrator closes each month by hand, so the tariff and the invoice can be put right first.
- An invoice's amount is from 0.00 to 1,000,000,000.00 in whole cents, and its reference is 1 to 100
  bytes with no control character. Repeating the latest entry changes nothing, but repeating an
  earlier one is a new entry. Like a tariff's price, an amount may be sent in quotes.
- An invoice for a month that isn't over gets 409 `not_over`, or else for one with no tariff, 409
  `no_tariff`.
- An amount above 0.00 for a month with no usage gets 409 `no_usage`, even if it repeats the latest
  entry. If a later tariff leaves an invoiced month with no usage, its statement and closing get that
  too, until the tariff or the invoice is put right. Its lines can still be read.
- An invoice that's entered while its month is being closed is either on that statement or a
  correction, as its `billed_in` says. It doesn't make the closing fail.
- A title whose parts cancel out is still listed in `dues`.
- Every editor sees every held file, who held a file or had it in the trash and when, and every
  title's totals, including its count of files and what its trash cost. A title's paths and statement
  lines are its own. There is no way to keep a picture from the other titles.
- Anyone may make an account, but it can see nothing until an administrator makes it an editor.
  Accounts and titles are never removed, and there's no route to change a title's name.
- Changing a password takes the old one, and ends all of that member's tokens. A wrong old password
  gets 403 `bad_password`, and repeated guesses are slowed. A new one that sign-up would refuse gets
  400.
- An administrator can dismiss another, but gets 409 `own_name` for themselves. A dismissed one is an
  ordinary member, and still edits the titles that they did. Starting the server with a new
  `ADMIN_NAME` adds an administrator, but a name that's been used doesn't become one again.
- An administrator has to be one of a title's editors to use its folders.
- A path has one file. Putting another there, or restoring one to it, gets 409 until the first is
  released. Putting the same one there again begins no holding.
- Every upload replaces the stored copy, damaged or not. A download that's under way carries on, but
  the `ETag` changes, so one that's resumed afterward starts from the beginning.
- An upload to a path that has a file ignores its `idempotency-key`, so a repeat gets 200.
- A path is case-sensitive, has at most 1,024 bytes, and has no empty, `.` or `..` part and no
  control character. Nor may a new one have `.` or `..` set off by a backslash or a semicolon, as in
  `/a\..\b` or `/..;b`. In a URL, write those two characters as `%5C` and `%3B`.
- A move is from a file to a file, or from a folder to a folder, beside whatever is there. It takes up
  to 1,000 held files in the order of their paths. Nothing goes to the trash, and what's already there
  keeps its path.
- A move gets 400 if its two paths are the same or of different kinds, if one folder is inside the
  other, or if an upload would refuse `to` as malformed, even with nothing to move. Its files' new
  paths are tested only for the 1,000 that it takes: 400 if an upload would refuse any, and otherwise
  409 `path_taken` if any has a different file. So a later request can be refused with part of a folder
  moved.
- A moved file keeps its `id` and `since`. If the new path already had the same file, the holding that
  was there ends, and the history shows it with `in_trash_until` equal to `released_at`.
- If the clock is set back, a move replaces that holding's moves in later months, on lines and in
  `paths`. One that's dated before its holding began counts in the holding's first month.
- A file that's only in the trash can't be adopted or downloaded, but can be uploaded again.
- On a full disk, a release of up to 100 files still works, and so does deleting from the trash if
  that frees a file, until the store's small reserve runs out. Other changes to holdings get 507.
- A move on a full disk gets 507 and moves nothing, since it frees no space.
- A restore is all or nothing, and starts a new holding, unless the title holds that file at that
  path again.
- A title may begin 100,000 holdings in a calendar month (UTC), or as many as an administrator sets.
  Uploads, adoptions and restores all count, but moves don't, and nothing gives any back. A request
  that would go over gets 409 `allowance_used`, unless it's refused for another reason, and changes
  nothing. An upload finds that out after its body is sent.
- A new allowance applies at once, and until it's set again. One that's below what's been used takes
  nothing away.
- A tariff's tiers start at 0 bytes, and no tier costs more than the one before it. A price has at
  most six decimal places, and is at most $100,000.
- A month with no tariff has no statement, and a preview needs a tariff for the current month.
- An open statement runs through the end of today, and follows any change to its month's tariff.
- Months can be closed in any order, and closing one again returns the same statement. A closed
  month's tariff can't be set. Closing gets 409 `changed` if the month was edited meanwhile.
- If the clock is set back into a closed month, or before one, changes count from the end of the
  latest closed month, and use the allowance of the month after it. An invoice is dated the same way,
  and a correction is billed in that later month.
- A title's CSV begins with a UTF-8 byte-order mark, for Excel. A month that was closed without one
  stays as it was.
- A statement line shows one path for a file. It comes from the title's copies that were still held
  when the month ended, or are now, for the current month. Failing those, it comes from those then in
  its trash, and failing those, from all that it had that month. Among them it's the last put in place.
  A move counts as putting it there from the month of the move on, and earlier months keep the old
  path, even if they're open. A closed month keeps the lines that it was closed with.
- A `'` goes before any part of a line's path that a spreadsheet could take for a formula, so `/a,=b`
  is shown as `/a,'=b`.
- A preview is for a whole month in which nothing else changes. For `monthly_charge` and
  `while_in_trash`, every title's present trash stays all month. For `lasting_charge` and
  `once_deleted` it's all gone. A preview is in whole cents, so a few small files show as 0.00, and a
  leftover cent may fall differently on the real statement.
- There are at most 1,000 titles, and a title can be the last to have uploaded at most 5,000,000 of
  the stored files.
