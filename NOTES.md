# Notes

## Open questions about the spec
SPEC.md is a short brief. These are the choices that most affect what a title pays.

1. **Who pays for trash?** A file's holders pay for it. Only on a day when no title holds it do the
   titles that have it in their trash pay, equally, at the usual price. Trash lasts 30 days.
2. **Who is "that day's holder"?** Any title that held the file at any moment of that day, in UTC.
   Holders pay equal parts, whoever uploaded the file.
3. **Who gets the volume discount?** Everyone. The tiers apply to all that the group stores on a
   day, and every byte stored that day costs the same. So one title's deletions can raise the
   others' price.
4. **Where does the total bill come from?** From a tariff that an administrator enters, and not from
   a supplier's invoice. An administrator closes each month by hand, so the tariff can be corrected
   first.
5. **What may titles see of each other?** Every editor sees every held file, who held it when, and
   every title's total. A title's folders, trash and statement lines are its own. There is no way to
   keep a picture from the other titles.

## Rules that must always hold
1. The titles' charges add up to the total bill, to the cent.
2. The same holdings and tariff always give the same charges, leftover cents included.
3. Holding a file in several folders never increases my title's share.
4. A closed statement never changes, and nor does the history behind it.
5. My title pays only for files that it held or had in its trash, and only for those days.
6. A file is stored once, and is never lost while any title holds it or can restore it.
7. Only my title's editors can add to or release its holdings.
