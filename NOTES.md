# Notes

## Open questions about the spec
None.

## Rules that must always hold
1. A remote-access address never gets an office location.
2. Conflicting entries resolve only to a place that contains them both.
3. Conflicting entries are always flagged, and so is a remote-access range that's given a desk. That holds with `--in-use` too.
4. Reordering the table's rows never changes an answer.
5. An address whose entries agree gets the most exact place that they give, and only from its own customer's rows.
6. Every address whose answer would change from the previous table is shown.
7. A table with a row that can't be read gives no answers, since that row might be the one that marks an address as remote.
8. A table never passes `check` if it has no rows, or has a customer with only remote rows and no listed phone.
9. A table gives the same report and answers whether a part of a place is blank or is one of the six placeholders.
10. A table with none of the faults that README.md lists passes.
11. For every customer and address, a full export gives exactly the answer that `locate` gives, in one row at most.
12. Applying the removes and adds to the previous table's export gives exactly the new table's export, and no ranges of one customer overlap on the way.
13. A table with an `empty` or `no office` fault is never exported. No other fault stops an export, and nor does any of the previous table's.
14. A listed phone that a dispatcher couldn't act on is always reported, and fails the check, with or without `--in-use`.
15. Without `--in-use`, no range is passed over, and no report or export mentions unused ranges. With it, an export has the same rows.
16. A customer's name in lower case, in capitals (Turkish ones too) and as printed is one customer, with one printed spelling.
17. `--in-use` passes over nothing of a customer that has no listed phone at an office address.
18. `locate` agrees with every `too vague` and `changed` line, at its range's first and last address.

## Other rules
- Tables are CSV, with one range on each row. README.md gives the rule for cells that span lines, and its limit.
- A narrower range with a vaguer place is a conflict. So if a /16 is on floor 2, and a /24 inside it is just in the building, the /24 resolves to the building. The same goes for one range that's listed twice in different detail.
- A remote range inside a wider office range is a fault only if that range names a room, even where several pools fill it. One pool of the office range's own size is a fault. The addresses are remote either way.
- Changes are shown by customer and range, and by phone too if phones are listed.
- Thousands of rows may give one range different places, and that's one conflict. Each range inside it is still compared with them all, which may be slow.
- Extra spacing, invisible characters and the way that an accent was typed are ignored in every cell.
- Customers' names ignore case, and are printed as README.md spells them. Places' names don't, so "North" and "north" are flagged as two buildings.
- In a customer's name, an i loses its dot above even if that's typed twice, or the i has an accent underneath. A dot on top of another accent counts, as does one on any other letter.
- A table's row is skipped if all seven of its cells are blank, and a placeholder in its place counts as blank for that too.
- A level that a row leaves blank is no part of its place. So a room with no floor isn't inside any floor, and a building with no campus isn't inside any campus.
- An IPv4-mapped address or range, such as ::ffff:10.0.0.1, is read as IPv4. A wider IPv6 range, such as ::/0, covers no IPv4 address.
- A range with bits set after its prefix, such as 10.1.2.3/16, can't be read, and nor can one with a zone.
- An unreadable row in the previous table or the list of phones stops the run too. Every such row of that file is listed, unless the CSV itself is broken.
- An option that names a file is refused if it's given twice. `--in-use` may be repeated, since that loses nothing.
- A repeated row isn't a fault, and a repeated phone counts once. A phone that's listed at two addresses is checked at each.
- Addresses that resolve only to a campus are a fault whether or not a listed phone is there, unless `--in-use` is given. That passes over a `too vague` line if its customer has a listed phone at an office address, and none in the line's range.
- `--in-use` also passes over an unused `too vague` line that comes of a conflict. The `conflict` line stays.
- `--in-use` without `--phones` is refused before any file is read. A list with no phones is accepted, and passes over nothing.
- An answer that keeps its place, but gains or loses a conflict, counts as changed.
- A conflict or a remote desk lists all of its own range's rows, but at most five for each wider range. Every row at fault is listed under some fault.
- `empty` is the report's first line. The previous table may be empty, and dropping only some ranges or customers is a change and no fault. `locate` on an empty table says that the address isn't listed.
- `no office` comes first among its customer's faults. It lists all of that customer's rows, by address and then wider first. Rows for one range keep the file's order.
- Control characters aren't ignored. A table's row can't be read if its customer has one, and in other names they're printed as U+FFFD.
- An export joins and compares places as they're printed. So two names that differ only in which control character they have are one name there, though `check` tells them apart.
- An export never has the block ::ffff:0:0/96, which can be left over when a wider IPv6 range is cut up. It would be read as all of IPv4, so it could give a remote or unlisted address an office. A wider block, such as ::/0, is printed whole, and covers no IPv4 address.
- An export's warning, its count of faults, and the faults that stop it, go to standard error without the "phone-audit: " that errors have. The count comes after the rows, and not at all if output was lost.
- An unreadable file is reported in place of the faults that would stop an export.
