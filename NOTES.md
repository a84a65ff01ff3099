# Notes

## Rules that must always hold
1. A remote-access address never gets an office location.
2. Conflicting entries resolve only to a place that contains them both.
3. Every conflict, every remote-access range that's given a desk, and every listed phone that a dispatcher couldn't act on is reported, and fails the check.
4. Reordering the table's rows never changes an answer.
5. An address whose entries agree gets the most exact place that they give, and only from its own customer's rows.
6. Every address whose answer would change from the previous table is shown.
7. `locate` agrees with every `too vague` and `changed` line, at its range's first and last address.
8. A table with a row that can't be read gives no answers, since that row might be the one that marks an address as remote.
9. A table with none of the faults that README.md lists passes.
10. A table that has no rows, or has a customer with only remote rows and no listed phone, never passes and is never exported. No other fault stops an export, and nor does any of the previous table's.
11. A table gives the same report and answers whether a part of a place is blank or is one of the six placeholders.
12. For every customer and address, a full export gives exactly the answer that `locate` gives, in one row at most.
13. Applying the removes and adds to the previous table's export gives exactly the new table's export, and no ranges of one customer overlap on the way.
14. `--in-use` passes over a `too vague` line exactly when its customer has a listed phone at an office address, and none in the line's range. That includes a line that comes of a conflict. It passes over nothing else, and changes no row of an export.
15. A customer's name in lower case, in capitals (Turkish ones too) and as printed is one customer, with one printed spelling. So an i loses its dot above even if that's typed twice, or the i has an accent underneath. A dot on top of another accent counts, as does one on any other letter.

## Other rules

### Input
- Extra spacing, invisible characters and the way that an accent was typed are ignored in every cell.
- Control characters aren't ignored. A table's row can't be read if its customer has one, and in other names they're printed as U+FFFD. An export joins and compares places as they're printed, so names that differ only in which control character they have are one name there, though `check` tells them apart.
- A table's row is skipped if all seven of its cells are blank, and a placeholder in its place counts as blank for that too.
- A range with bits set after its prefix, such as 10.1.2.3/16, can't be read, and nor can one with a zone.
- An unreadable row in the previous table or the list of phones stops the run too. Every such row of that file is listed, unless the CSV itself is broken. An unreadable file is reported in place of the faults that would stop an export.
- A repeated row isn't a fault, and a repeated phone counts once. A phone that's listed at two addresses is checked at each. A list with no phones is accepted.
- An option that names a file is refused if it's given twice, but `--in-use` may be repeated, since that loses nothing. `--in-use` without `--phones` is refused before any file is read.

### Answers and faults
- Case counts in a place's name, so "North" and "north" are flagged as two buildings.
- A level that a row leaves blank is no part of its place. So a room with no floor isn't inside any floor, and a building with no campus isn't inside any campus.
- A narrower range with a vaguer place is a conflict. So if a /16 is on floor 2, and a /24 inside it is just in the building, the /24 resolves to the building. The same goes for one range that's listed twice in different detail.
- Thousands of rows may give one range different places, and that's one conflict.
- A remote range inside a wider office range is a fault only if that range names a room, even where several pools fill it. One pool of the office range's own size is a fault. The addresses are remote either way.
- An answer that keeps its place, but gains or loses a conflict, counts as changed.
- The previous table may be empty, and dropping only some ranges or customers is a change and no fault. `locate` on an empty table says that the address isn't listed.

### Output
- `empty` is the report's first line.
- `no office` comes first among its customer's faults. It lists all of that customer's rows, by address and then wider first. Rows for one range keep the file's order.
- A conflict or a remote desk lists all of its own range's rows, but at most five for each wider range. Every row at fault is listed under some fault.
- An export's warning, its count of faults, and the faults that stop it, go to standard error without the "phone-audit: " that errors have. The count comes after the rows, and not at all if output was lost.
