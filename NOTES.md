# Notes

## Open questions about the spec
- **What does a table look like?** The spec gives no format. It's read as CSV, with one range on each row.
- **Is a narrower range with a vaguer place a conflict?** Say a /16 is on floor 2, and a /24 inside it is just "in the building". This is taken as a conflict, so the /24 resolves to the building, which is right whichever row is. The same goes for one range that's listed twice in different detail.
- **Is a remote-access range inside an office range a fault?** A VPN pool is often carved out of a campus's, a building's or a floor's range, so that isn't one. It's a fault if the wider range is given a room. A floor's range isn't a fault even if several narrower pools fill it, though one pool of its own size would be. The addresses are remote either way.
- **"Whose" location would change?** The table has only ranges, so changes are shown by customer and addresses. Phones are named too if a list of them is given.
- **May a cell span lines?** Two stray quotes, such as ditto marks, are valid CSV that swallows the rows between them, and one of those may be a remote range. So a file is refused if a row or the header spans lines and its cells hold at least a row's worth of commas, or if the header spans lines and no row follows. A real note of that shape is refused too, until commas or its line breaks are taken out. A row can still be swallowed if a line with one of the quotes also lacks some of its commas. Refusing every cell that spans lines would end that, but would refuse all notes and postal addresses of several lines.
- **May thousands of rows give one range different places?** They may, and that's one conflict. But each range inside it is then compared with them all, which is slow if there are thousands of those too. Reporting just the wide range's conflict would be quick, but would leave the narrower ones unflagged.

## Rules that must always hold
1. A remote-access address never gets an office location.
2. Conflicting entries resolve only to a place that contains them both.
3. Conflicting entries are always flagged, and so is a remote-access range that's given a desk.
4. Reordering the table's rows never changes an answer.
5. An address whose entries agree gets the most exact place that they give, and only from its own customer's rows.
6. Every address whose answer would change from the previous table is shown.
7. A table with a row that can't be read gives no answers, since that row might be the one that marks an address as remote.
8. A table never passes `check` if it has no rows, or has a customer with only remote rows and no listed phone.
9. A table gives the same report and answers whether a part of a place is blank or is one of the six placeholders.
10. A table with none of the faults that README.md lists passes.

## Other rules
- Extra spacing, invisible characters and the way that an accent was typed are ignored in every cell.
- Customers' names ignore case, and are printed in lower case. Places' names don't, so "North" and "north" are flagged as two buildings.
- A row is skipped if all seven of its cells are blank. So is one that has only placeholders for its place, and nothing else.
- A level that a row leaves blank is no part of its place. So a room with no floor isn't inside any floor, and a building with no campus isn't inside any campus.
- An IPv4-mapped address or range, such as ::ffff:10.0.0.1, is read as IPv4. A wider IPv6 range, such as ::/0, covers no IPv4 address.
- A range with bits set after its prefix, such as 10.1.2.3/16, can't be read, and nor can one with a zone.
- An unreadable row in the previous table or the list of phones stops the run too. Every such row of that file is listed, unless the CSV itself is broken.
- An option that's given twice is refused.
- A repeated row isn't a fault, and a repeated phone counts once. A phone that's listed at two addresses is checked at each.
- Addresses that resolve only to a campus are a fault whether or not a listed phone is there.
- An answer that keeps its place, but gains or loses a conflict, counts as changed.
- A conflict or a remote desk lists all of its own range's rows, but at most five for each wider range. Every row at fault is listed under some fault.
- `empty` is the report's first line. The previous table may be empty, and dropping only some ranges or customers is a change and no fault. `locate` on an empty table says that the address isn't listed.
- `no office` comes first among its customer's faults. It lists all of that customer's rows, by address and then wider first. Rows for one range keep the file's order.
- Control characters aren't ignored. A table's row can't be read if its customer has one, and in other names they're printed as U+FFFD.
