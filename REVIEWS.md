# Reviews

## 2027-01-07, at 84a2d60
Two bugs, both in customers' names that aren't ASCII. None was found in the rules for ranges, in `--in-use` or in the export's blocks.

### What was tried
- 3,000 random sets of a table, a previous table and phones, through the built program and a separate model in Python. They had both families, mapped addresses, each family's ends, placeholders and shuffled columns. The faults, changes, counts, exit codes, exports and removes and adds all agreed, with and without `--in-use`.
- Odd files: CRLF, lone CR, a byte-order mark, UTF-16, Latin-1, no bytes, stray quotes, netmasks, control characters, a file joined to itself, and an export fed back in. Each was read rightly or refused, apart from the gaps below.
- Links to the table and the program, pipes, a full or closed output, and misused options.
- Every letter that has another case, in a customer's name.
- Size: 3 million rows (23 s), 500,000 customers with a phone each, 500,000 bad rows, 300,000 IPv6 subnets, 200,000 rows for each of two ranges, and a 5 MB cell. All but the first took 7 s or less.

Tables below have the header `customer,network,kind,campus,building,floor,room`.

### Bugs
**1. A Turkish name in capitals is another customer, so a remote-access address gets an office.**

    Işık,10.0.0.0/8,office,,HQ,,
    IŞIK,10.9.0.0/16,remote,,,,
    IŞIK,192.168.0.0/16,office,,Depot,,

- Right: `locate TABLE Işık 10.9.0.1` prints `remote access`, as it does with "Müller" and "MÜLLER". NOTES.md says that customers' names ignore case, "IŞIK" is "Işık" in capitals, and SPEC.md says that a remote-access address never gets an office location.
- Seen: it prints `building HQ` and exits with 0. `check` prints `0 faults`, and `export` has two customers, `işik` and `işık`, with all of 10.0.0.0/8 at HQ for the second.
- It takes an office row under each spelling to go unflagged. By Unicode's default capitals, "ı" was the only letter that split a customer.

**2. An export respells some customers.** This one is minor.

    Großmann,10.0.0.0/8,office,,HQ,,
    Δήμος,10.0.0.0/8,office,,HQ,,

- Right: `großmann` and `δήμος`, since NOTES.md says that names are printed in lower case.
- Seen: `export` prints `grossmann` and `δήμοσ`, with no warning. A system that looks its customers up in lower case wouldn't find those rows.

### For the owner to decide
README.md or NOTES.md allows each of these, or doesn't say. Each was tried, and could hurt a user.

1. **One remote phone is enough for `--in-use`.** With `acme,10.0.0.0/8,office,M,,,`, a remote 10.9.0.0/16 and one listed phone at 10.9.0.1, the check prints `0 faults, 2 unused ranges`. No address of acme's resolves to a building. Should only a phone in an office range count?
2. **A misspelled customer passes if a phone has the same misspelling.** With an office 10.0.0.0/8 for `acme`, and both a remote 10.9.0.0/16 and a phone for `acmee`, there are 0 faults. The export gives acme's remote addresses the office.
3. **Stray quotes can still swallow a remote row.** `a,10.1.0.0/16,office,Main,North,,"` followed by `a,10.1.2.0/24,remote"` gives 0 faults. The whole /16 is exported as an office, in a room named `a,10.1.2.0/24,remote`. Should a line break in one of the seven columns be refused?
4. **A file that's cut short in its last cell passes.** A last line that ends `,1,10` in place of `,1,104` is exported as room 10, with 0 faults. Its only sign is the missing final line feed. A table that lost whole rows passes too: with `--previous`, dropping every old customer was 0 faults, and the export removed them all and exited with 0.
5. **Other placeholders are buildings.** A building named `#N/A` (a spreadsheet's failed lookup), `NULL`, `—`, a properly quoted ditto mark or one control character passes, and is exported as `office`.
6. **A remote network that lost its prefix is one address.** A remote `10.3.0.0` inside an office 10.0.0.0/8 gives 0 faults, and 10.3.0.1 is exported as the office.
7. **"Weiß" and "Weiss" are one customer.** If they're two firms, each gets the other's rows.
8. **Wide IPv6 ranges hold the IPv4-mapped addresses.** An office `::/0` beside a remote 10.0.0.0/8 is exported whole. A system that doesn't read ::ffff:10.0.0.1 as IPv4 would give it the office. And a campus ::fffe:0:0/95, with a building at ::fffe:0:0/96, fails with `too vague` for ::ffff:0.0.0.0/96, whose addresses `locate` says aren't listed.
9. **An export keeps formulas.** A building named `=1+1` is printed as it is, so a spreadsheet that opens the export would run a customer's text.
10. **A crowded range is slow.** 15,000 desks that are each listed under one /8 and at their own address took 31 s. README.md warns that this grows with the product of the two.

NOTES.md's open question also stands: under `--in-use`, a conflict where no phone is still fails the check.

## 2027-01-07, a second review, at f34bbb0
It looked where the first didn't. It found no new kind of bug, but the first review's bug 1 reaches more names than it says.

### What was tried
- What's under a fault, on 2,000 random crowded tables against a separate model: line numbers after blank lines and cells that span lines, repeats, the limit of five rows, that every row at fault is listed, and the order under `no office`. All agreed.
- Every Unicode character in a building's name, and every allowed one in a customer's. None crashed it, and exporting the exported names again changed nothing. 762 IPv6 addresses, with every pattern of zero groups, were spelled as Python spells them.
- A nightly job's surroundings: no environment, stray Python settings, a deleted working folder, odd file and folder names, closed input and standard error, no main.foreign, and 40 runs at once.
- A reader that stalls for 40 s on either output, non-blocking pipes, input that stalls, a limit on file size, a pause, and three signals, both before and during printing. No output was lost with exit 0.
- Text that resembles a network: leading zeros, Arabic digits, a port, brackets, "first-last" and a bare number. Each was refused.
- Several nights in a row, with a stopped export, a new typo or a repair among them.
- Size: a million IPv6 hosts (22 s), a million phones at one address, one row a million times, 500,000 remote rows, and 5.7 million removes and adds. All but the first took 8 s or less.

### Bug
**A Turkish name with a plain "i" is another customer in capitals too, so a remote-access address gets an office.** This is bug 1 above, for names that have no "ı".

    Ali,10.0.0.0/8,office,,HQ,,
    ALİ,10.9.0.0/16,remote,,,,
    ALİ,192.168.0.0/16,office,,Depot,,

- Right: `locate TABLE Ali 10.9.0.1` prints `remote access`. "ALİ" is "Ali" in Turkish capitals, and NOTES.md says that customers' names ignore case.
- Seen: it prints `building HQ` and exits with 0. `check` prints `0 faults`, and `export` has two customers that look nearly alike: `ali`, and `ali` followed by a combining dot (U+0307).
- One spelling in the table is enough to miss a caller. With only `İpek,10.0.0.0/8,office,,HQ,,`, `locate TABLE ipek 10.0.0.1` prints `no location (not listed)`.

### For the owner to decide
README.md or NOTES.md allows each of these, or doesn't say. Each was tried, and could hurt a user.

1. **`export --previous` accepts a table that was never exported, so a night's changes can be lost.** Monday's loaded table has offices for acme at 10.1.0.0/24 and 10.9.0.0/24. Tuesday's makes the second remote and adds `brich,10.8.0.0/24,remote,,,,`, so its export stops with `no office`. Wednesday's drops that row. A job that names yesterday's table then gets only `remove,brich,…`, with exit 0 and no warning, and the remote range keeps its office in the dispatch system. README.md does say to name the table that's loaded. Should it warn of this case?
2. **One typo in a wide row wipes every location inside it, and the export exits with 0.** Take `a,10.0.0.0/8,office,M,,,` and a room at 10.1.1.0/24, and repeat the first row with the campus `m`. The export removes the room, and adds only `a,10.0.0.0/8,conflict,,,,`. Its one warning is `3 faults`, and README.md says that repairs needn't hold up the load. Should it say when usable answers are lost?
3. **Repairing a crowded range makes `check --previous` slow.** The previous table lists 50,000 desks under one /8, and the new one gives each its own address. Either is checked alone in 0.3 s, and `export --previous` takes 0.6 s, but `check --previous` took 87 s (3 s for 10,000 desks). NOTES.md lets a crowded range be slow, but nothing says that the other table's ranges count.
4. **One phone with no address stops every customer's export.** `acme,Spare,` in the list of phones gives exit 2, though phones never change a row. A real list may well have an unplugged phone.
5. **Some characters that can look blank aren't ignored.** They include U+FFFC (left by pasting from a document), U+2800 and U+FFF9. One alone passes as a building. After `acme`, it makes another customer, so a remote row under it misses acme's offices. That's 0 faults if it's on an office row too.
6. **An export drops joiners that are part of a spelling.** The Persian building کتاب‌خانه loses its U+200C, which changes how it's drawn. Names could be compared without them, and still be printed with them.
7. **A conflict's first line can name the lesser problem.** One /24 that's listed for floor 1, for floor 2 and for the campus alone "is given a vaguer place", with no word of the two floors. All three rows are listed under it.
