# Reviews

## 2027-01-07, at 84a2d60
Two bugs, both in customers' names that aren't ASCII. None was found in the rules for ranges, in `--in-use` or in the export's blocks.

### What was tried
- 3,000 random sets of a table, a previous table and phones, through the built program and a separate model in Python. They had both families, mapped addresses, each family's ends, placeholders and shuffled columns. The faults, changes, counts, exit codes, exports and removes and adds all agreed, with and without `--in-use`.
- Odd files: CRLF, lone CR, a byte-order mark, UTF-16, Latin-1, no bytes, stray quotes, netmasks, control characters, a file joined to itself, and an export fed back in. Each was read rightly or refused, apart from the gaps below.
- Links to the table and the program, pipes, a full or closed output, and misused options.
- Every letter that has another case, in a customer's name.
- Size: 3 million rows (23 s), 500,000 customers with a phone each, 500,000 bad rows, 300,000 IPv6 subnets, 200,000 rows for each of two ranges, and a 5 MB cell. All but the first took 7 s or less.

Tables below have the header `customer,network,kind,campus,building,floor,room`.

### Bugs
**1. A Turkish name in capitals is another customer, so a remote-access address gets an office.**

    Işık,10.0.0.0/8,office,,HQ,,
    IŞIK,10.9.0.0/16,remote,,,,
    IŞIK,192.168.0.0/16,office,,Depot,,

- Right: `locate TABLE Işık 10.9.0.1` prints `remote access`, as it does with "Müller" and "MÜLLER". NOTES.md says that customers' names ignore case, "IŞIK" is "Işık" in capitals, and SPEC.md says that a remote-access address never gets an office location.
- Seen: it prints `building HQ` and exits with 0. `check` prints `0 faults`, and `export` has two customers, `işik` and `işık`, with all of 10.0.0.0/8 at HQ for the second.
- It takes an office row under each spelling to go unflagged. By Unicode's default capitals, "ı" was the only letter that split a customer.

**2. An export respells some customers.** This one is minor.

    Großmann,10.0.0.0/8,office,,HQ,,
    Δήμος,10.0.0.0/8,office,,HQ,,

- Right: `großmann` and `δήμος`, since NOTES.md says that names are printed in lower case.
- Seen: `export` prints `grossmann` and `δήμοσ`, with no warning. A system that looks its customers up in lower case wouldn't find those rows.

### For the owner to decide
README.md or NOTES.md allows each of these, or doesn't say. Each was tried, and could hurt a user.

1. **One remote phone is enough for `--in-use`.** With `acme,10.0.0.0/8,office,M,,,`, a remote 10.9.0.0/16 and one listed phone at 10.9.0.1, the check prints `0 faults, 2 unused ranges`. No address of acme's resolves to a building. Should only a phone in an office range count?
2. **A misspelled customer passes if a phone has the same misspelling.** With an office 10.0.0.0/8 for `acme`, and both a remote 10.9.0.0/16 and a phone for `acmee`, there are 0 faults. The export gives acme's remote addresses the office.
3. **Stray quotes can still swallow a remote row.** `a,10.1.0.0/16,office,Main,North,,"` followed by `a,10.1.2.0/24,remote"` gives 0 faults. The whole /16 is exported as an office, in a room named `a,10.1.2.0/24,remote`. Should a line break in one of the seven columns be refused?
4. **A file that's cut short in its last cell passes.** A last line that ends `,1,10` in place of `,1,104` is exported as room 10, with 0 faults. Its only sign is the missing final line feed. A table that lost whole rows passes too: with `--previous`, dropping every old customer was 0 faults, and the export removed them all and exited with 0.
5. **Other placeholders are buildings.** A building named `#N/A` (a spreadsheet's failed lookup), `NULL`, `—`, a properly quoted ditto mark or one control character passes, and is exported as `office`.
6. **A remote network that lost its prefix is one address.** A remote `10.3.0.0` inside an office 10.0.0.0/8 gives 0 faults, and 10.3.0.1 is exported as the office.
7. **"Weiß" and "Weiss" are one customer.** If they're two firms, each gets the other's rows.
8. **Wide IPv6 ranges hold the IPv4-mapped addresses.** An office `::/0` beside a remote 10.0.0.0/8 is exported whole. A system that doesn't read ::ffff:10.0.0.1 as IPv4 would give it the office. And a campus ::fffe:0:0/95, with a building at ::fffe:0:0/96, fails with `too vague` for ::ffff:0.0.0.0/96, whose addresses `locate` says aren't listed.
9. **An export keeps formulas.** A building named `=1+1` is printed as it is, so a spreadsheet that opens the export would run a customer's text.
10. **A crowded range is slow.** 15,000 desks that are each listed under one /8 and at their own address took 31 s. README.md warns that this grows with the product of the two.

NOTES.md's open question also stands: under `--in-use`, a conflict where no phone is still fails the check.
