# Office Phone Location Audit

When someone makes an emergency call from an office phone, a table turns the phone's network address into a building, a floor and a room. This command is for the dispatch vendor who loads those tables. It finds ranges that two places claim, remote-access ranges that are given a desk, and addresses that lead to no building. It then exports answers that are safe to load.

## From a table to an export
Build the program with `stet build`, which needs Python 3.11 or later and a C compiler. That writes tmp/main. If you move it, keep the folder main.foreign beside it.

**1. Start with a table.** Each row puts one of a customer's network ranges in an office, or marks it as remote access.

    $ cat samples/table.csv
    customer,network,kind,campus,building,floor,room
    acme,10.1.0.0/22,office,Main,,,
    acme,10.1.0.0/23,office,Main,North,,
    acme,10.1.1.0/24,office,Main,South,2,
    acme,10.1.2.0/24,office,Main,South,,
    acme,10.9.0.0/16,remote,,,,
    acme,10.9.4.7,office,Main,North,1,104
    birch,10.1.0.0/16,office,,Depot,,

**2. Check it.** A dispatch system takes the narrowest range. So this table would send responders to one of two disputed buildings, and to room 104 for a remote caller. The check shows what needs repair.

    $ tmp/main check samples/table.csv
    conflict: acme 10.1.1.0/24 is claimed by 2 buildings in campus Main
      line 3: 10.1.0.0/23 office at campus Main, building North
      line 4: 10.1.1.0/24 office at campus Main, building South, floor 2
    remote desk: acme 10.9.4.7/32 is remote access, but is given a fixed place
      line 6: 10.9.0.0/16 remote
      line 7: 10.9.4.7/32 office at campus Main, building North, floor 1, room 104
    too vague: acme 10.1.1.0/24 resolves only to campus Main (conflict)
    too vague: acme 10.1.3.0/24 resolves only to campus Main
    4 faults

**3. Export its answers, and load those in its place.** You needn't wait for the repairs. The disputed range gets just the campus, and the remote range gets no place.

    $ tmp/main export samples/table.csv > tmp/answers.csv
    4 faults
    $ cat tmp/answers.csv
    customer,network,status,campus,building,floor,room
    acme,10.1.0.0/24,office,Main,North,,
    acme,10.1.1.0/24,conflict,Main,,,
    acme,10.1.2.0/24,office,Main,South,,
    acme,10.1.3.0/24,vague,Main,,,
    acme,10.9.0.0/16,remote,,,,
    birch,10.1.0.0/16,office,,Depot,,

**Load an export only if the command exited with 0.** You can also look up one address:

    $ tmp/main locate samples/table.csv acme 10.1.1.20
    campus Main (conflict)

An address is "remote access" if any remote range covers it. Otherwise, if rows that cover it conflict, it gets the smallest place that contains those rows' places, which may be none. Otherwise it gets the narrowest range's place.

## What's proved, and what's only tested
The proofs start from a file's cells and the ranges that Python made of them, and hold for any table on any run that finishes. They say which answer, fault, change or row is printed, but not that its text is right. An IPv4 address that's written as IPv6 counts only in its IPv4 form.

These things are proved:
- A row that can't be read stops the run, with no answers. Otherwise every row reaches its own customer.
- Every address gets the answer that's described above, from its own customer's rows alone, in whatever order they come. So a remote-access address never gets an office, and conflicting rows resolve only to a place that contains them both.
- `check` reports every fault that's listed below, and every address or listed phone whose answer has changed. Each one that it finds is real. Unless output is lost, it exits with 1 if there's a fault, and with 0 if there's none.
- The one exception is `--in-use`. It passes over a `too vague` range exactly when its customer has a listed phone at an office address, and none in the range.
- An export has each listed address in exactly one of its customer's rows, with the answer that `locate` gives, and with any control characters replaced. It has no other address.
- Applying an export's removes and adds in order gives the new table's rows, and never puts a customer's address in two.
- An export of readable files is stopped exactly when the table has an `empty` or `no office` fault. Otherwise it has a warning exactly when the previous table has one.

These things are only tested, many of them against a slow model of the rules:
- The command line, the CSV and the networks are read rightly, and good input is never refused.
- The right spellings count as one customer or as a placeholder, and a customer is printed as described below.
- Each line shows the right customer, range, phone and place, and the right rows are under it. The lines are in order, and none is extra. The counts and standard error are right.
- An export has the fewest rows that it can, and each remove matches a row of the earlier export.
- A run finishes without a crash, even on a large table.

## Reading a check
`check TABLE` takes `--previous TABLE` to show whose location would change, and `--phones FILE` to check a list of phones too. The folder samples/ has one of each.

| A line that begins with | Means |
|-|-|
| `empty` | The table has no rows, blank ones aside, so loading it would wipe every location. |
| `no office` | All of this customer's rows are remote, and `--phones` lists none of its phones. Its name may be a misspelling of another's. |
| `conflict` | A range is inside another, or equal to it, but its place isn't inside the other's. |
| `remote desk` | A remote row names a place, an office range is inside a remote one, or a remote range is inside a room's. |
| `too vague` | These office addresses resolve to no building. |
| `phone` | This phone resolves to no building, is in a conflict or isn't in any range. |
| `changed`, `changed phone` | The previous table gave this range or phone another answer. This isn't a fault. |

`no office` is the only guard against a misspelled customer, and it misses a misspelling that's also on an office row or a listed phone. If a customer really has no office, list one of its phones, at any address.

`check` exits with 0 if there are no faults, and with 1 if there are. `locate` exits with 1 for an answer that would be a `phone` fault. Every command exits with 2 if its input can't be used, and with 3 if output was lost, or 141 if its reader closed the pipe.

### Passing over unused ranges
A campus often has one wide range, whose spare addresses are `too vague` every night. Add `--in-use` to `--phones` to pass over each `too vague` line whose range holds none of that customer's listed phones. One phone anywhere in the range keeps the whole line. A range that's passed over isn't a fault, and the summary ends with how many there were, as in `4 faults, 1 unused range`. Other faults and changes are shown even where no phone is.

A customer is checked in full unless one of its listed phones is at an office address. That's one that an office row of its own covers, and no remote row of its own does. A vague or disputed one counts, in IPv4 or IPv6.

**`--in-use` is only as good as the list of phones.** A phone that's missing from the list, or has moved since it was made, may be in a range that was passed over. The table then passes, though a call from that phone resolves to no building. Just one phone at an office address is enough to have a customer's other ranges passed over, so keep each customer's list complete and current.

## Loading an export
An export has the answers of `locate` in the fewest blocks, and none of a customer's overlap.

| Status | Means |
|-|-|
| `remote` | The range is remote access, and has no place. |
| `conflict` | Rows disagree. The place contains them all, and may be none. |
| `vague` | The rows agree, but name no building. |
| `office` | The place is a building, or is inside one. |

Rows go by customer, then IPv4 before IPv6, then by address. A network always has its prefix, a cell is quoted only if it has a comma or a quote, and lines end in a line feed. An export is refused as a table, since checking one would hide its conflicts.

`export` exits with 0 once it's all printed, and standard error has the number of faults that `check` would find, if there are any. But `empty` and `no office` stop it. It then prints no rows, names those faults on standard error, and exits with 2. `--phones` lifts `no office` as it does for `check`. It and `--in-use` can change the number of faults, but never a row.

### Loading only what changed
If an earlier table's export is already loaded, name that table to get only the rows that differ. Apply them in order, since each customer's removes come before its adds. If nothing differs, there's only the header.

    $ tmp/main export samples/table.csv --previous samples/previous.csv
    action,customer,network,status,campus,building,floor,room
    remove,acme,10.1.1.0/24,office,Main,North,2,
    remove,acme,10.1.2.0/23,office,Main,South,,
    add,acme,10.1.1.0/24,conflict,Main,,,
    add,acme,10.1.2.0/24,office,Main,South,,
    add,acme,10.1.3.0/24,vague,Main,,,
    4 faults

**`export --previous` needs the table that was last loaded,** or the changes in between are lost. The program can't know which that was. If the previous table is empty, or has a `no office` fault by this run's phones, standard error has `warning: the previous table may never have been exported` before any count of faults. The rows and the exit code are the same. Other tables that were never loaded go unnoticed, so when in doubt, replace everything with a full export.

## Fine points

### The files
Files are CSV in UTF-8, with a header. Columns may come in any order, and others are ignored. A network is an IPv4 or IPv6 block, or one address. An office row needs a campus or a building, and its floor or room needs a building. A list of phones has the columns `customer,phone,address`, and each row needs all three.

A campus, building, floor or room counts as blank if its whole cell is one of six placeholders, in any case: `N/A`, `none`, `unknown`, `TBD`, `-` or `?`. Anything else is a name, even "NA", "#N/A" or "NULL".

A quoted cell may span lines. But two stray quotes, such as ditto marks, are valid CSV that swallows the rows between them. So a file is refused if a row or the header spans lines and its cells hold at least a row's worth of commas, or if the header spans lines and no row follows. A real note of that shape is refused too, until some commas or its line breaks are taken out. A row can still be swallowed, unnoticed, if a line with one of the stray quotes also lacks some of its commas.

### Customers' names
A customer's name ignores case wherever it's given, and has one spelling in exports and reports. A system that loads an export has to look for that spelling. Places' and phones' names keep their own letters.

| Typed | Printed | Rule |
|-|-|-|
| Müller, MÜLLER | `müller` | It's in lower case, with single spaces. Accents count, so "Muller" is another customer. |
| Işık, IŞIK | `işik` | I, i, İ, ı and an i with a combining dot above are all `i`. |
| Δήμος, ΔΉΜΟΣ, δήμοσ | `δήμος` | A sigma that ends a word is `ς`, as in Unicode's lower case, and any other is `σ`. |
| Großmann, GROSSMANN | `grossmann` | Other letters follow Unicode's case folding, which makes ß `ss`, and leaves Cherokee in capitals. |

So "Weiß" and "Weiss" are one customer, even if they're two firms. And capitals that drop an accent make another customer, as "ΔΗΜΟΣ" does for "Δήμος".

A remove is spelled this way too. So if the loaded rows spell a customer another way, such as `işık` or `δήμοσ`, replace them with a full export.

### IPv4-mapped addresses
An IPv4-mapped address or range, such as ::ffff:10.0.0.1, is read as IPv4. A wider IPv6 range, such as ::/0, gives it no answer, and what's proved of every address goes for its IPv4 form. **A system that loads an export has to look these addresses up as IPv4 too,** since a wider block that holds them is printed whole. An export never has the block ::ffff:0:0/96 itself, which would be read as all of IPv4.

A `too vague` or `changed` range that has only such addresses has no line and is in no count. One that begins or ends with them is printed without them, and one that runs past them on both sides is printed whole.

### Mistakes that get through
- A table that has lost some rows, or was cut short in its last cell, can still pass. So can a remote network that has lost its prefix. Read the changes that `check --previous` shows.
- One typo in a wide row can put every range inside it in conflict, and leave them all with no location. The export still exits with 0, so read the check when the count of faults grows.
- An export keeps a name such as `=1+1` as it is, which a spreadsheet would run as a formula.

### Size
Checking a million rows took about 17 seconds and 0.8 GB, and up to twice that with a previous table. Time also grows with the number of different rows for one range times the number of ranges inside it, in either table, and 4,000 of each took about 6 seconds.

An export takes about a tenth more time than a check, and a fifth more memory. But it holds all of its rows in memory, and one IPv6 address inside a wide range can make over 100 of them. A table with 50,000 such addresses gave 5.6 million rows, in 5 seconds and 1 GB.

## Working on the code
In src/, main.stet reads the files with table_file.stet and phone_list.stet. audit.stet puts a check together from the faults that inspection.stet finds, and exports.stet makes an export. The files that end in _spec.stet state the rules for the proofs, and model.tests is the slow model. Keep both apart from the code that they check. The tests in end_to_end/ run whole commands, and NOTES.md has the rules that this page leaves out. Run `sh .ci/run` before you commit.
