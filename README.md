# Office Phone Location Audit

Checks the tables that turn an office phone's network address into an emergency location. It reads the ranges with Python's `ipaddress`, compares how they nest with how their places nest, and prints the faults. It can also show whose location would change from the previous table, and export answers that are safe to load.

## Running it
Building needs Python 3.11 or later and a C compiler. Keep the folder main.foreign beside the program.

    stet build
    tmp/main check samples/table.csv
    tmp/main check samples/table.csv --previous samples/previous.csv --phones samples/phones.csv
    tmp/main locate samples/table.csv acme 10.1.1.20

The last prints `campus Main (conflict)`, and the first says why:

    conflict: acme 10.1.1.0/24 is claimed by 2 buildings in campus Main
      line 3: 10.1.0.0/23 office at campus Main, building North
      line 4: 10.1.1.0/24 office at campus Main, building South, floor 2

| A line that begins with | Means |
|-|-|
| `empty` | The table has no rows, blank ones aside, so loading it would wipe every location. |
| `no office` | All of this customer's rows are remote, and `--phones` lists none of its phones. Its name may be a misspelling of another's. |
| `conflict` | A range is inside another, or equal to it, but its place isn't inside the other's. |
| `remote desk` | A remote row names a place, an office range is inside a remote one, or a remote range is inside a room's. |
| `too vague` | These office addresses resolve to no building. |
| `phone` | This phone resolves to no building, is in a conflict or isn't in any range. |
| `changed`, `changed phone` | The previous table gave another answer. This isn't a fault. |

`no office` is the only guard against a misspelled customer, since spellings aren't guessed at and names aren't joined. A misspelling that's also on an office row or a listed phone isn't caught. A customer that really has no office loses this fault once one of its phones is listed, at any address.

An IPv4-mapped address, such as ::ffff:10.0.0.1, is read as IPv4, so no IPv6 range gives it an answer. A `too vague` or `changed` range that has only such addresses has no line and is in no count, and one that begins or ends with them is printed without them. One that runs past them on both sides, such as ::/0, is printed whole.

It exits with 0 if there are no faults, 1 if there are, 2 if the input can't be used and 3 if output was lost, or 141 if its reader closed the pipe. `locate` exits with 1 for an answer that would be a `phone` fault.

## Passing over unused ranges
A campus often has one wide range, whose spare addresses are `too vague` every night. `--in-use` passes over each `too vague` line whose range holds none of that customer's listed phones. Such a range has no line and isn't a fault, so the table can exit with 0. The summary ends with how many there were:

    $ tmp/main check samples/table.csv --phones samples/phones.csv --in-use
    …
    too vague: acme 10.1.3.0/24 resolves only to campus Main
    phone: acme "Ann Lee" at 10.1.3.20 resolves only to campus Main
    4 faults, 1 unused range

- A range is judged as it would be printed. One phone anywhere in it keeps the whole line, but another customer's phone doesn't.
- A customer is checked in full unless one of its listed phones is at an office address: one that an office row of its own covers, and no remote row of its own does. A vague or disputed one counts, in either family.
- Nothing else is passed over. A `conflict` or a `remote desk` is a fault even where no phone is, and `--previous` shows changes in unused ranges too.
- It needs `--phones`, and is refused with exit 2 without it.

**`--in-use` is only as good as the list of phones.** A phone that's missing from the list, or has moved since it was made, may be in a range that was passed over. The table then passes, though a call from that phone resolves to no building. Just one phone at an office address is enough to have a customer's other ranges passed over, so keep each customer's list complete and current.

## From checking to exporting
A dispatch system takes the narrowest range. So the sample table itself would give a remote-access address room 104, and send responders to one of two disputed buildings. Check it to see what needs repair:

    $ tmp/main check samples/table.csv
    conflict: acme 10.1.1.0/24 is claimed by 2 buildings in campus Main
    …
    4 faults

The repairs needn't hold up the load. `export TABLE [--phones FILE [--in-use]] [--previous TABLE]` prints the answers of `locate`, in the fewest blocks, and none of a customer's overlap:

    $ tmp/main export samples/table.csv > answers.csv
    4 faults
    $ cat answers.csv
    customer,network,status,campus,building,floor,room
    acme,10.1.0.0/24,office,Main,North,,
    acme,10.1.1.0/24,conflict,Main,,,
    acme,10.1.2.0/24,office,Main,South,,
    acme,10.1.3.0/24,vague,Main,,,
    acme,10.9.0.0/16,remote,,,,
    birch,10.1.0.0/16,office,,Depot,,

| Status | Means |
|-|-|
| `remote` | Remote access, with no place. |
| `conflict` | Rows disagree. The place contains them all, and may be none. |
| `vague` | Any other answer with no building. |
| `office` | A building, or a place inside one. |

Rows go by customer, then IPv4 before IPv6, then by address. A network always has its prefix, and an unlisted address is in no row. A cell is quoted only if it has a comma or a quote, and lines end in a line feed. An export has no `kind` column, so it's refused as a table, since checking one would hide its conflicts.

If an earlier table's export is already loaded, name that table to get only the rows that differ. Apply them in order, since each customer's removes come before its adds. If nothing differs, there's only the header.

    $ tmp/main export samples/table.csv --previous samples/previous.csv
    action,customer,network,status,campus,building,floor,room
    remove,acme,10.1.1.0/24,office,Main,North,2,
    remove,acme,10.1.2.0/23,office,Main,South,,
    add,acme,10.1.1.0/24,conflict,Main,,,
    add,acme,10.1.2.0/24,office,Main,South,,
    add,acme,10.1.3.0/24,vague,Main,,,
    4 faults

`export` exits with 0 once it's all printed, and standard error has the number of faults that `check` would find, if there are any. But `empty` and `no office` stop it: it prints nothing, puts each such fault's first line on standard error, and exits with 2. `--phones` lifts `no office` as it does for `check`, and never changes a row. Nor does `--in-use`, which makes the number that of `check --in-use`, with no word of unused ranges. The previous table's faults don't count, and it may be empty. Unusable input and lost output exit as they do for `check`, so load the output only after a 0.

**`--previous` has to be the table that was last loaded,** or the changes in between are lost. The program can't know which that was. But if the previous table is empty, or has a `no office` fault by this run's phones, its own export would be stopped. So standard error then has this line, after the rows and before any count of faults:

    warning: the previous table may never have been exported

The rows and the exit code are the same, and there's no warning if this export is stopped or its output is lost. The limit is that other tables that were never loaded go unnoticed. When in doubt, replace everything with a full export.

## How customers are spelled
A customer's name ignores case wherever it's given, and has one spelling in exports and reports. A system that loads an export has to look for that spelling. Places' and phones' names keep their own letters.

| Typed | Printed | Rule |
|-|-|-|
| Müller, MÜLLER | `müller` | It's in lower case, with single spaces. Accents count, so "Muller" is another customer. |
| Işık, IŞIK | `işik` | I, i, İ, ı and an i with a combining dot above are all `i`. |
| Δήμος, ΔΉΜΟΣ, δήμοσ | `δήμος` | A sigma that ends a word is `ς`, as in Unicode's lower case, and any other is `σ`. |
| Großmann, GROSSMANN | `grossmann` | Other letters follow Unicode's case folding, which makes ß `ss`, and leaves Cherokee in capitals. |

There are two limits. "Weiß" and "Weiss" are one customer, even if they're two firms. And capitals that drop an accent make another customer, as "ΔΗΜΟΣ" does for "Δήμος".

A remove is spelled this way too. So if the loaded rows spell a customer another way, such as `işık` or `δήμοσ`, replace them with a full export.

## The files
They're CSV in UTF-8, with a header. Columns may come in any order, and others are ignored.

    customer,network,kind,campus,building,floor,room
    acme,10.1.1.0/24,office,Main,North,2,
    acme,10.9.0.0/16,remote,,,,

A network is an IPv4 or IPv6 block, or one address. The kind is `office` or `remote`. An office row needs a campus or a building, and a floor or a room needs a building. A list of phones has the columns `customer,phone,address`.

A campus, building, floor or room counts as blank if its whole cell is one of six placeholders: `N/A`, `none`, `unknown`, `TBD`, `-` or `?`. Case, extra spacing and invisible characters are ignored, and this goes for the previous table too. Anything else is a name, such as "NA", "-1" or "Unknown Hall". Customers' and phones' names aren't affected.

A quoted cell may span lines. But two stray quotes, such as ditto marks, are valid CSV that swallows the rows between them. So a file is refused if a row or the header spans lines and its cells hold at least a row's worth of commas, or if the header spans lines and no row follows. A real note of that shape is refused too, until some commas or its line breaks are taken out. The limit is that a row can still be swallowed, unnoticed, if a line with one of the stray quotes also lacks some of its commas.

An address is "remote access" if any remote range covers it. Otherwise, if rows that cover it conflict, it gets the smallest place that contains those rows' places, which may be none. Otherwise it gets the narrowest range's place.

## What's proved
The proofs start from a file's cells and the ranges that Python made of them. They hold for any table, in both address families, on runs that finish. Three gaps are shared by the rules below:
- **The words are only tested.** It's proved which answer, fault, change or export row is printed, but not that its text shows the right customer, range, phone and place.
- **It's only tested that good input is never refused.** It's proved that bad input exits with 2, but not that nothing else does.
- **Look up an address such as ::ffff:10.0.0.1 as IPv4,** as `locate` does. In a report or an export, a wide IPv6 range such as ::/0 also holds these IPv4-mapped addresses, and its answer isn't theirs. What's said below of every address goes for their IPv4 form.

**Reading**
- A table is refused exactly when a row has no customer or one with a control character, no network, an unknown kind, or an office place that's incomplete. If any file is refused, the tool prints no answer and exits with 2.
- Every row that's read from the named file reaches its own customer, with its range, kind and place. A customer has no other rows.
- No part of a row's place is a placeholder once it's read. Which words those are is only tested.
- A list of phones is refused exactly when a row lacks a customer, a name or one address. Otherwise each of its phones is checked once.

**Answers**
- Every address gets the answer that's described above, from its own customer's rows alone.
- An address in a remote-access range never gets an office location.
- If two rows put an address in separate places, any place that it's given contains them both, and is marked as a conflict.
- Reordering or repeating rows never changes an address's answer.
- `locate` prints the answer for the customer and address that it's given, and a listed phone gets the same one. Unless output is lost, `locate` exits with 1 if a dispatcher couldn't act on the answer, and with 0 if they could.

**The report of `check`**
- A table with no rows never passes, and its report begins with the `empty` line.
- Every customer that has only remote rows and no listed phone has a `no office` line. So in a table that passes, each remote row's customer also has an office row or a listed phone.
- Every conflict and remote desk has a line. That includes two office rows that put one address in separate places, and any row that gives a room to a remote-access address. The claims define these apart from the code that finds them.
- Without `--in-use`, every address that resolves to no building is in a `too vague` line.
- With it, a `too vague` range stops being a fault exactly when its customer has a listed phone at an office address, and none in the range. Every other fault keeps its line, and a table with no other fault passes.
- In a table that passes, any customer with a vague address has a listed phone that resolves to a building.
- With or without it, every listed phone that a dispatcher couldn't act on has a `phone` line, and fails the check.
- Every address whose answer differs from the previous table's is in a `changed` line, and every such listed phone has a `changed phone` line.
- No `too vague` or `changed` range that it finds begins or ends with an IPv4-mapped address, and `locate` agrees with it at both ends.
- Every fault and change that it finds is real. It's only tested that the report has no extra line, such as one for a range that was passed over.
- Unless output is lost, all of the report is printed, and it exits with 1 if there's a fault and with 0 if there's none.

**The export**
- Every address that a customer lists is in exactly one of its rows, which has the answer that `locate` gives, with control characters replaced. An unlisted address is in none.
- No row's block is made of IPv4-mapped addresses alone.
- A row that holds a remote-access address has no place.
- A full export's rows go by customer, then family, then address.
- The removes are the rows that only the previous table gives, and the adds are those that only the new one gives. Applying them in order gives exactly the new table's rows, and at no point is a customer's address in two rows. It's only tested that their blocks are cut as a full export's are, so that each remove matches a row that you loaded.
- If its files can be read, an export is stopped exactly when the table is empty, or has a customer with only remote rows and no listed phone. It then prints nothing to standard output, and exits with 2. Otherwise, unless output is lost, it prints a line for every row, or for every remove and add, and exits with 0.
- An export that isn't stopped has a warning exactly when its previous table is empty, or has such a customer. Printing the warning is only tested.

## What's only tested
- Getting cells from a file: the CSV, its headings, stray quotes and tidying, and refusing a file for any of those. So are which spellings count as one customer, how a customer is printed, and that a table with placeholders gets the same report and answers as one with blanks.
- Python's parsing, and turning what it returns into a range or one address. That it returns one well-formed block or refusal for each cell is checked on every call.
- Reading the command line, and refusing `--in-use` without `--phones`.
- The wording and order of lines, that none is repeated or made up, that a `too vague` line's range is as long as it can be, the summary and its counts, and what's indented under a line: a fault's rows, and a change's `was` and `now`. A slow model checks the answers, spans, unused ranges, phones and rows in the printed report. It's tried on tables over eight neighboring addresses, and on tables with both families, ranges from /0 to one address, and each family's first and last address. Answers and spans are also tried around the IPv4-mapped addresses.
- How an export's row is written: its status, columns, spelling and quotes. So is that there are as few rows as can be, that the removes and adds are in the usual order and aren't repeated, and what goes to standard error. The slow model checks exports, on the first two kinds of table.
- That a run finishes without a crash.
- Size. A million rows took about 17 seconds and 0.8 GB, and up to twice that with a previous table. `--in-use` added nothing to that, with a million phones and as many unused ranges. Time also grows with the number of different rows for one range times the number of ranges inside it, and 4,000 of each took about 6 seconds. An export takes about a tenth more time than `check`, and a fifth more memory, however wide its ranges are. But it holds all of its rows in memory, and one IPv6 address inside a wide range can make over 100 of them: 50,000 such addresses gave 5.6 million rows, in 5 seconds and 1 GB.
