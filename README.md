# Office Phone Location Audit

Checks the tables that turn an office phone's network address into an emergency location. It reads the ranges with Python's `ipaddress`, compares how they nest with how their places nest, and prints the faults. It can also show whose location would change from the previous table.

## Running it
Building needs Python 3.11 or later and a C compiler. Keep the folder main.foreign beside the program.

    stet build
    tmp/main check samples/table.csv
    tmp/main check samples/table.csv --previous samples/previous.csv --phones samples/phones.csv
    tmp/main locate samples/table.csv acme 10.1.1.20

The last prints `campus Main (conflict)`, and the first says why:

    conflict: acme 10.1.1.0/24 is claimed by 2 buildings in campus Main
      line 3: 10.1.0.0/23 office at campus Main, building North
      line 4: 10.1.1.0/24 office at campus Main, building South, floor 2

| A line that begins with | Means |
|-|-|
| `conflict` | A range is inside another, or equal to it, but its place isn't inside the other's. |
| `remote desk` | A remote row names a place, an office range is inside a remote one, or a remote range is inside a room's. |
| `too vague` | These office addresses resolve to no building. |
| `phone` | This phone resolves to no building, is in a conflict or isn't in any range. |
| `changed`, `changed phone` | The previous table gave another answer. This isn't a fault. |

It exits with 0 if there are no faults, 1 if there are, 2 if the input can't be used and 3 if output was lost. `locate` exits with 1 for an answer that would be a `phone` fault.

## The files
They're CSV in UTF-8, with a header. Columns may come in any order, and others are ignored.

    customer,network,kind,campus,building,floor,room
    acme,10.1.1.0/24,office,Main,North,2,
    acme,10.9.0.0/16,remote,,,,

A network is an IPv4 or IPv6 block, or one address. The kind is `office` or `remote`. An office row needs a campus or a building, and a floor or a room needs a building. A list of phones has the columns `customer,phone,address`.

An address is "remote access" if any remote range covers it. Otherwise, if rows that cover it conflict, it gets the smallest place that contains those rows' places, which may be none. Otherwise it gets the narrowest range's place.

## What's proved
These hold for any rows of one customer, once they've been read:
- Every address gets the answer that's described above.
- An address in a remote-access range never gets an office location.
- If two rows put an address in separate places, any place that it's given contains them both, and is marked as a conflict.
- Reordering or repeating rows never changes an address's answer.
- The search of a range for conflicts and remote desks finds the rows on both sides of each, and no innocent row. The list of ranges to search leaves none out.

## What's only tested
- Reading the CSV, keeping customers apart, and Python's parsing. That Python returns a well-formed block is checked on every call.
- Printing the faults that were found, finding vague and changed addresses, and sharing one answer among a range's phones. These are compared with a slow model on generated tables.
- Size. A million rows took about 11 seconds and 1.1 GB, and twice that with a previous table. Time grows with the square of the number of different rows that cover one address, and 30,000 of those took about 11 seconds.
