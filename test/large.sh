#!/bin/sh
# Runs the built program, $PROGRAM, on large tables.
set -eu

header=customer,network,kind,campus,building,floor,room

# Prints 100,000 rows for 100 customers. Its argument names each building's floor 5.
vendor_table() {
  awk -v header="$header" -v fifth="$1" 'BEGIN {
    print header
    for (c = 0; c < 100; c++) for (b = 0; b < 10; b++) {
      printf "c%d,10.%d.0.0/16,office,Main,B%d,,\n", c, b, b
      for (f = 0; f < 99; f++) printf "c%d,10.%d.%d.0/24,office,Main,B%d,%s,\n", c, b, f, b, f == 5 ? fifth : f
    }
  }'
}

vendor_table 5 > old.csv
vendor_table Mezzanine > new.csv
"$PROGRAM" check new.csv --previous old.csv > out
test "$(tail -n 1 out)" = "0 faults, 1,000 changed ranges"

# One range is listed for each of 5,000 desks, and every desk has a phone.
awk -v header="$header" 'BEGIN {
  print header
  for (d = 0; d < 5000; d++) printf "acme,10.1.0.0/16,office,Main,North,1,%d\n", d
}' > desks.csv
awk 'BEGIN {
  print "customer,phone,address"
  for (d = 0; d < 5000; d++) printf "acme,%d,10.1.%d.%d\n", d, d / 256, d % 256
}' > phones.csv

code=0
"$PROGRAM" check desks.csv --previous desks.csv --phones phones.csv > out || code=$?
test "$code" = 1
test "$(grep -c '^  line ' out)" = 5000
test "$(tail -n 1 out)" = "5,001 faults, 0 changed ranges, 0 changed phones"

# Twenty times as many desks take a second or two, and minutes if every pair of rows is compared.
awk -v header="$header" 'BEGIN {
  print header
  for (d = 0; d < 100000; d++) printf "acme,10.1.0.0/16,office,Main,North,1,%d\n", d
}' > desks.csv

code=0
timeout 40 "$PROGRAM" check desks.csv > out || code=$?
test "$code" = 1 || { echo "100,000 desks on one range: exit code $code"; exit 1; }
test "$(tail -n 1 out)" = "1 fault"
