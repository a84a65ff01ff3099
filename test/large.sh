#!/bin/sh
# Runs the built program, $PROGRAM, on large tables.
set -eu

header=customer,network,kind,campus,building,floor,room

# Prints 100,000 rows for 100 customers. Its argument names each building's floor 5.
vendor_table() {
  awk -v header="$header" -v fifth="$1" 'BEGIN {
    print header
    for (c = 0; c < 100; c++) for (b = 0; b < 10; b++) {
      printf "c%d,10.%d.0.0/16,office,Main,B%d,,\n", c, b, b
      for (f = 0; f < 99; f++) printf "c%d,10.%d.%d.0/24,office,Main,B%d,%s,\n", c, b, f, b, f == 5 ? fifth : f
    }
  }'
}

vendor_table 5 > old.csv
vendor_table Mezzanine > new.csv
"$PROGRAM" check new.csv --previous old.csv > out
test "$(tail -n 1 out)" = "0 faults, 1,000 changed ranges"

# Each building has 99 floors, and the rest of its /16 takes 5 blocks.
"$PROGRAM" export new.csv > out 2> err
test "$(wc -l < out)" -eq 104001
test ! -s err
"$PROGRAM" export new.csv --previous old.csv > out
test "$(grep -c '^remove,.*,5,$' out) $(grep -c '^add,.*,Mezzanine,$' out)" = "1000 1000"
test "$(wc -l < out)" -eq 2001

# 1,000 customers each list every address, and the lowest of each family is remote.
awk -v header="$header" 'BEGIN {
  print header
  for (c = 0; c < 1000; c++) {
    printf "c%d,0.0.0.0/0,office,Main,,,\nc%d,0.0.0.0,remote,,,,\n", c, c
    printf "c%d,::/0,office,Main,North,,\nc%d,::,remote,,,,\n", c, c
  }
}' > wide.csv
timeout 40 "$PROGRAM" export wide.csv > out 2> err
test "$(wc -l < out)" -eq $((1 + 1000 * (33 + 129)))
test "$(cat err)" = "1,000 faults"

# One range is listed for each of 5,000 desks, and every desk has a phone.
awk -v header="$header" 'BEGIN {
  print header
  for (d = 0; d < 5000; d++) printf "acme,10.1.0.0/16,office,Main,North,1,%d\n", d
}' > desks.csv
awk 'BEGIN {
  print "customer,phone,address"
  for (d = 0; d < 5000; d++) printf "acme,%d,10.1.%d.%d\n", d, d / 256, d % 256
}' > phones.csv

code=0
"$PROGRAM" check desks.csv --previous desks.csv --phones phones.csv > out || code=$?
test "$code" = 1
test "$(grep -c '^  line ' out)" = 5000
test "$(tail -n 1 out)" = "5,001 faults, 0 changed ranges, 0 changed phones"

# Lists 10.0.0.0/8 for 50,000 desks as the kind $1, and the range $3 for as many more as the kind $2.
# That takes a second or two, and minutes if every pair of rows is compared.
expect_crowded() {
  awk -v header="$header" -v outer="$1" -v inner="$2" -v range="$3" 'BEGIN {
    print header
    for (d = 0; d < 50000; d++) {
      printf "acme,10.0.0.0/8,%s,Main,North,1,a%d\n", outer, d
      printf "acme,%s,%s,Main,North,1,b%d\n", range, inner, d
    }
  }' > crowded.csv

  code=0
  timeout 40 "$PROGRAM" check crowded.csv > out || code=$?
  test "$code" = 1 || { echo "crowded $1 and $2 rows, on $3: exit code $code"; exit 1; }
  test "$(tail -n 1 out)" = "$4"
}

expect_crowded remote remote 10.0.0.0/8 "2 faults"
expect_crowded remote office 10.0.0.0/8 "2 faults"
expect_crowded office remote 10.0.0.0/8 "2 faults"
expect_crowded office office 10.0.0.0/8 "1 fault"
expect_crowded remote remote 10.1.0.0/16 "3 faults"
expect_crowded remote office 10.1.0.0/16 "3 faults"
expect_crowded office remote 10.1.0.0/16 "2 faults"
expect_crowded office office 10.1.0.0/16 "2 faults"

# A campus has 100,000 desks, each with a phone and then a spare address, and one more phone is at
# the first of those. Comparing every span with every phone would take billions of steps.
awk -v header="$header" 'BEGIN {
  print header "\nacme,10.0.0.0/8,office,Main,,," > "campus.csv"
  print "customer,phone,address\nacme,Stray,10.0.0.1" > "phones.csv"
  for (d = 0; d < 100000; d++) {
    address = sprintf("10.%d.%d.%d", d / 32768, d / 128 % 256, d % 128 * 2)
    printf "acme,%s,office,Main,North,1,%d\n", address, d > "campus.csv"
    printf "acme,%d,%s\n", d, address > "phones.csv"
  }
}'

code=0
timeout 40 "$PROGRAM" check campus.csv --phones phones.csv --in-use > out || code=$?
test "$code" = 1
test "$(tail -n 1 out)" = "2 faults, 99,999 unused ranges"
timeout 40 "$PROGRAM" export campus.csv --phones phones.csv --in-use > out 2> err
test "$(cat err)" = "2 faults"

# 50,000 customers each have a phone, and are in capitals in the previous table. That one ends with
# a customer that has no office.
awk -v header="$header" 'BEGIN {
  print header > "new.csv"
  print header > "old.csv"
  print "customer,phone,address" > "phones.csv"
  for (c = 0; c < 50000; c++) {
    printf "Işık Δήμος %d,10.9.0.0/16,remote,,,,\n", c > "new.csv"
    printf "IŞIK ΔΉΜΟΣ %d,10.9.0.0/16,remote,,,,\n", c > "old.csv"
    printf "işik δήμοσ %d,Home,10.9.0.1\n", c > "phones.csv"
  }
  print "brich,10.8.0.0/24,remote,,,," > "old.csv"
}'

timeout 40 "$PROGRAM" export new.csv --previous old.csv --phones phones.csv > out 2> err
test "$(tail -n +2 out)" = "remove,brich,10.8.0.0/24,remote,,,,"
test "$(cat err)" = "warning: the previous table may never have been exported"
