#!/bin/sh
# Runs the built program, $PROGRAM, on full-size files like those of a real backlog. The checksums are
# of the reports from a plain search, which stored every subset of the first half in one table.
set -eu

# Sets $drawn to a number from 1 to $1.
draw() {
  seed=$(((seed * 48271) % 2147483647))
  drawn=$((seed % $1 + 1))
}

# Writes a file of $2 lines of the kind $1, and adds up $3 of them in $units and $cents.
write_lines() {
  echo invoice,line,quantity,value
  units=0 cents=0 wanted=$3
  for i in $(seq "$2"); do
    if [ "$i" = 1 ] || [ "$1" = many-prices ]; then draw 199001; price=$((drawn + 999)); fi
    case $1 in
      round-packs) draw 40; quantity=$((50 * drawn)) ;;
      three-products) draw 3; price=$((drawn * drawn * 12347)); draw 8; quantity=$((250 * drawn)) ;;
      *) draw 5000; quantity=$drawn ;;
    esac
    value=$(((quantity * price + 50) / 100))
    echo "A,$i,$quantity,$(money $value)"

    draw $(($2 - i + 1))
    if [ "$drawn" -le "$wanted" ]; then
      units=$((units + quantity)) cents=$((cents + value)) wanted=$((wanted - 1))
    fi
  done
} > in

money() { printf '%d.%02d' $(($1 / 100)) $(($1 % 100)); }

# Checks the reports on files of $2 lines of the kind $1, for declarations that are exact or a cent
# out, against the checksum $3.
expect_reports() {
  seed=20270107
  for chosen in 3 7 12 $(($2 / 2)) $(($2 - 9)); do
    write_lines "$1" "$2" "$chosen"
    "$PROGRAM" in -q $units -v "$(money $cents)" --limit 20000
    "$PROGRAM" in -q $units -v "$(money $((cents + 1)))" || echo "exit code $?"
  done > out
  got=$(cksum < out)
  [ "$got" = "$3" ] || { echo "$1, $2 lines: got $got from:"; grep 'match[es]*\.$' out; exit 1; }
}

expect_reports many-prices 40 '3134045558 6120'
expect_reports one-price 40 '1386884159 8396886'
expect_reports round-packs 40 '3047511770 8446238'
expect_reports three-products 40 '2722576846 8096176'
expect_reports many-prices 48 '1708492177 97512'
expect_reports one-price 48 '3369481963 10128217'
expect_reports round-packs 48 '2472134011 10484879'
expect_reports three-products 48 '3997742250 10560800'
