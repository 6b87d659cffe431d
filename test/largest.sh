#!/bin/sh
# Runs the built program, $PROGRAM, on full-size inputs whose answers are known from arithmetic.
set -eu

# Writes a file of $1 lines. The quantity $2 and the value $3 are expressions in the line number i.
write_lines() {
  echo invoice,line,quantity,value
  for i in $(seq "$1"); do echo "A,$i,$(($2)),$(($3))"; done
} > in

expect_line() {
  grep -qxF -- "$1" out || { echo "expected '$1', but got: $(head -n 70 out)"; exit 1; }
}

# Checks the line numbers in the table that's under the heading $1.
expect_section() {
  got=$(sed -n "/^$1:/,/^\$/s/^  A#\([0-9]*\) .*/\1/p" out)
  [ "$got" = "$2" ] || { echo "$1: expected" $2 "but got" $got; exit 1; }
}

# Every subset of powers of two has its own total, so the table is as full as it gets.
write_lines 48 '1 << ((i - 1) % 24)' 'i > 24 ? 1 << ((i - 1) % 24) : 0'
"$PROGRAM" in -q $((2 * 0xaaaaaa)) -v $((0xaaaaaa)) > out
expect_line 'Unique match.'
expect_section 'Lines in the match' "$(seq 2 2 48)"

# There are 48 choose 24 matches among equal lines.
write_lines 48 1 1
"$PROGRAM" in -q 24 -v 24 > out
expect_line 'Ambiguous: 32,247,603,683,100 matches.'
expect_line 'Lines in every match: none'
expect_line '  ... and 32,247,603,683,050 more, which --all lists.'

# A list that would never end starts at once, and stops when its reader does.
"$PROGRAM" in -q 24 -v 24 --all | head -n 100000 > out
expect_line "  1. $(seq -f 'A#%g' -s ', ' 24)"

# The first and last lines are needed, and the 46 lines of zeros are each free to join them.
write_lines 48 'i == 1' 'i == 48'
"$PROGRAM" in -q 1 -v 1 > out
expect_line 'Ambiguous: 70,368,744,177,664 matches.'
expect_section 'Lines in every match' "$(seq 1 47 48)"
expect_section 'Lines in only some matches' "$(seq 2 47)"

# The largest amounts don't overflow, even when all the credits are in one half. A match has one
# more charge than it has credits, so there are 48 choose 23.
largest=99999999999999
write_lines 48 'i <= 24 ? largest : -largest' 'i <= 24 ? largest : -largest'
"$PROGRAM" in -q $largest -v $largest > out
expect_line 'Ambiguous: 30,957,699,535,776 matches.'

# A limit on the lines doesn't overflow either. There are 24 single charges, and 276 pairs of them that
# can each take any of the 24 credits.
"$PROGRAM" in -q $largest -v $largest --max-lines 4 > out
expect_line 'Ambiguous: 6,648 matches under these conditions.'

# Those lines give the same report with semicolons, in either style.
for amount in 99,999,999,999,999.00 99.999.999.999.999,00; do
  sed "s/,/;/g; s/$largest/$amount/g" in | "$PROGRAM" -q $largest -v $largest --max-lines 4 > again
  diff out again
done

# A two-way amount that could be read wrongly, a total and a saved ditto mark are each refused, even
# if they're only in the last of 48 lines.
expect_refusal() {
  { echo 'invoice;line;quantity;value'; seq -f "A;%g;1;$1" 47; echo "$2"; } > in
  code=0
  "$PROGRAM" in -q 1 -v 1 > out 2> err || code=$?
  [ $code = 2 ] && [ ! -s out ] && grep -qF -- "row 49: $3" err ||
    { echo "$2: expected '$3', but got $code: $(cat err)"; exit 1; }
}

expect_refusal 1.00 'B;1;1;6.250' 'the value has too many decimal places'
expect_refusal 1 'B;1;1.200;1' 'the quantity 1.200 could have decimals or thousands'
expect_refusal 1 'A;Total;47;47' 'this looks like a total'
expect_refusal 1 'B;1;1;12,345' 'the value 12,345 could have decimals or thousands'
expect_refusal 1 '"""";48;1;1' 'the invoice has no letter or digit'

# With conditions, 40 lines have to be done in 10 seconds.
narrow() { (ulimit -t 10; exec "$PROGRAM" in "$@") > out; }

# Billions of sets add up, and the few that are short all end on the last two lines.
write_lines 38 1 2
printf 'Q,1,10,20.00\nR,1,10,20.00\n' >> in
narrow -q 20 -v 40.00 --max-lines 10
diff - out << END
Declared: quantity 20, value 40.00
Searched every combination of 40 lines.

Conditions:
  At most 10 lines
Matches without these conditions: 34,523,468,123

Unique match under these conditions.

Lines in the match:
  Line  Quantity  Value
  Q#1         10  20.00
  R#1         10  20.00
END

# Now either of those can also go with any 10 of the 38.
narrow -q 20 -v 40.00 --max-lines 19
expect_line 'Ambiguous: 945,467,513 matches under these conditions.'
expect_line "  1. $(seq -f 'A#%g' -s ', ' 10), Q#1"

# These leave 36 choose 19.
narrow -q 20 -v 40.00 --with A#38 --without A#1 --without Q --without R
expect_line 'Ambiguous: 8,597,496,600 matches under these conditions.'
expect_section 'Lines in every match' 38
expect_section 'Lines in only some matches' "$(seq 2 37)"
expect_line "  1. $(seq -f 'A#%g' -s ', ' 2 20), A#38"

# Invoice A has the first and last lines, and each line of zeros is an invoice. Up to 18 of those 37
# may join it, as half of their sets do.
{ echo invoice,line,quantity,value; echo A,1,1,1; seq -f '%g,1,0,0' 38; echo A,2,0,0; } > in
narrow -q 1 -v 1 --whole-invoices --without 1 --max-lines 20
expect_line 'Ambiguous: 68,719,476,736 matches under these conditions.'
expect_section 'Lines in every match' "$(seq 2)"
expect_line '  50. A#1, 2#1, 6#1, 7#1, A#2'
