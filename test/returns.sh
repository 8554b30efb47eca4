#!/bin/sh
# Follows 100,000 recalls through the built console, and one that comes back in 100,000 parts.
set -eu

# Writes a book as of $1, in which each loan has $2 shares.
draw_book() {
  awk -v day="$1" -v open="$2" 'BEGIN {
    print "loan,borrower,open_quantity,rebate_rate,lot_size,as_of"
    for (n = 1; n <= 100000; n++) printf "L%d,B%d,%d,0.25,100,%s\n", n, n % 50, open, day
  }' > book.csv
}

awk 'BEGIN {
  print "written_at,loan,borrower,quantity,returned,cancelled"
  printf "2026-03-02T14:05:09Z,L1,B1,10000000,1 on 2026-03-03"
  for (n = 2; n <= 100000; n++) printf " and 1 on 2026-03-03"
  print ",0"
  for (n = 2; n <= 100000; n++) printf "2026-03-02T14:05:09Z,L%d,B%d,10000000,,0\n", n, n % 50
}' > book.notices.csv

# Every share of the largest book is recalled, until a notice is cancelled.
draw_book 2026-03-02 10000000
printf 'load book.csv\nsell 700\nreturned 2 on 2026-03-04\ny\ncancel 100000\ny\nwrite\ny\nnotices\n' |
  timeout 60 "$PROGRAM" > out
grep -qx "That's after 1,000,000,000,000 shares already recalled in book.notices.csv." out
test "$(grep -c '^UNCOVERED: 700 shares' out)" = 2
grep -Eq '^1 +2026-03-02 +L1 +B1 +10,000,000 +100,000 +0 +9,900,000$' out
grep -Eq '^100001 +[0-9-]+ +L100000 +B0 +700 +0 +0 +700$' out
grep -qx '999,979,900,700 shares due.' out

# In a smaller book, only the loans that had a return or a cancellation still fit.
draw_book 2026-03-04 9900000
echo 'load book.csv' | timeout 60 "$PROGRAM" > out
grep -qx 'Loaded 100,000 loans, 19,799,300 shares open.' out
test "$(grep -c '^Check loan' out)" = 99997

# A cut has to find its lot near the end of the book.
draw_book 2026-03-02 10000000
code=0
printf 'load book.csv\ncancel 99999 4,000,000\ny\nnotices\ncancel 99999 50\ny\n' |
  timeout 60 "$PROGRAM" > out 2> err || code=$?
test "$code" = 1
grep -Eq '^99999 +2026-03-02 +L99999 +B49 +10,000,000 +0 +4,000,000 +6,000,000$' out
grep -qx '999,975,900,700 shares due.' out
grep -q "5,999,950 shares, which isn't whole lots of 100" err
