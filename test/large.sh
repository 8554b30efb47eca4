#!/bin/sh
# Runs large and awkward books through the built console. Each takes about a second.
set -eu

# Makes a book of $1 loans. The other arguments are awk expressions for the nth loan's open
# quantity, rate and lot size. Then it proposes small, middling and huge sales, and writes the last.
try_book() {
  awk "BEGIN {
    print \"loan,borrower,open_quantity,rebate_rate,lot_size\"
    for (n = 1; n <= $1; n++) printf \"L%d,B%d,%d,%.2f,%d\\n\", n, n % 50, $2, $3, $4
  }" > book.csv
  total=$(awk -F, 'NR > 1 { total += $3 } END { printf "%.0f", total }' book.csv)
  need=$((total - 1237))
  rm -f book.notices.csv
  printf 'load book.csv\nbook\nexclude\nnone\nsell 137\nsell %s\nsell %s\nwrite\ny\nload book.csv\n' \
    $((total / 2 + 37)) "$need" | timeout 60 "$PROGRAM" > out
  test "$(grep -c '^Covered' out)" = 3
  awk -F, -v need="$need" 'NR > 1 { total += $4 } END { exit total < need }' book.notices.csv
}

# Many loans, with many rates and mixed lots.
try_book 100000 'n * 7919 % 200000' 'n * 31 % 500 / 100' '(n % 3 ? 100 : 1000)'

# One rate and round lots, so that no sale here can be covered exactly.
try_book 10000 '(1 + n * 7919 % 20000) * 100' 4.25 100

# One rate, and every loan has odd shares.
try_book 2000 '100000 + n * 104729 % 1900000' 4.25 1000

# One rate, and every loan is all or nothing.
try_book 200 '1 + n * n * 7919 % 100000' 4.25 1000000
