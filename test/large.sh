#!/bin/sh
# Runs large and awkward books through the built console. Each takes a few seconds.
set -eu

# Checks the notices against the book, for a shortfall of $1 with borrower B0 excluded.
check_notices() {
  # Going by rate and rounding up to lots is a valid cover, so the least loss is no more than that.
  sort -t, -k4,4n book.csv | awk -F, -v need="$1" '
    function refuse(why) { print "large.sh: " why; refused = 1; exit 1 }
    FILENAME == "-" {
      if ($1 == "loan") next
      borrower[$1] = $2; open[$1] = $3; rate[$1] = int($4 * 100 + 0.5); lot[$1] = $5
      if ($2 != "B0" && greedy_total < need) {
        taken = int((need - greedy_total + $5 - 1) / $5) * $5
        if (taken > $3) taken = $3
        greedy_total += taken; greedy_loss += taken * rate[$1]
      }
      next
    }
    FNR > 1 {
      if (borrower[$2] != $3 || $3 == "B0" || $2 in recalled) refuse("wrong loan in " $0)
      if ($4 <= 0 || $4 > open[$2] || ($4 % lot[$2] && $4 != open[$2])) refuse("invalid " $0)
      recalled[$2] = $4; total += $4; loss += $4 * rate[$2]
    }
    END {
      if (refused) exit 1
      if (total < need || loss > greedy_loss) refuse("the cover is short or too dear")
      for (id in recalled) {
        if ((recalled[id] - 1) % lot[id] + 1 <= total - need) refuse(id " has a needless lot")
      }
    }' - book.notices.csv

  # The notices are the rows of the last table that was shown.
  awk '/^Selling/ { rows = 0 }
    /^L[0-9]/ { gsub(/,/, ""); row[++rows] = $1 "," $2 "," $6 }
    END { for (n = 1; n <= rows; n++) print row[n] }' out > shown
  tail -n +2 book.notices.csv | cut -d, -f2- | cmp - shown
}

# Makes a book of $1 loans. The other arguments are awk expressions for the nth loan's open
# quantity, rate and lot size. Then it proposes small, middling and huge sales, and writes the last.
# After that, it writes and checks such sales with a borrower excluded.
try_book() {
  awk "BEGIN {
    print \"loan,borrower,open_quantity,rebate_rate,lot_size\"
    for (n = 1; n <= $1; n++) printf \"L%d,B%d,%d,%.2f,%d\\n\", n, n % 50, $2, $3, $4
  }" > book.csv
  total=$(awk -F, 'NR > 1 { total += $3 } END { printf "%.0f", total }' book.csv)
  need=$((total - 1237))
  rm -f book.notices.csv
  printf 'load book.csv\nbook\nexclude\nnone\nsell 137\nsell %s\nsell %s\nwrite\ny\nload book.csv\n' \
    $((total / 2 + 37)) "$need" | timeout 60 "$PROGRAM" > out
  test "$(grep -c '^Covered' out)" = 3
  awk -F, -v need="$need" 'NR > 1 { total += $4 } END { exit total < need }' book.notices.csv

  usable=$(awk -F, 'NR > 1 && $2 != "B0" { total += $3 } END { printf "%.0f", total }' book.csv)
  for need in 137 $((usable / 2 + 37)) $((usable - 1237)); do
    rm book.notices.csv
    printf 'load book.csv\nexclude\n1\nsell %s\nwrite\ny\n' "$need" | timeout 60 "$PROGRAM" > out
    check_notices "$need"
  done
}

# Many loans, with many rates and mixed lots.
try_book 100000 'n * 7919 % 200000' 'n * 31 % 500 / 100' '(n % 3 ? 100 : 1000)'

# One rate and round lots, so that no sale here can be covered exactly.
try_book 10000 '(1 + n * 7919 % 20000) * 100' 4.25 100

# One rate, and every loan has odd shares.
try_book 2000 '100000 + n * 104729 % 1900000' 4.25 1000

# One rate, and every loan is all or nothing.
try_book 200 '1 + n * n * 7919 % 100000' 4.25 1000000

# Twenty huge all-or-nothing loans at one rate, beside many dearer loans of single shares.
try_book 20000 '(n <= 20 ? 20000000 + n * n * n * 104729 % 30000000 : n * 7919 % 2000)' \
  '(n <= 20 ? 0.25 : 0.26 + n % 40 / 100)' '(n <= 20 ? 50000000 : 1)'

# Two in five loans are at 0%, so they're searched twice.
try_book 100000 'n * 7919 % 200000' '(n % 5 < 2 ? 0 : n % 7 / 10 + 0.1)' 100

# Twenty all-or-nothing loans beside 100,000 that are excluded.
awk 'BEGIN {
  print "loan,borrower,open_quantity,rebate_rate,lot_size"
  for (n = 1; n <= 20; n++) print "A" n ",Alder," 1000000 + n^5 * 7919 % 3999971 ",0.25,5000000"
  for (n = 1; n <= 100000; n++) print "B" n ",Birch,1000,0.2" n % 10 ",1"
}' > book.csv
rm book.notices.csv
printf 'load book.csv\nexclude Birch\nsell 10,000,000\n' | timeout 10 "$PROGRAM" > out
grep -qx 'Covered, with 939 shares to spare.' out
