#!/bin/sh
# Runs the built console on real files: a sale, its notices, and a second sale through a link.
set -eu

cat > book.csv <<END
loan,borrower,open_quantity,rebate_rate,lot_size
L1,Alder,950,0.10,100
L2,Birch,5000,0.11,1000
L3,Cedar,2000,2.5,100
END

printf 'load %s\nsell 1170\nwrite\ny\n' "$PWD/book.csv" | "$PROGRAM" > out
grep -qx 'Covered, with 30 shares to spare.' out

mkdir links
ln -s ../book.csv links/today.csv
printf 'load links/today.csv\nexclude\n3\nsell 6000\nwrite\ny\n' | "$PROGRAM" > out
grep -qx 'UNCOVERED: 1,250 shares.' out
grep -qx 'Wrote 2 recall notices to book.notices.csv.' out

cut -d, -f2- book.notices.csv > got
diff - got <<END
loan,borrower,quantity
L1,Alder,200
L2,Birch,1000
L1,Alder,750
L2,Birch,4000
END

code=0
echo 'load missing.csv' | "$PROGRAM" 2> err || code=$?
test "$code" = 1
grep -qx 'error: missing.csv: no such file or folder' err

# A proposal that couldn't be printed was never shown, so it isn't written.
rm book.notices.csv
code=0
printf 'load book.csv\nsell 100\nwrite\ny\n' | "$PROGRAM" >&- 2> err || code=$?
test ! -e book.notices.csv
test "$code" = 1
grep -qx "error: nothing was written, because the proposal couldn't be printed" err

# Nor is a question that couldn't be printed taken as asked.
printf 'load book.csv\nsell 100\nwrite\ny\n' | "$PROGRAM" > out
cp book.notices.csv before
code=0
printf 'load book.csv\ncancel 1\ny\n' | "$PROGRAM" >&- 2> err || code=$?
cmp before book.notices.csv
test "$code" = 1
grep -qx "error: nothing was recorded, because the question couldn't be printed" err
