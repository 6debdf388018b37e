#!/bin/sh
# Claims that couldn't be written mustn't pass for a complete list.
if [ ! -w /dev/full ]; then
  echo "this system has no device that's always full" > "$SKIP_FILE"
  exit 0
fi

echo supplier,starts,ends,window_days > agreements.csv
echo supplier,item,effective,price > announcements.csv
echo id,supplier,item,units,unit_cost,bought,store,arrived > lots.csv
echo id,item,units,store,sold > sales.csv
echo id,item,units,from,to,shipped,arrived > transfers.csv
echo id,sale,units,store,returned > customer_returns.csv
echo id,lot,units,store,shipped > supplier_returns.csv

"$PROGRAM" claims . --as-of 2026-01-01 > /dev/full 2> message
[ $? -eq 3 ] && grep -q "the output is incomplete" message || exit 1

# Nor may an item be skipped unnoticed, whichever stream is lost.
echo S1,drill,1,South,2025-12-01 >> sales.csv
"$PROGRAM" claims . --as-of 2026-01-01 --skip-short > /dev/full 2> message
[ $? -eq 3 ] && grep -q "skipped drill" message || exit 1

"$PROGRAM" claims . --as-of 2026-01-01 --skip-short > claims.out 2> /dev/full
[ $? -eq 3 ]
