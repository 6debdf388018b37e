#!/bin/sh
# A file that's there and can't be read mustn't pass for an empty one, whichever file it is.
cp -r "$(dirname "$0")/../demo" good
echo id,item,units,store,counted > good/counts.csv
echo supplier,lot,item,cut,units,old_cost,new_price,amount > filed.csv

for file in $(ls good); do
  # These lead nowhere, through a missing folder, through a file, to themselves and to a folder.
  for target in gone.csv unmounted/export.csv ../filed.csv/export.csv "$file" ../good; do
    rm -rf books && cp -r good books && ln -sf "$target" "books/$file"
    for command in "claims books" "lots books" "suppliers books" "stock books" "counts books" \
        "revise books filed.csv" "claims books --skip-short"; do
      "$PROGRAM" $command > output 2> message
      if [ $? -ne 2 ] || [ -s output ] || ! grep -q "books/$file" message; then
        echo "$command didn't refuse $file as a link to $target"
        exit 1
      fi
    done
  done
done

# A link that can be followed is read, and a folder with no counts.csv has no counts.
set -e
rm -rf books && cp -r good books && mv books/counts.csv books/export.csv
ln -s export.csv books/counts.csv
echo K1,drill,9,South,2026-03-13 >> books/export.csv
"$PROGRAM" counts books --as-of 2026-03-31 > output
grep -q "^K1," output

rm books/counts.csv
"$PROGRAM" counts books --as-of 2026-03-31 > output
[ "$(cat output)" = id,item,store,counted,expected,units,missing,found,extra ]
