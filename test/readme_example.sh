#!/bin/sh
# The commands in README.md's console blocks print just what it shows.
set -e
project=$(dirname "$0")/..
cp -r "$project/demo" demo
mkdir tmp
ln -s "$PROGRAM" tmp/pricedrop

sed -n '/^```console$/,/^```$/p' "$project/README.md" | grep -v '^```' > session
sed -n 's/^\$ //p' session > commands.sh
sh -e commands.sh > printed 2>&1
grep -v '^\$ ' session | diff - printed
