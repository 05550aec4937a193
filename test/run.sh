#!/bin/sh
# Tests the output and exit codes of the built program, $PROGRAM. It runs in an empty folder.
set -eu

# Runs a command, saves what it prints in the files out and err, and checks its exit code.
expect_exit() {
  expected_code=$1
  shift
  code=0
  "$@" > out 2> err || code=$?
  if [ "$code" != "$expected_code" ]; then
    echo "$*: expected exit code $expected_code, but got $code: $(cat err)"
    exit 1
  fi
}

expect_text() {
  grep -qF -- "$2" "$1" || { echo "expected '$2' in $1, but got: $(cat "$1")"; exit 1; }
}

example=$(dirname "$0")/../example
expect_exit 0 "$PROGRAM" "$example/stock.json" "$example/outlets.json" --out listings
expect_text out 'pazar: 4 listings'
expect_text listings/feeds/pazar.csv 'IŞIK DOĞUDAN GELİR - CEMİL MERİÇ'
expect_text listings/feeds/vitrin.json 'Eksik cilt: 2-4'
expect_text listings/catalog.html '<h3>İnce Memed, 3/4 Cilt</h3>'
expect_text listings/held-back.csv 'no grade as low as fair'

expect_exit 2 "$PROGRAM" missing "$example/outlets.json" --out listings
expect_text err 'no such file or folder'

expect_exit 0 "$PROGRAM" --help
expect_text out usage

sahaf() { "$PROGRAM" "$example/stock.json" "$example/outlets.json" "$@"; }

echo K5 > sold.txt
expect_exit 0 sahaf --sold sold.txt --since listings --out next
expect_text out '1 to withdraw, 0 to update, 1 to add'
expect_text next/changes/pazar.csv 'withdraw,T1,'

# The feeds that were uploaded aren't overwritten through a link.
cksum listings/feeds/* > before
ln -s listings alias
mkdir -p listings/by-folder listings/by-file/feeds
ln -s ../feeds listings/by-folder/feeds
ln -s ../../feeds/pazar.csv listings/by-file/feeds/pazar.csv
for other in alias "$PWD/listings" listings/by-folder; do
  expect_exit 2 sahaf --sold sold.txt --since listings --out "$other"
  expect_text err 'choose another --out'
  expect_exit 2 sahaf --sold sold.txt --since "$other" --out listings
  expect_text err 'choose another --out'
done

# With --since, even a feeds folder that's empty, or that only has links, is refused.
mkdir -p bare/feeds
for other in bare listings/by-file; do
  expect_exit 2 sahaf --sold sold.txt --since listings --out "$other"
  expect_text err "$other already has a feeds folder"
  [ "$(ls -A "$other")" = feeds ]
done

# The runtime neither reads nor writes a feed that's a link to another folder.
expect_exit 2 sahaf --sold sold.txt --since listings/by-file --out fresh
expect_text err 'pazar.csv": access is denied'
expect_exit 3 sahaf --sold sold.txt --out listings/by-file
cksum listings/feeds/* | cmp - before
