#!/bin/sh
# Tests the output and exit codes of the built program, $PROGRAM. It runs in an empty folder.
set -eu

# Runs a command, saves what it prints in the files out and err, and checks its exit code.
expect_exit() {
  expected_code=$1
  shift
  code=0
  "$@" > out 2> err || code=$?
  if [ "$code" != "$expected_code" ]; then
    echo "$*: expected exit code $expected_code, but got $code: $(cat err)"
    exit 1
  fi
}

expect_text() {
  grep -qF -- "$2" "$1" || { echo "expected '$2' in $1, but got: $(cat "$1")"; exit 1; }
}

example=$(dirname "$0")/../example
expect_exit 0 "$PROGRAM" "$example/stock.json" "$example/outlets.json" --out listings
expect_text out 'pazar: 4 listings'
expect_text listings/feeds/pazar.csv 'IŞIK DOĞUDAN GELİR - CEMİL MERİÇ'
expect_text listings/feeds/vitrin.json 'Eksik cilt: 2-4'
expect_text listings/catalog.html '<h3>İnce Memed, 3/4 Cilt</h3>'
expect_text listings/held-back.csv 'no grade as low as fair'

expect_exit 2 "$PROGRAM" missing "$example/outlets.json" --out listings
expect_text err 'no such file or folder'

expect_exit 0 "$PROGRAM" --help
expect_text out usage
