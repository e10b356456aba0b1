#!/bin/sh
# Runs test/large.py on 300 MB, packs and unpacks 700 MB, runs test/weekly.py on a year of updates
# to 200 MB, and test/near_copies.py on 52 MB. It takes 3 GB of memory, and about ten minutes.
# Usage: slow/largest.sh PROGRAM
set -eu

PROGRAM=$(realpath "$1")
export PROGRAM
scripts=$(realpath "$(dirname "$0")/../test")
folder=$(mktemp -d)
trap 'rm -rf "$folder"' EXIT
cd "$folder"
"$scripts/large.py" 300

# These packs are too large to be preloaded, so they're unpacked piece by piece.
mkdir library/scans
head -c 400000000 /dev/urandom | split -b 1000000 - library/scans/
"$PROGRAM" pack library bundles with-scans > /dev/null
"$PROGRAM" unpack with-scans unpacked-with-scans
diff -r library unpacked-with-scans

mkdir weekly
cd weekly
"$scripts/weekly.py" 200 52

mkdir ../near-copies
cd ../near-copies
"$scripts/near_copies.py" 8000
