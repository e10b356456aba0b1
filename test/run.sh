#!/bin/sh
# Tests the built program, $PROGRAM, on a real disk. It runs in an empty folder.
set -eu

# Runs a command, saves what it prints in the files out and err, and checks its exit code.
expect_exit() {
  expected_code=$1
  shift
  code=0
  "$@" > out 2> err || code=$?
  if [ "$code" != "$expected_code" ]; then
    echo "$*: expected exit code $expected_code, but got $code: $(cat err)"
    exit 1
  fi
}

expect_text() {
  grep -qF -- "$2" "$1" || { echo "expected '$2' in $1, but got: $(cat "$1")"; exit 1; }
}

mkdir -p library/acts library/tax library/empty
seq 1 2000 > library/acts/numbers
seq 500 2500 > library/tax/numbers

# Every name that the disk allows has to come back, and so do any bytes.
mkdir -p library/tax/.git library/tax/a/b/c
for name in .git/config a/b/c/d 'R v Goose (No 2)' 'back\slash' 'C:drive' 'CON' 'dot.' '§ 1' \
  "$(printf 'new\nline')" "$(printf 'latin\351')" "$(printf '%0255d' 7)"; do
  printf 'a\000b\377\r\n%s' "$name" > "library/tax/$name"
done

echo 'city: acts, tax' > bundles
expect_exit 0 "$PROGRAM" pack library bundles packs
expect_text out 'The sales boundaries cost 0 bytes.'
expect_exit 0 "$PROGRAM" unpack packs unpacked
diff -r library unpacked
expect_exit 0 "$PROGRAM" read packs "tax/$(printf 'latin\351')"
cmp out "library/tax/$(printf 'latin\351')"
expect_exit 0 "$PROGRAM" list packs
expect_text out 'tax%2Flatin%E9'
expect_exit 0 "$PROGRAM" read packs 'tax%2Flatin%E9'
cmp out "library/tax/$(printf 'latin\351')"

# One document quotes more packs than the program may have open at once.
mkdir -p wide/zz
for number in $(seq 1000 1299); do
  mkdir wide/$number
  echo $number | sha256sum | tee wide/$number/rule >> wide/zz/digest
done
echo "all: $(ls wide | paste -sd,)" > wide-bundles
expect_exit 0 "$PROGRAM" pack wide wide-bundles wide-packs
expect_text out '1298, 1299'
(ulimit -n 200 && expect_exit 0 "$PROGRAM" unpack wide-packs wide-unpacked)
diff -r wide wide-unpacked
(ulimit -n 200 && expect_exit 0 "$PROGRAM" read wide-packs zz/digest)
cmp out wide/zz/digest
(ulimit -n 200 && expect_exit 0 "$PROGRAM" deliver wide-packs wide-bundles all wide-delivered)
diff -r wide-packs wide-delivered

# The README's example.
example=$(dirname "$0")/../example
expect_exit 0 "$PROGRAM" pack "$example/library" "$example/bundles.txt" example-packs
expect_text out 'The sales boundaries cost 334 bytes.'
expect_exit 0 "$PROGRAM" deliver example-packs "$example/bundles.txt" 'harbour practice' harbour
expect_text out 'harbour practice: 2 files, 1,315 bytes'
expect_exit 0 "$PROGRAM" read harbour shipping/the-marigold.txt
cmp out "$example/library/shipping/the-marigold.txt"

# The README's week.
cp -R "$example/library" week
echo 'The appeal is dismissed.' > week/shipping/the-heron.txt
echo 'Section 9 is repealed.' >> week/statutes/ferries-act.txt
expect_exit 0 "$PROGRAM" update example-packs week "$example/bundles.txt" week-1
expect_text out 'Send to harbour practice: shipping.1.qps, statutes.1.qps'
cp week-1/shipping.1.qps week-1/statutes.1.qps harbour
expect_exit 0 "$PROGRAM" read harbour statutes/ferries-act.txt
cmp out week/statutes/ferries-act.txt
expect_exit 0 "$PROGRAM" deliver week-1 "$example/bundles.txt" 'harbour practice' newcomer
diff -r harbour newcomer

# The search for renamed files passes over what can't be read, and doesn't wait on a pipe.
mkfifo newcomer/pipe
mkdir newcomer/folder
ln -s nowhere newcomer/dangling
ln -s ../week-1/farming.qpk newcomer/outside
expect_exit 0 "$PROGRAM" list newcomer
expect_exit 0 "$PROGRAM" read newcomer statutes/ferries-act.txt
cmp out week/statutes/ferries-act.txt
mv newcomer/statutes.1.qps newcomer/.partial-tree-of-mail
expect_exit 1 "$PROGRAM" read newcomer statutes/ferries-act.txt
expect_text err ".partial-tree-of-mail: it's the supplement statutes.1.qps"

# This collection has the longest title that a pack can.
mkdir -p "long/$(printf '%0251d' 0 | LC_ALL=C tr 0 '\351')"
: > no-bundles
expect_exit 0 "$PROGRAM" pack long no-bundles long-packs
mv long-packs/* long-packs/short
expect_exit 1 "$PROGRAM" list long-packs
expect_text err "short: it's the pack of"

# Odd names can be changed, withdrawn and added, and are listed as in a fresh pack.
cp -R library revised
rm -r revised/tax/a/b "revised/tax/$(printf 'new\nline')"
for name in a/b a.txt "$(printf 'latin\351')" "$(printf 'latin\357\277\275')"; do
  echo revised > "revised/tax/$name"
done
expect_exit 0 "$PROGRAM" update packs revised bundles updated
expect_text out 'tax.1.qps: 3 added, 1 changed, 2 withdrawn'
expect_exit 0 "$PROGRAM" unpack updated unpacked-update
diff -r revised unpacked-update
expect_exit 0 "$PROGRAM" pack revised bundles repacked
test "$("$PROGRAM" list updated)" = "$("$PROGRAM" list repacked)"
expect_exit 0 "$PROGRAM" deliver updated bundles city delivered
expect_text out 'city: 3 files'

# Output that can't be written is a failure like any other.
if [ -c /dev/full ]; then
  for command in 'list harbour' 'read harbour shipping/the-marigold.txt'; do
    expect_exit 1 sh -c "\"\$PROGRAM\" $command > /dev/full"
    expect_text err 'the disk is full'
  done
fi

# A link isn't followed, and isn't silently left out either.
ln -s ../acts/numbers library/tax/link
expect_exit 1 "$PROGRAM" pack library bundles linked
expect_text err "\"library/tax/link\" isn't a plain file"
rm library/tax/link

# This file is sparse, and is refused before it's read.
truncate -s 2G library/tax/huge
expect_exit 1 "$PROGRAM" pack library bundles huge
expect_text err 'more than 2,147,483,647 bytes'
expect_exit 1 "$PROGRAM" update packs library bundles huge
expect_text err 'more than 2,147,483,647 bytes'
rm library/tax/huge

expect_exit 0 "$PROGRAM" --help
expect_text out usage
