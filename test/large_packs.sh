#!/bin/sh
# Packs that add up to more than 512 MiB aren't preloaded, so they're unpacked piece by piece.
set -eu

# Random bytes can't be packed any smaller. Each digest quotes from all over the scans.
mkdir -p library/scans library/digests
head -c 540000000 /dev/urandom | split -d -b 10000000 - library/scans/
for size in 100 5000 200000; do
  for scan in library/scans/*; do
    echo "From $scan:"
    tail -c $((size * 3)) "$scan" | head -c $size
  done > library/digests/$size
done

echo 'all: scans, digests' > bundles
"$PROGRAM" pack library bundles packs
test "$(wc -c < packs/scans.qpk)" -gt $((1 << 29))
test "$(wc -c < packs/digests.qpk)" -lt 20000

"$PROGRAM" unpack packs unpacked
diff -r library unpacked
"$PROGRAM" read packs digests/5000 | cmp - library/digests/5000

"$PROGRAM" deliver packs bundles all delivered
diff -r packs delivered
