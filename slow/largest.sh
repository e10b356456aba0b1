#!/bin/sh
# Runs test/large.py on 300 MB, which takes a few minutes and 3 GB of memory.
# Usage: slow/largest.sh PROGRAM
set -eu

PROGRAM=$(realpath "$1")
export PROGRAM
script=$(realpath "$(dirname "$0")/../test/large.py")
folder=$(mktemp -d)
trap 'rm -rf "$folder"' EXIT
cd "$folder"
"$script" 300
