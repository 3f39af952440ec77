#!/bin/sh
# Runs the search's scripts with the cases that take too long for the gate. Run `stet build` first.
set -eu

top=$(cd "$(dirname "$0")/.." && pwd)
export PROGRAM="$top/tmp/main"
folder=$(mktemp -d)
trap 'rm -r "$folder"' EXIT
cd "$folder"

SEEDS='2 3' "$top/test/roomy.sh"
SLOW=1 "$top/test/short_taps.sh"
