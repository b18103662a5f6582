#!/bin/sh
# Times the full gatherings that have every row on one line. Run it after `stet build`. It uses
# ports 18431 and 18432, unless PORT gives the first.
set -eu
top=$(cd "$(dirname "$0")/.." && pwd)
work=$(mktemp -d)
trap 'rm -rf "$work"' EXIT
cd "$work"
unset DATABASE_URL
DATA=$work/data PORT=${PORT:-18431} PROGRAM=$top/tmp/main \
  "$top/kit/bin/with-database" "$top/test/full-gathering.py" --one-line
