#!/bin/sh
# Plays test/large.py's campaign to its end, which takes about three minutes. Run `stet build` first.
set -e
project=$(cd "$(dirname "$0")/.." && pwd)
work=$(mktemp -d)
trap 'rm -r "$work"' EXIT
cd "$work"
PROGRAM="$project/tmp/main" python3 "$project/test/large.py" --whole
