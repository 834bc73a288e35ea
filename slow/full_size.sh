#!/bin/sh
# Runs two of the scripts in test/ at full size, which takes about ten minutes. Each gets a new
# development database. Run `stet build` first, or set PROGRAM to a built program's whole path.
set -e
project=$(cd "$(dirname "$0")/.." && pwd)
export PROGRAM="${PROGRAM:-$project/tmp/main}"
unset DATABASE_URL
scratch=$(mktemp -d)
trap 'rm -rf "$scratch"' EXIT
cd "$scratch"

run() { DATA="$scratch/$1" "$project/kit/bin/with-database" "$project/test/$1" "$2"; }

run long_check.py 1000000
run backlog.py 3000000
