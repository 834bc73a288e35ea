#!/bin/sh
# Checks a million entries while a node posts more, which takes over a minute. Set PROGRAM to the
# built program's whole path, and DATABASE_URL to an empty database.
set -e
project=$(cd "$(dirname "$0")/.." && pwd)
scratch=$(mktemp -d)
trap 'rm -rf "$scratch"' EXIT
cd "$scratch"
"$project/test/long_check.py" 1000000
