#!/bin/sh
# Fills a gap that has a million entries behind it, which takes minutes. Set PROGRAM to the built
# program's whole path, and DATABASE_URL to an empty database.
set -e
project=$(cd "$(dirname "$0")/.." && pwd)
scratch=$(mktemp -d)
trap 'rm -rf "$scratch"' EXIT
cd "$scratch"
"$project/test/backlog.py" 1000000
