#!/bin/sh
# Runs test/large_company.py at the size that has to get a plan: 20,000 employees, with a few moves
# each. It takes about four minutes, nearly all in the model. Run `stet build` first.
set -e
cd "$(dirname "$0")/.."
DATA=$(mktemp -d)
trap 'rm -rf "$DATA"' EXIT
unset DATABASE_URL  # The script fills a new, empty database.
export DATA EMPLOYEES=20000 PORT="${PORT:-8080}" PROGRAM="$PWD/tmp/main"
kit/bin/with-database python3 test/large_company.py
