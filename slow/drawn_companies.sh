#!/bin/sh
# Runs slow/drawn_companies.py, which takes about four minutes. Run `stet build` first.
set -e
cd "$(dirname "$0")/.."
DATA=$(mktemp -d)
trap 'rm -rf "$DATA"' EXIT
unset DATABASE_URL  # The script fills a new, empty database.
export DATA PORT="${PORT:-8080}" PROGRAM="$PWD/tmp/main" PYTHONPATH=test
kit/bin/with-database python3 slow/drawn_companies.py
