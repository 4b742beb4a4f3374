#!/bin/sh
# slow/run SCRIPT: builds the server, and runs one of this folder's scripts on a new, empty database.
set -eu
script=$(readlink -f "$1")
cd "$(dirname "$0")/.."
stet build
project=$PWD
work=$(mktemp -d)
trap 'rm -rf "$work"' EXIT
cd "$work"
unset DATABASE_URL
export PORT="${PORT:-8099}"
URL=http://127.0.0.1:$PORT PROGRAM=$project/tmp/main PYTHONPATH=$project/test DATA=$work/data \
  "$project/kit/bin/with-database" "$script"
echo "$1 passed"
