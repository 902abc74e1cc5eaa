#!/bin/sh
# Builds the server, and runs each script beside an empty database. The gate doesn't run this.
set -e
cd "$(dirname "$0")/.."
stet build
top=$PWD
export PROGRAM="$top/tmp/main" PORT="${PORT:-8090}"
export URL="http://127.0.0.1:$PORT"
export PYTHONPATH="$top/test"  # for harness.py
unset DATABASE_URL DATA

scratch=$(mktemp -d)
trap 'rm -rf "$scratch"' EXIT
for script in largest long_texts; do
  mkdir "$scratch/$script"
  cd "$scratch/$script"
  "$top/kit/bin/with-database" "$top/slow/$script.py"
done
