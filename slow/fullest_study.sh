#!/bin/sh
# Runs test/largest_study.py with all 59,940 sessions. Set PORT if 8099 is in use.
set -e
cd "$(dirname "$0")/.."
stet build

folder=$(mktemp -d)
trap 'rm -rf "$folder"' EXIT
export PROGRAM="$PWD/tmp/main" DATA="$folder/data" PORT="${PORT:-8099}"
URL="http://127.0.0.1:$PORT" test/largest_study.py --every-session 2> "$folder/log" || {
  tail -n 30 "$folder/log"
  exit 1
}
