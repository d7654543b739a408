#!/bin/sh
# Starts $REAL_CHROME for test/play.sh, with a new profile in place of the one that it's given.
#
# Stet's script kills Chromium and removes the given profile at once. But Chromium's network process
# lives a moment longer, and saves a file there, so on a busy machine the removal fails with
# ENOTEMPTY. The new profile is in TMPDIR, which `stet test` removes after the script has ended.
profile=$(mktemp -d "${TMPDIR:-/tmp}/profile.XXXXXX") || exit
for argument; do
  shift
  case $argument in --user-data-dir=*) argument="--user-data-dir=$profile" ;; esac
  set -- "$@" "$argument"
done
exec "$REAL_CHROME" "$@"
