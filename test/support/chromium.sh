#!/bin/sh
# Starts Chromium for play.sh, with $PROFILE in place of the profile that it's given.
for argument; do
  shift
  case $argument in --user-data-dir=*) argument=--user-data-dir=$PROFILE ;; esac
  set -- "$@" "$argument"
done
exec "$REAL_CHROME" "$@"
