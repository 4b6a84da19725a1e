#!/bin/sh
# Starts the built server, opens its first screen in Chromium, and saves a picture in tmp/frames.png.
# It fails on a 500, or if the page is blank, or logs or throws an error.
# It's skipped if Chromium doesn't start. To have it fail instead, as in CI, remove --skip-without-chromium.
cd "$(dirname "$0")/.." || exit

# On a busy machine, Chromium is still writing to its profile when the last line's script removes
# that, which fails a run that has passed. So it gets a profile of our own.
if REAL_CHROME=$(command -v "${CHROME:-chromium}"); then
  PROFILE=$(mktemp -d) || exit
  trap 'rm -rf "$PROFILE" 2>/dev/null' EXIT
  export REAL_CHROME PROFILE CHROME="$PWD/test/support/chromium.sh"
fi

node "$STET_ROOT/web/browser/screenshots.mjs" --skip-without-chromium "$PROGRAM" tmp/frames.png
