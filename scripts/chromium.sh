#!/bin/sh
# Starts Chromium for test/play.sh, with its network service inside its main process.
#
# That test ends by killing the main process and removing Chromium's profile. A separate network
# process outlives the kill, and saves its state in the profile just then. On a busy machine the
# removal then fails with ENOTEMPTY, and so does the test.
for name in ${REAL_CHROME:+"$REAL_CHROME"} chromium chromium-browser google-chrome; do
  if command -v "$name" >/dev/null; then
    exec "$name" --enable-features=NetworkServiceInProcess2 "$@"
  fi
done

echo "Chromium isn't on PATH. Install it, or set CHROME and pass --script-env CHROME." >&2
exit 127
