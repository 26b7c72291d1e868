#!/bin/sh
# Starts $REAL_CHROMIUM with its network service in its main process, for test/play.sh.
# Stet kills only that process, and then removes the browser's profile. A network service in a process
# of its own lives a moment longer and saves a file there, so the removal fails with ENOTEMPTY.
exec "$REAL_CHROMIUM" --enable-features=NetworkServiceInProcess2 "$@"
