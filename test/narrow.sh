#!/bin/sh
# Opens the built server's drawings in Chromium, and checks that short restrictions can be seen.
exec node "$(dirname "$0")/narrow.mjs" "$PROGRAM"
