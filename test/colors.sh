#!/bin/sh
# Opens the built server's drawings in Chromium, and checks which parts of them are green.
exec node "$(dirname "$0")/colors.mjs" "$PROGRAM"
