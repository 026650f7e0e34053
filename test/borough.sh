#!/bin/sh
# Fills the built server with a borough's streets, and searches them for the longest stay.
exec node "$(dirname "$0")/borough.mjs" "$PROGRAM"
