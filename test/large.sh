#!/bin/sh
# Fills the built server with the largest season, and checks that it's all there after a kill.
exec node "$(dirname "$0")/large.mjs" "$PROGRAM"
