#!/bin/sh
# A script that's written in Stet isn't optimized, so its times would mean nothing.
set -e
stet build tests/timed/limits.stet -o tmp/limits
tmp/limits
