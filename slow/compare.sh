#!/bin/sh
# Times each large picture without and with seek_backdrop, in an optimized build. Run it from the
# project's top. The second time should be at most about twice the first.
set -eu
stet build test/large.stet -o tmp/large
tmp/large both
