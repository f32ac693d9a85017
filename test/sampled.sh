#!/bin/sh
# `stet test --scripts` runs the scripts in test/, and the tests themselves are in tests/.
# Times only mean something in an optimized build, which Stet doesn't give a test or a script.
set -e
stet build tests/sampled.stet -o tmp/sampled
tmp/sampled
