#!/bin/sh
# Times only mean something in an optimized build.
set -e
stet build bench/sampled.stet -o tmp/sampled
tmp/sampled
