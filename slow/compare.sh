#!/bin/sh
# Runs test/compare.stet, optimized, on far more burns than the gate has time for. Run it from the
# project's top.
set -eu

stet build test/compare.stet -o tmp/compare
tmp/compare 0 1500
