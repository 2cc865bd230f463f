#!/bin/sh
# Times clustering runs with small piles. That takes an optimized build.
set -eu

stet build bench/runs.stet -o tmp/runs
tmp/runs
