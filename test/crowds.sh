#!/bin/sh
# Times studies in which each sorter sees only a few items. That takes an optimized build.
set -eu

stet build bench/crowds.stet -o tmp/crowds
tmp/crowds
