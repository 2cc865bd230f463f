#!/bin/sh
# Times the headings for 20 sortings of 100,000 items. That takes an optimized build.
set -eu

stet build bench/headings.stet -o tmp/headings
tmp/headings
