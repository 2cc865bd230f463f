#!/bin/sh
# Times each study in README.md's table with demands. It takes a few minutes, so the gate skips it.
set -eu

stet build bench/demands.stet -o tmp/demands
tmp/demands
