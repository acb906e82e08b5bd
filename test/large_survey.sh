#!/bin/sh
# Fails unless a wave for 1,000 groups and 710 goals is planned within a few seconds.
set -eu
mkdir -p tmp
stet build bench/main.stet -o tmp/bench
tmp/bench
