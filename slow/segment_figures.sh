#!/bin/sh
# Fails unless the README's table for segments has exactly the figures that the study prints. It
# takes over a minute, so the gate doesn't run it. Run it from the project's top.
set -eu
mkdir -p tmp
stet build study/main.stet -o tmp/segment_study
tmp/segment_study segments > tmp/segment_study.txt
test -s tmp/segment_study.txt
grep '^| .* | ±.*; ' README.md | diff - tmp/segment_study.txt
