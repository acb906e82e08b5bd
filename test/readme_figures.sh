#!/bin/sh
# Runs the study, and fails unless the README's first table has exactly the figures that it prints.
set -eu
mkdir -p tmp
stet build study/main.stet -o tmp/study
tmp/study > tmp/study.txt
test -s tmp/study.txt
grep '^| .* | ±' README.md | grep -v '; ' | diff - tmp/study.txt
