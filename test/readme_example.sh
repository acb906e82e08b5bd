#!/bin/sh
# Runs the README's example in a project of its own, as a user would, and fails unless it prints
# exactly what the README says.
set -eu
package=$PWD
project=$(mktemp -d)
trap 'rm -rf "$project"' EXIT

# Prints the README's first block of code in this language.
first_block() {
  awk -v fence="\`\`\`$1" 'inside && /^```/ { exit } inside; $0 == fence { inside = 1 }' \
    "$package/README.md"
}

cd "$project"
cp "$package/package.stet" .
stet add "$package" survey/strata
first_block stet > main.stet
stet run main.stet > printed.txt
test -s printed.txt
first_block text | diff - printed.txt
