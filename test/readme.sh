#!/bin/sh
# Adds the package to a new program, as a user would, and checks that README.md's first example
# prints what's shown there.
set -eu

package=$(cd "$(dirname "$0")/.." && pwd)
program=$(mktemp -d)
trap 'rm -rf "$program"' EXIT

# Prints README.md's first block of this kind.
first_block() {
  awk -v fence="\`\`\`$1" 'inside && $0 == "```" { exit } inside { print } $0 == fence { inside = 1 }' \
    "$package/README.md"
}

stet new "$program" tool empty
cd "$program"
stet add "$package" numeric/lbfgs
first_block stet > src/main.stet
stet run src/main.stet > printed.txt
first_block text | diff - printed.txt
