#!/bin/sh
# Runs README.md's example in a new project, as it says to, and compares what it prints.
set -eu

package=$PWD
folder=$(mktemp -d)
trap 'rm -rf "$folder"' EXIT

# Prints the lines of README.md's block in this language.
block() {
  sed -n '/^```'"$1"'$/,/^```$/p' "$package/README.md" | sed '1d;$d'
}

stet new "$folder/inbox" tool empty >/dev/null
cd "$folder/inbox"
stet add "$package" ui/swipe >/dev/null
block stet >src/main.stet
stet run src/main.stet >printed
block text | diff - printed
