#!/bin/sh
# Runs the example in README.md as a new user would, and compares its output with what's shown.
set -eu

package=$(pwd)
app=$(mktemp -d)
trap 'rm -rf "$app"' EXIT

block() { sed -n "/^\`\`\`$1\$/,/^\`\`\`\$/p" "$package/README.md" | sed '1d;$d'; }

cd "$app"
cp "$package/package.stet" .
stet add "$package" local/strokecoach
block stet > main.stet
block text > shown.txt
stet run main.stet > printed.txt
diff shown.txt printed.txt
