#!/bin/sh
# Adds the package to a new project as README.md says to, and runs the README's examples there. Each
# one has to print what its comments say that it does.
set -e

package=$PWD
project=$(mktemp -d)
trap 'rm -rf "$project"' EXIT
cd "$project"

name=$(sed -n 's/.*`stet add DIR \([^`]*\)`.*/\1/p' "$package/README.md")
cp "$package/package.stet" .
mkdir src
stet add "$package" "$name"

examples=$(grep -c '^```stet$' "$package/README.md")
for example in $(seq "$examples"); do
  awk -v wanted="$example" \
    '/^```/ { is_code = ($0 == "```stet" && ++seen == wanted); next } is_code' \
    "$package/README.md" > src/main.stet
  sed -n 's|.*Console\.print(.*)  // ||p' src/main.stet > promised.txt
  [ -s promised.txt ]

  stet run src/main.stet > printed.txt
  diff promised.txt printed.txt
done
