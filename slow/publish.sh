#!/bin/sh
# Publishes the package into an empty folder. That proves every claim for any importer, and takes
# over a minute, so run it by hand from the package's folder after changing a claim or a lemma.
set -e

work=$(mktemp -d)
trap 'rm -rf "$work"' EXIT
mkdir "$work/host" "$work/scaler"

# Publishing leaves package.proved beside the sources, so it's given a copy of the whole folder.
cp -R ./* "$work/scaler"
cd "$work/scaler"
rm -rf tmp out dist

stet publish "$work/host" scaler 1.0.0 > "$work/said.txt" 2>&1 || { cat "$work/said.txt"; exit 1; }
cat "$work/said.txt"

if grep -q -e 'not-assumed' -e 'will have to prove' "$work/said.txt"; then exit 1; fi
grep -q 'Programs that trust scaler will assume its claims' "$work/said.txt"
