#!/bin/sh
# Releases programs that say `must not panic`, in a new project that has added the package. The
# package's own proofs don't show that this works, since a release proves its guards over again.
set -e

package=$PWD
project=$(mktemp -d)
trap 'rm -rf "$project"' EXIT
cd "$project"

cp "$package/package.stet" .
mkdir src
stet add "$package" cable/scaler

cat > src/main.stet <<'END'
import cable/scaler/cable_counter { CableCounter }

must not panic

fn main() {
  var cable = CableCounter.new(3, 8)
  first = cable.read(5)
  cable.mark_splice(4)
  second = cable.read(10)
  pulses = cable.pulses_to_go(10)
  moved = cable.correct_stretch(1, 5)
  resumed = CableCounter.resume(cable.save())
  Console.print("{first} {second} {pulses} {moved} {resumed.total}")
}
END

stet release
[ "$(out/main)" = "1 5 7 2 8" ]
