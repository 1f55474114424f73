#!/bin/sh
# Releases programs that say `must not panic`, in a new project that has added the package. The
# package's own proofs don't show that this works, since a release proves its guards over again.
set -e

package=$PWD
project=$(mktemp -d)
trap 'rm -rf "$project"' EXIT
cd "$project"

cp "$package/package.stet" .
mkdir src
stet add "$package" cable/scaler

cat > src/main.stet <<'END'
import cable/scaler/cable_counter { CableCounter }

must not panic

fn main() {
  var cable = CableCounter.new(3, 8)
  first = cable.read(5)
  cable.mark_splice(4)
  second = cable.read(10)
  pulses = cable.pulses_to_go(10)
  moved = cable.correct_stretch(1, 5)
  resumed = CableCounter.resume(cable.save())
  Console.print("{first} {second} {pulses} {moved} {resumed.total}")
}
END

stet release
[ "$(out/main)" = "1 5 7 2 8" ]

# The proof for this one can't lean on particular numbers, or on the order of the calls.
cat > src/main.stet <<'END'
import bytes { Bytes }
import cable/scaler { Scaler }
import cable/scaler/cable_counter { CableCounter, Check, Snapshot, Splice, Splices }
import json { Json }

must not panic

data Logbook is Json, Bytes { cable: Snapshot, drum: Scaler }
type Ship { cable: CableCounter, drum: Scaler }

// Makes any one of README.md's calls. Anything else is taken for a save.
fn Ship.call(edit self, name: Str, a: Int, b: Int) {
  match name {
    "new_scaler" => @drum = Scaler.new(a, b)
    "scale" => Console.print("{@drum.scale(a)}")
    "restart_scaler" => @drum = Scaler.resume(scaler.Snapshot { ..@drum.save(), remainder: a })
    "new" => @cable = CableCounter.new(a, b)
    "read" => Console.print("{@cable.read(a)}")
    "mark" => @cable.mark_splice(a)
    "correct" => Console.print("{@cable.correct_stretch(a, b)}")
    "to_go" => Console.print("{@cable.pulses_to_go(a)}")
    "splices" => for splice in @cable.splices() { Console.print("{splice.position}") }
    "rebuild" => {
      snapshot = @cable.save()
      items = snapshot.splices.items() + [Splice { position: a, numerator: b }]
      splices = Splices.of(items) else return
      @cable = CableCounter.resume(Snapshot { ..snapshot, splices, check: none })
    }
    "check" =>
      @cable = CableCounter.resume(Snapshot { ..@cable.save(), check: Check { high: a, low: b } })
    "restart" => {
      written = json.encode(Logbook { cable: @cable.save(), drum: @drum })
      logbook = bytes.try_decode<Logbook>(bytes.encode(json.decode<Logbook>(written))) else return
      self = Ship { cable: CableCounter.resume(logbook.cable), drum: logbook.drum }
    }
    else => {
      snapshot = bytes.try_decode<Snapshot>(name) else json.decode<Snapshot>(name)
      @cable = CableCounter.resume(snapshot)
    }
  }
}

fn main() {
  var ship = Ship { cable: CableCounter.new(3, 8), drum: Scaler.new(3, 8) }
  for arg in Env.args() {
    line = arg.utf8_lossy()
    [name, a, b] = line.words().list() else continue
    ship.call(name, a.to_int() else continue, b.to_int() else continue) catch e {
      Console.print("{e}")
    }
  }
}
END

stet accept
stet release
[ "$(out/main 'read 5 0' 'mark 4 0' 'restart 0 0' 'read 10 0' 'scale 5 0' | xargs)" = "1 5 1" ]
