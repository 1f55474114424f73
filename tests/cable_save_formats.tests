// The JSON and bytes that a counter is saved as, and which of them decode.
import bytes
import cable_counter { CableCounter, Snapshot, Splice }
import codec
import json
import ./cable_helpers { crossing, full_of_splices, resumed_from_json, short_cable, spliced_once }

// This is the save of `spliced_once()`.
const saved_json = `{"first_numerator":3,"denominator":8,"position":15,"splices":[{"position":5,"numerator":4}],"check":{"high":4256447942,"low":1705819473}}`

// This has the format of a Snapshot with no check, and can hold any number of splices.
data Unlimited is json.Json, bytes.Bytes {
  first_numerator: Int = 3,
  denominator: Int = 8,
  position: Int = 100,
  splices: List<Splice>,
}

// Rewrites each number in some JSON as a program that holds it in a 64-bit float would.
fn rounded(saved: Str) -> Text {
  var text = ""
  for run in saved.bytes.chunks_by(byte => byte.is_digit()) {
    text.add(if run.to_float() is some(number) { number.to_fixed(0) } else { run.utf8_lossy() })
  }

  text
}

expect rounded("[-9007199254740993,12]") == "[-9007199254740992,12]"

// A round trip would survive a change of format, but what callers have already saved wouldn't.
test "a snapshot's JSON and bytes stay the same" {
  snapshot = spliced_once().save()
  expect json.encode(snapshot) == saved_json and json.decode<Snapshot>(saved_json) == snapshot

  saved_bytes =
    try codec.from_hex("859b024cad36af6dd745dd030882d02520841b51bdac651bc63db4fda1024e4a45dd04050f")
  expect codec.hex(bytes.encode(snapshot)) == codec.hex(saved_bytes)
  expect bytes.try_decode<Snapshot>(saved_bytes) == snapshot
}

test "a save survives a program that rounds numbers beyond 2^53" {
  cable = each(short_cable(), crossing(), full_of_splices(), CableCounter.new(1 << 53, 1 << 53))
  expect resumed_from_json(rounded(json.encode(cable.save()))) == cable
}

test "a snapshot that has lost one of its numbers is refused" {
  name = each("first_numerator", "denominator", "position", "splices", "numerator", "high", "low")
  expect json.try_decode<Snapshot>(saved_json.replace("\"{name}\"", `"other"`)) is none
}

test "a snapshot holds 100 splices, and no more" {
  var written = Unlimited { splices: copy full_of_splices().splices() }
  expect resumed_from_json(json.encode(written)) == full_of_splices()
  expect bytes.try_decode<Snapshot>(bytes.encode(written))
    == Snapshot { ..full_of_splices().save(), check: none }

  written.splices.push(Splice { position: 101, numerator: 4 })
  var message = "accepted"
  _ = json.decode<Snapshot>(json.encode(written)) catch e { message = "{e}" }
  expect message == `"splices": can't have more than 100 splices`
  expect bytes.try_decode<Snapshot>(bytes.encode(written)) is none
}
