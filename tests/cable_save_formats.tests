// The JSON and bytes that a counter is saved as, and which of them decode.
import bytes
import cable_counter { CableCounter, Snapshot, Splice }
import codec
import json
import ./cable_helpers { crossing, full_of_splices, resumed_from_json, short_cable, spliced_once }

// This is the save of `spliced_once()`.
const saved_json = `{"first_numerator":3,"denominator":8,"position":15,"splices":[{"position":5,"numerator":4}],"check":{"high":4256447942,"low":1705819473}}`

const short_cable_check = `{"high":2116162179,"low":3774082389}`

// This has the format of a Snapshot with no check, and can hold any number of splices.
data Unlimited is json.Json, bytes.Bytes {
  first_numerator: Int = 3,
  denominator: Int = 8,
  position: Int = 100,
  splices: List<Splice>,
}

// Rewrites each number in some JSON as a program that holds it in a 64-bit float would.
fn rounded(saved: Str) -> Text {
  var text = ""
  for run in saved.bytes.chunks_by(byte => byte.is_digit()) {
    text.add(if run.to_float() is some(number) { number.to_fixed(0) } else { run.utf8_lossy() })
  }

  text
}

expect rounded("[-9007199254740993,12]") == "[-9007199254740992,12]"

// A round trip would survive a change of format, but what callers have already saved wouldn't.
test "a snapshot's JSON and bytes stay the same" {
  snapshot = spliced_once().save()
  expect json.encode(snapshot) == saved_json and json.decode<Snapshot>(saved_json) == snapshot

  saved_bytes =
    try codec.from_hex("859b024cad36af6dd745dd030882d02520841b51bdac651bc63db4fda1024e4a45dd04050f")
  expect codec.hex(bytes.encode(snapshot)) == codec.hex(saved_bytes)
  expect bytes.try_decode<Snapshot>(saved_bytes) == snapshot
}

test "a new counter's save has no splices, and has a check" {
  expect json.encode(CableCounter.new(3, 8).save())
    == `{"first_numerator":3,"denominator":8,"position":0,"splices":[],"check":{"high":4204141771,"low":351002772}}`
}

test "a save can be below zero" {
  var cable = CableCounter.new(3, 8)
  _ = cable.read(-4)
  cable.mark_splice(7)
  _ = cable.read(-2)
  expect cable.total == -3 and cable.remainder == 6
  saved = json.encode(cable.save())
  expect saved
    == `{"first_numerator":3,"denominator":8,"position":-6,"splices":[{"position":-4,"numerator":7}],"check":{"high":3723648648,"low":60412407}}`

  var resumed = resumed_from_json(saved)
  expect resumed.read(6) == 5 and resumed.total == 2 and resumed.remainder == 0
}

test "a save survives a program that rounds numbers beyond 2^53" {
  cable = each(short_cable(), crossing(), full_of_splices(), CableCounter.new(1 << 53, 1 << 53))
  expect resumed_from_json(rounded(json.encode(cable.save()))) == cable
}

test "a snapshot that has lost one of its numbers is refused" {
  name = each("first_numerator", "denominator", "position", "splices", "numerator", "high", "low")
  expect json.try_decode<Snapshot>(saved_json.replace("\"{name}\"", `"other"`)) is none
}

test "a check that's null, or has lost its name, counts as no check" {
  (right, wrong) = each((short_cable_check, "null"), ("check", "chock"))
  saved = json.encode(short_cable().save()).replace(right, wrong)
  expect json.decode<Snapshot>(saved).check is none
  expect resumed_from_json(saved) == short_cable()
}

test "a check that isn't two 64-bit whole numbers doesn't decode" {
  (right, wrong) = each(
    ("2116162179", "1.5"),
    ("2116162179", `"2116162179"`),
    ("2116162179", "9223372036854775808"),
    (short_cable_check, "7"),
  )
  expect json.try_decode<Snapshot>(json.encode(short_cable().save()).replace(right, wrong)) is none
}

test "a snapshot holds 100 splices, and no more" {
  var written = Unlimited { splices: copy full_of_splices().splices() }
  expect resumed_from_json(json.encode(written)) == full_of_splices()
  expect bytes.try_decode<Snapshot>(bytes.encode(written))
    == Snapshot { ..full_of_splices().save(), check: none }

  written.splices.push(Splice { position: 101, numerator: 4 })
  var message = "accepted"
  _ = json.decode<Snapshot>(json.encode(written)) catch e { message = "{e}" }
  expect message == `"splices": can't have more than 100 splices`
  expect bytes.try_decode<Snapshot>(bytes.encode(written)) is none
}
