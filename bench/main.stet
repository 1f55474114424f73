// Times the package against the plain way, which divides a 128-bit number for each reading.
import cable_counter { CableCounter }
import random
import scaler { Scaler }

const passes = 1000
const readings_per_pass = 100_000

fn total_by_scaler(numerator: Int, denominator: Int, counts: [Int]) -> i128 {
  var scaler = Scaler.new(numerator, denominator), total: i128 = 0
  for _ in 0..passes {
    for count in counts { total += scaler.scale(count) }
  }

  total
}

fn total_by_dividing(numerator: Int, denominator: Int, counts: [Int]) -> i128 {
  var remainder = 0, total: i128 = 0
  for _ in 0..passes {
    for count in counts {
      wide = i128(count) * numerator + remainder
      units = wide.floor_div(denominator)
      remainder = Int(wide - units * denominator)
      total += units
    }
  }

  total
}

// The readings go back and forth in the middle stretch of the cable, and never reach a splice.
fn total_by_counter(numerator: Int, denominator: Int, splices: Int, counts: [Int]) -> i128 {
  spacing = 1 << 32
  var cable = CableCounter.new(numerator, denominator), total: i128 = 0
  for _ in 0..splices {
    _ = cable.read(spacing)
    cable.mark_splice(numerator)
  }

  _ = cable.read(spacing / 2 - splices / 2 * spacing)
  for _ in 0..passes {
    for count in counts { total += cable.read(count) }
  }

  total
}

fn timed<E>(name: Str, work: fn() -> i128 fails E) fails E {
  start = Clock.monotonic()
  total = work()
  nanoseconds = (Clock.monotonic() - start).float_seconds() * 1e9 / F64(passes * readings_per_pass)
  Console.print("  {name.pad_end(8)} {nanoseconds.to_fixed(2).pad_start(6)} ns, total {total}")
}

fn main() {
  // The ratio is drawn, so that the compiler can't treat it as a constant.
  var rng = random.new(1)
  numerator = rng.between(12_000_000, 13_000_000)
  denominator = rng.between(9_000_000_000, 11_000_000_000)
  for bits in [8, 32, 48, 64] {
    counts = List.filled_by(readings_per_pass, _ => Int.wrap(rng.next()) >> (64 - bits))
    Console.print("A reading of {bits} bits")
    timed("scaler", () => total_by_scaler(numerator, denominator, counts))
    timed("dividing", () => total_by_dividing(numerator, denominator, counts))
  }

  counts = List.filled_by(readings_per_pass, _ => rng.between(-128, 127))
  for splices in [0, 2, 100] {
    Console.print("A reading of 8 bits, on a cable with {splices} splices")
    timed("counter", () => total_by_counter(numerator, denominator, splices, counts))
  }
}
