// Compares the cable counter with a slow model that's written from its rules. The model carries
// nothing from one reading to the next, and measures the whole cable in big integers each time.
import big { Integer }
import cable_counter { CableCounter, Refusal, Splice }
import random

const largest = Int.max_value()
const smallest = Int.min_value()

data Model { numerator: Int, denominator: Int, position: Int = 0, splices: List<Splice> = [] }

fn big(n: Int) -> Integer { Integer.from_int(n) }
fn is_in_range(n: Integer) -> Bool { n.abs().to_int() is not none }

// Each splice adds what its numerator has gained on the one before, for every pulse beyond it.
fn Model.length_at(self, position: Integer) -> Integer {
  var length = position.mul_int(@numerator), previous = @numerator
  for splice in @splices {
    beyond = position.sub_int(splice.position)
    if beyond.sign() > 0 {
      length = length.add(beyond.mul_int(splice.numerator - previous))
    }

    previous = splice.numerator
  }

  length
}

fn Model.total_at(self, position: Integer) -> Integer {
  (@length_at(position).div_rem_floor(big(@denominator)) else panic("it divides by 0")).quotient
}

fn Model.move_to(self, position: Integer) -> Integer {
  @total_at(position).sub(@total_at(big(@position)))
}

fn Model.refusal_to_reach(self, position: Integer) -> Refusal? {
  if not is_in_range(position) { return :position_too_large }
  if not is_in_range(@total_at(position)) { return :total_too_large }
  if not is_in_range(@move_to(position)) { return :move_too_large }
  none
}

// Searches by halves. No position with a total of 64 bits is as far off as 2^128.
fn Model.lowest_position_with(self, metres: Int) -> Integer {
  goal = big(metres).mul_int(@denominator)
  var position = big(1).shl(128)
  for bit in reverse 0..=128 {
    lower = position.sub(big(1).shl(bit))
    if @length_at(lower).compare(goal) >= 0 { position = lower }
  }

  position
}

// The counter and the model, which are given the same calls.
type Pair { cable: CableCounter, model: Model }

fn Pair.new(numerator: Int, denominator: Int) -> Pair {
  Pair { cable: CableCounter.new(numerator, denominator), model: Model { numerator, denominator } }
}

fn Pair.read(edit self, count: Int) {
  position = big(@model.position).add_int(count)
  var refusal: Refusal? = none
  moved = @cable.read(count) catch e {
    refusal = e
    0
  }

  expect refusal == @model.refusal_to_reach(position)
  if refusal is none {
    expect big(moved) == @model.move_to(position)
    @model.position += count
  }

  @expect_agreement()
}

fn Pair.mark(edit self, numerator: Int) {
  splices = @model.splices.filter(splice => splice.position < @model.position)
    + [Splice { position: @model.position, numerator }]
  if numerator < 1 {
    expect @cable.mark_splice(numerator) fails :numerator_not_positive
  } else if splices.size > 100 {
    expect @cable.mark_splice(numerator) fails :too_many_splices
  } else {
    @cable.mark_splice(numerator)
    @model.splices = splices
  }

  @expect_agreement()
}

fn Pair.correct(edit self, stretch: Int, numerator: Int) {
  if stretch < 0 or stretch > @model.splices.size {
    expect @cable.correct_stretch(stretch, numerator) fails :no_such_stretch
  } else if numerator < 1 {
    expect @cable.correct_stretch(stretch, numerator) fails :numerator_not_positive
  } else {
    var right = copy @model
    edit mistyped = if stretch == 0 {
      right.numerator
    } else {
      right.splices[stretch - 1].numerator
    }

    mistyped = numerator
    total = right.total_at(big(@model.position))
    moved = total.sub(@model.total_at(big(@model.position)))
    if not is_in_range(total) {
      expect @cable.correct_stretch(stretch, numerator) fails :total_too_large
    } else if not is_in_range(moved) {
      expect @cable.correct_stretch(stretch, numerator) fails :correction_too_large
    } else {
      expect big(@cable.correct_stretch(stretch, numerator)) == moved
      @model = right
    }
  }

  @expect_agreement()
}

// Now and then this is one too low or one too high.
fn Pair.some_stretch(self, edit rng: random.Rng) -> Int { rng.between(-1, @model.splices.size + 1) }

fn Pair.ask(self, metres: Int) {
  position = @model.lowest_position_with(metres)
  var refusal: Refusal? = none
  count = @cable.pulses_to_go(metres) catch e {
    refusal = e
    0
  }

  if @model.refusal_to_reach(position) is some(reason) {
    expect refusal == reason
  } else if position.sub_int(@model.position).to_int() is some(due) {
    expect refusal is none and count == due
  } else {
    expect refusal == :count_too_large
  }
}

fn Pair.expect_agreement(self) {
  here = big(@model.position)
  expect @cable.position == @model.position and @cable.splices() == @model.splices
  expect @cable.first_numerator == @model.numerator and @cable.denominator == @model.denominator
  expect big(@cable.total) == @model.total_at(here)
  expect big(@cable.total).mul_int(@model.denominator).add_int(@cable.remainder)
    == @model.length_at(here)
  expect CableCounter.resume(@cable.save()) == @cable
}

type Positive = Int where it > 0
type Step = reading(Int) | mark(Int) | correction(Int, Int) | ask(Int)

test "it agrees with the model" (numerator: Positive, denominator: Positive, steps: List<Step>) {
  var pair = Pair.new(numerator, denominator)
  for step in steps {
    match step {
      :reading(count) => pair.read(count)
      :mark(spliced) => pair.mark(spliced)
      :correction(stretch, right) => pair.correct(stretch, right)
      :ask(metres) => pair.ask(metres)
    }
  }
}

// Short readings often end exactly on a splice, or one pulse from it.
test "it agrees with the model on a short cable" (seed: Int) {
  var rng = random.new(seed)
  var pair = Pair.new(rng.between(1, 9), rng.between(1, 9))
  for _ in 0..40 {
    pair.read(rng.between(-5, 6))
    if rng.below(3) == 0 { pair.mark(rng.between(0, 9)) }
    if rng.below(3) == 0 { pair.correct(pair.some_stretch(edit rng), rng.between(0, 9)) }
    if rng.below(8) == 0 { pair.ask(pair.cable.total + rng.between(-8, 8)) }
  }
}

test "it agrees with the model on a cable that's full of splices" {
  var rng = random.new(1), pair = Pair.new(3, 8)
  pair.read(-100)
  for _ in 0..105 {
    pair.read(rng.between(1, 3))
    pair.mark(rng.between(1, 20))
  }

  expect pair.model.splices.size == 100
  for _ in 0..50 { pair.read(rng.between(-120, 130) - pair.model.position) }
  for metres in -50..300 by 25 { pair.ask(metres) }
  for stretch in -1..=101 {
    pair.correct(stretch, rng.between(1, 20))
    pair.read(rng.between(-120, 130) - pair.model.position)
  }
}

// Generated Ints lean toward small numbers. Half of these are ones where a sum or a product
// is on the edge of overflowing.
fn of_any_length(edit rng: random.Rng) -> Int {
  edges = [0, 1, -1, 2, 1 << 62, -(1 << 62), largest - 1, largest, -largest, smallest]
  if rng.below(2) == 0 {
    edges[rng.below(edges.size)]
  } else {
    Int.wrap(rng.next()) >> rng.below(64)
  }
}

fn positive_of_any_length(edit rng: random.Rng) -> Int { max(1, of_any_length(edit rng) & largest) }

test "it agrees with the model on numbers of every length" (seed: Int) {
  var rng = random.new(seed)
  var pair = Pair.new(positive_of_any_length(edit rng), positive_of_any_length(edit rng))
  for _ in 0..40 {
    pair.read(of_any_length(edit rng))
    if rng.below(3) == 0 { pair.mark(positive_of_any_length(edit rng)) }
    if rng.below(3) == 0 {
      pair.correct(pair.some_stretch(edit rng), positive_of_any_length(edit rng))
    }

    if rng.below(8) == 0 { pair.ask(of_any_length(edit rng)) }
  }
}
