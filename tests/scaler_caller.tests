// This imports the package by its name, so it sees only what a caller would. scaler.tests sees
// private names too, and wouldn't notice if one that README.md offers stopped being public.
import bytes { Bytes }
import json { Json }
import scaler { Invalid, Scaler, Snapshot, TooLarge, max_result }

test "a caller can read a scaler's numbers" {
  var drum = Scaler.new(3, 8)
  expect drum.scale(3) == 1
  expect (drum.numerator, drum.denominator, drum.remainder) == (3, 8, 1)
}

test "a caller can name each refusal, and the limit" {
  var drum = Scaler.new(1, 1)
  expect drum.scale(-max_result) == -9_223_372_036_854_775_807
  expect drum.scale(-max_result - 1) fails TooLarge {}
  expect Scaler.new(1, 0) fails Invalid.denominator_not_positive
}

test "a caller can store a snapshot's numbers in its own way, and resume from them" {
  var drum = Scaler.new(3, 8)
  _ = drum.scale(2)
  Snapshot { numerator, denominator, remainder } = drum.save()
  expect Scaler.resume(Snapshot { numerator, denominator, remainder }) == drum
}

data Saved is Json, Bytes { metres: Int, drum: Snapshot }

test "a caller can write a snapshot inside a record" {
  var drum = Scaler.new(3, 8)
  saved = Saved { metres: drum.scale(3), drum: drum.save() }
  expect json.encode(saved) == `{"metres":1,"drum":{"numerator":3,"denominator":8,"remainder":1}}`
  expect Scaler.resume(json.decode<Saved>(json.encode(saved)).drum) == drum
  expect bytes.try_decode<Saved>(bytes.encode(saved)) == saved
}
