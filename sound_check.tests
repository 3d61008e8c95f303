// A note's level, and setting a listener's gate.

import ./choirpitch { Listener }
import ./helpers { a4, alto, at, block_size, hear_note, size_for_drift }
import ./tones { second, tone, zeros }

fn alternating(one: i16, other: i16, size: Size = block_size) -> List<i16> {
  List.filled_by(size, i => if i % 2 == 0 { one } else { other })
}

// What a resting singer's microphone picks up.
fn neighbor() -> List<i16> { tone(15, amplitude: 210.0) }

// **The level.**

test "a note's level is that of its loudest whole block, however it's split" {
  var listener = Listener.new(alto)
  expect listener.level() fails :no_note_started
  listener.start_note(a4)
  expect listener.level() == 0

  samples = alternating(300, -300)
    + alternating(700, -700)
    + alternating(20, -20)
    + alternating(9000, -9000, block_size - 2)
  for piece in samples.chunks(each(samples.size, 1)) { listener.hear(piece) }
  expect listener.level() == 700
  listener.hear([9000, -9000])
  expect listener.level() == 9000

  expect listener.start_note(128) fails :not_a_note(128)
  expect listener.level() == 9000
  listener.start_note(a4)
  expect listener.level() == 0
}

test "a level counts silent blocks, leaves out a DC offset, and is rounded down" {
  var listener = Listener.new(alto)
  hear_note(edit listener, alternating(1050, 950))
  expect listener.verdict() == :resting and listener.level() == 50
  hear_note(edit listener, alternating(32_767, -32_768))
  expect listener.level() == 32_767
}

test "asking for the level changes nothing" {
  var listener = Listener.new(alto)
  listener.start_note(a4)
  for piece in neighbor().chunks(500) {
    listener.hear(piece)
    _ = listener.level()
  }

  expect listener.verdict() == :sharp(at(15)) and listener.level() == 166
}

// **The gate.**

test "a sound check shuts out a neighbor, and not the singer" {
  var listener = Listener.new(alto)
  hear_note(edit listener, neighbor())
  expect listener.verdict() == :sharp(at(15)) and listener.level() == 166
  listener.set_gate(332)
  hear_note(edit listener, neighbor())
  expect listener.verdict() == :resting and listener.level() == 166
  hear_note(edit listener, tone(-24))
  expect listener.verdict() == :flat(at(-24)) and listener.level() == 3054
  hear_note(edit listener, neighbor())
  expect listener.verdict() == :resting
}

test "a gate can be set before any note, and turned down again" {
  var listener = Listener.new(alto)
  listener.set_gate(167)
  expect listener.level() fails :no_note_started
  hear_note(edit listener, neighbor())
  expect listener.verdict() == :resting
  listener.set_gate(166)
  hear_note(edit listener, neighbor())
  expect listener.verdict() == :too_short
  listener.set_gate(100)
  hear_note(edit listener, neighbor())
  expect listener.verdict() == :sharp(at(15))
}

test "a note with no whole block yet goes by a new gate" {
  heard = each(0, 1, block_size - 1)
  samples = neighbor()
  var listener = Listener.new(alto)
  hear_note(edit listener, samples[..heard])
  listener.set_gate(332)
  listener.hear(samples[heard..])
  expect listener.verdict() == :resting
}

test "a note with a whole block keeps its gate, and the next note gets the new one" {
  heard = each(block_size, 24_000, second)
  (first, then) = each((100, 332), (332, 100))
  samples = neighbor()
  var listener = Listener.new(alto)
  listener.start_note(a4)
  listener.set_gate(first)
  listener.hear(samples[..heard])
  listener.set_gate(then)
  listener.hear(samples[heard..])
  expect listener.verdict() == if first == 100 { :sharp(at(15)) } else { :resting }
  hear_note(edit listener, samples)
  expect listener.verdict() == if then == 100 { :sharp(at(15)) } else { :resting }
}

test "setting the gate loses none of a note's samples, and doesn't make it settle again" {
  samples = tone(0, size_for_drift)
  var listener = Listener.new(alto)
  listener.start_note(a4)
  for piece in samples.chunks(500) {
    listener.hear(piece)
    listener.set_gate(332)
  }

  expect listener.verdict() == :in_tune(at(0, 0))
}

test "a gate is from 0 to 32,768, and any other changes nothing" {
  var listener = Listener.new(alto)
  listener.set_gate(332)
  for gate in [-1, 32_769, Int.min_value(), Int.max_value()] {
    expect listener.set_gate(gate) fails :not_a_gate(gate)
  }

  hear_note(edit listener, neighbor())
  expect listener.verdict() == :resting
  listener.set_gate(32_768)
  hear_note(edit listener, tone(-24))
  expect listener.verdict() == :resting
  listener.set_gate(0)
  hear_note(edit listener, zeros(second))
  expect listener.verdict() == :no_pitch_in_range and listener.level() == 0
}
