// Shows that reading or writing a label through a window of two bytes does what going one bit at a
// time would. Nothing here is compiled.

part of layout

proof fn window_holds_label(frame: [u8], first_bit: Int, bits: LabelBits) {
  require 0 <= first_bit, first_bit + bits <= 8 * frame.size

  spec last_bit = first_bit + bits - 1
  spec window = Int(frame[first_bit / 8]) * 256 + frame[last_bit / 8]
  spec label = u8((window >> (7 - last_bit % 8)) & ((1 << bits) - 1))

  claim number_at(frame, first_bit, bits) == label

  prove every k in 0..bits { bit_at(frame, first_bit + k) == digit(label, bits - 1 - k) } by {
    read_bit(frame[first_bit / 8], frame[last_bit / 8], first_bit % 8, bits, k)
  }

  digits_spell_number(frame, first_bit, bits, label)
}

proof fn window_writes_label(
  before: [u8],
  after: [u8],
  first_bit: Int,
  bits: LabelBits,
  label: u8,
) {
  spec last_bit = first_bit + bits - 1
  spec window = Int(label) << (7 - last_bit % 8)

  require 0 <= first_bit, first_bit + bits <= 8 * before.size, Int(label) < 1 << bits
  require every at in first_bit..first_bit + bits { bit_at(before, at) == 0 }
  require after.size == before.size
  require every at, byte in before {
    after[at]
      == byte
        | (if at == first_bit / 8 { u8(window >> 8) } else { 0 })
        | (if at == last_bit / 8 { u8(window & 0xff) } else { 0 })
  }

  claim number_at(after, first_bit, bits) == label
  claim every at in 0..8 * after.size {
    if not (first_bit <= at <= last_bit) { bit_at(after, at) == bit_at(before, at) }
  }

  prove every at in 0..8 * after.size {
    bit_at(after, at)
      == if first_bit <= at <= last_bit { digit(label, last_bit - at) } else { bit_at(before, at) }
  } by {
    written_bit(before[at / 8], label, first_bit % 8, bits, at % 8)
  }

  digits_spell_number(after, first_bit, bits, label)
}

proof fn read_bit(high: u8, low: u8, offset: Int, bits: Int, k: Int) {
  require 0 <= offset < 8, 0 <= k < bits <= 8, offset + bits > 8 or high == low

  spec label = u8(((Int(high) * 256 + low) >> (7 - (offset + bits - 1) % 8)) & ((1 << bits) - 1))
  claim digit(label, bits - 1 - k)
    == if offset + k < 8 {
      digit(high, 7 - offset - k)
    } else {
      digit(low, 15 - offset - k)
    } by bits
}

proof fn written_bit(byte: u8, label: u8, offset: Int, bits: Int, k: Int) {
  require 0 <= offset < 8, 0 <= k < 8, 1 <= bits <= 8, Int(label) < 1 << bits

  spec shift = 7 - (offset + bits - 1) % 8
  spec window = Int(label) << shift
  claim if offset + bits <= 8 { window >> 8 == 0 } by bits
  claim digit(byte | u8(window >> 8), 7 - k)
    == max(digit(byte, 7 - k), digit(label, 15 - k - shift)) by bits
  claim digit(byte | u8(window & 0xff), 7 - k)
    == max(digit(byte, 7 - k), digit(label, 7 - k - shift)) by bits
  claim every place in 0..8 {
    if place >= bits { digit(label, place) == 0 }
  } by bits
}

proof fn digits_spell_number(frame: [u8], first_bit: Int, bits: Int, label: u8) {
  require 0 <= bits <= 8, Int(label) < 1 << bits
  require every k in 0..bits { bit_at(frame, first_bit + k) == digit(label, bits - 1 - k) }
  decreases bits
  claim number_at(frame, first_bit, bits) == label

  if bits > 0 { digits_spell_number(frame, first_bit, bits - 1, label / 2) }
}
