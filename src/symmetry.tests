import random { Rng }

fn moved_gains(gains: [u16], from: Size, to: Size) -> List<u16>? {
  moved(gains, gains.map(gain => [F64(gain)]), 0.0, from, to)
}

// What the encoder's copy of a gain can be heard as, and after how many flips.
fn surroundings(gains: [u16], gain: u16) -> List<(Int, u16)> {
  sent = gains.find(gain) else panic("no gain is lost")
  List.filled_by(gains.size, label => (u64(sent ^ label).count_ones(), gains[label])).sorted()
}

// The squared error of that copy when 2% of the bits are flipped.
fn damage(gains: [u16], gain: u16) -> F64 {
  var error = 0.0
  for (flips, heard) in surroundings(gains, gain) {
    chance = 0.02.powi(flips) * 0.98.powi(gains.size.trailing_zeros() - flips)
    error += chance * (F64(heard) - F64(gain)).powi(2)
  }

  error
}

// The same for the copy that has this label.
fn damage_at(gains: [u16], label: Size) -> F64 {
  damage(List.filled_by(gains.size, other => gains[other ^ label]), gains[label])
}

fn any_end(count: Size, edit rng: Rng) -> Size { rng.below(2) * (count - 1) }

test "in a table without copies, every entry keeps its surroundings" (seed: u32) {
  var rng = random.new(seed)
  var gains = List.filled_by(1 << rng.between(1, 5), label => u16(label * label))
  rng.shuffle(edit gains)
  (from, to) = (rng.below(gains.size), any_end(gains.size, edit rng))
  after = moved_gains(gains, from, to) else panic("it was refused")
  expect after[to] == gains[from]
  for gain in gains {
    expect surroundings(after, gain) == surroundings(gains, gain)
  }
}

test "the bits are reordered to keep a copy that's among quiet gains first" {
  gains: List<u16> = [0, 1, 9000, 2, 8000, 3, 1, 7000]
  after = moved_gains(gains, 0, 7) else panic("it was refused")
  expect after[7] == 0 and after != gains.reversed()
  for gain in gains {
    expect surroundings(after, gain) == surroundings(gains, gain)
  }
}

test "the copy in use stays first, though a less damaged one could go ahead with a worse one" {
  gains: List<u16> = [0, 1, 1024, 1, 3125, 243, 1, 1]
  after = moved_gains(gains, 4, 0) else panic("it was refused")
  expect surroundings(after, 1) == surroundings(gains, 1)
}

test "a spare copy takes the last label, so that the one in use stays ahead of it" {
  gains: List<u16> = [0, 10, 20, 15, 30, 25, 35, 0]
  expect moved_gains(gains, 0, 7) == gains
}

test "a spare copy that's among loud gains doesn't take it, since it would crack under static" {
  expect moved_gains([0, 1, 2, 7000, 3, 8000, 9000, 0], 0, 7) is none
}

test "a move is refused if a loud sound would suffer, and not only a quiet one" {
  expect moved_gains([0, 9000, 1, 9001, 2, 9002, 3, 9003], 0, 7) is not none
  expect moved_gains([9000, 9001, 9002, 9003, 9004, 9005, 0, 9001], 0, 7) is none
}

// Each way to invert and reorder three bits.
fn all_symmetries(gains: [u16]) -> List<List<u16>> {
  [(0, 1, 2), (0, 2, 1), (1, 0, 2), (1, 2, 0), (2, 0, 1), (2, 1, 0)].flat_map(((a, b, c)) => {
    List.filled_by(8, inverted => List.filled_by(8, label => {
      gains[((label & 1) << a | (label >> 1 & 1) << b | (label >> 2) << c) ^ inverted]
    }))
  })
}

test "a move does no harm if trying every way finds one that keeps the same copies" (seed: u32) {
  var rng = random.new(seed)
  gains = List.filled_by(8, _ => u16(rng.below(6).pow(5)))
  (from, to) = (rng.below(8), any_end(8, edit rng))
  ways = all_symmetries(gains).filter(way => {
    way[to] == gains[from] and damage_at(way, to) <= 4.000001 * damage_at(gains, from)
  })

  can_keep_copies =
    ways.any(way => gains.all(gain => surroundings(way, gain) == surroundings(gains, gain)))

  if moved_gains(gains, from, to) is some(after) {
    expect ways.has(after)
    most = if can_keep_copies { 1.000001 } else { 4.000001 }
    for gain in gains { expect damage(after, gain) <= most * damage(gains, gain) }
  } else {
    expect not can_keep_copies
  }
}
