import random
import ./channel

fn link(bits: Int, error_rate: channel.ErrorRate) -> PairWeights {
  chances = channel.flip_chances(bits, error_rate)
  PairWeights.of(chances.size, (sent, received) => chances[sent ^ received])
}

fn distances(levels: [Int]) -> PairWeights {
  PairWeights.of(levels.size, (a, b) => F64((levels[a] - levels[b]).pow(2)))
}

test "weights add both directions, and are scaled to fill their range" {
  weights = PairWeights.of(2, (a, b) => [[0.5, 1.0], [3.0, 0.0]][a][b])
  expect weights.rows == [[max_weight / 4, max_weight], [max_weight, 0]]
}

test "the quietest and the loudest of four levels end up two flips apart" {
  var levels = [0, 30, 10, 20]
  confusion = Confusion { chances: link(2, 0.01), damages: distances(levels) }
  _ = rearrange(edit levels, confusion, _ => true)
  expect levels[0] + levels[3] == 30 and levels[1] + levels[2] == 30
}

test "a swap that only ties is refused" {
  var levels = [0, 30, 10, 20]
  confusion = each(
    Confusion { chances: link(2, 0.0), damages: distances(levels) },
    Confusion { chances: link(2, 0.5), damages: distances(levels) },
    Confusion { chances: link(2, 0.1), damages: distances([7, 7, 7, 7]) },
  )

  expect rearrange(edit levels, confusion, _ => true).entries == [0, 1, 2, 3]
}

fn plain_error(confusion: Confusion, entries: [u8]) -> Int {
  var error = 0
  for sent, meant in entries {
    for received, heard in entries {
      error += Int(confusion.chances.rows[sent][received]) * confusion.damages.rows[meant][heard]
    }
  }

  error
}

test "it makes the swaps that recalculating the whole error would" (seed: u32, banned: Set<u8>) {
  var rng = random.new(seed)
  bits = rng.between(1, 4)
  chances = link(bits, rng.float() / 2.0)
  drawn = List.filled_by(1 << (2 * bits), _ => rng.float())
  damages = PairWeights.of(1 << bits, (meant, heard) => drawn[(meant << bits) + heard])
  confusion = Confusion { chances, damages }
  var table = List.filled_by(1 << bits, entry => u8(entry)), expected = copy table
  for a in 0..table.size {
    for b in 0..a {
      before = plain_error(confusion, expected)
      expected.swap(a, b)
      if plain_error(confusion, expected) >= before or banned.has(expected[0]) {
        expected.swap(a, b)
      }
    }
  }

  expect rearrange(edit table, confusion, entries => not banned.has(entries[0])).entries == expected
  expect table == expected
}
