// Rearranges a table's labels, so that those which are easily confused go to entries that can stand
// in for each other.
//
// The error is calculated in integers. So "lower" is exact, and rounding can't make a swap and its
// reverse both look like gains.

part labeling_proofs

import ./layout { max_entries }

// With weights of this size, the change that a swap makes fits in an Int.
const max_weight = 1 << 26

type Weight = i32 where 0 <= it <= max_weight
type Count = Int where 0 <= it <= max_entries

// A weight for each pair of labels, or each pair of entries, that's the same in either direction.
pub type PairWeights { rows: List<List<Weight>> }
  where rows.size <= max_entries
    and (every row in rows { row.size == rows.size })
    and every a in 0..rows.size {
      every b in 0..rows.size { rows[a][b] == rows[b][a] }
    }

// Adds each pair's two directions, and rounds the sums on a scale where the largest is
// `max_weight`.
pub fn PairWeights.of(count: Count, weight: pure fn(Size, Size) -> F64) -> PairWeights {
  // All the weights are on one scale, and each is off by no more than its rounding.
  claim any unit: F64 { result.rounds(count, weight, unit) }

  one_way = List.filled_by(count, a => List.filled_by(count, b => weight(a, b)))
  var largest = 0.0
  for a in 0..count {
    for b in 0..count { largest = max(largest, one_way[a][b] + one_way[b][a]) }
  }

  // Dividing comes first, since the reciprocal of a tiny weight would be infinite.
  unit = if largest > 0.0 { largest } else { 1.0 }
  rows = List.filled_by(count, a => List.filled_by(count, b => {
    rounded((one_way[a][b] + one_way[b][a]) / unit * F64(max_weight))
  }))

  weights = PairWeights { rows }
  prove every a in 0..count {
    every b in 0..count { identical(one_way[a][b], weight(a, b)) }
  }

  prove every a in 0..count {
    every b in 0..count {
      is_rounded(weights.rows[a][b], (one_way[a][b] + one_way[b][a]) / unit * F64(max_weight))
    }
  }

  prove weights.rounds(count, weight, unit)
  weights
}

spec fn PairWeights.rounds(self, count: Count, weight: fn(Size, Size) -> F64, unit: F64) -> Bool {
  unit > 0.0 and @rows.size == count and every a in 0..count {
    every b in 0..count {
      is_rounded(@rows[a][b], (weight(a, b) + weight(b, a)) / unit * F64(max_weight))
    }
  }
}

spec fn is_rounded(whole: Weight, exact: F64) -> Bool { (F64(whole) - exact).abs() <= 0.500001 }

fn rounded(weight: F64) -> Weight {
  claim is_rounded(result, weight)

  i32(weight.round().to_int(0, max_weight) else panic("weights are finite, and not negative"))
}

// How likely each label is to be received as each other one, and the damage that's done when each
// entry is heard as each other one.
pub data Confusion { chances: PairWeights, damages: PairWeights }
  where chances.rows.size == damages.rows.size

pub fn Confusion.size(self) -> Count { @chances.rows.size }

// For each label, the number of the entry that has it.
pub type Labeling { pub readonly entries: List<u8> }
  // Each entry has exactly one label.
  claim @entries.size <= max_entries
  claim every entry in @entries { entry < @entries.size }
  claim every entry in 0..@entries.size { @entries.count(each => each == entry) == 1 }

// Labels each entry with its own number.
pub fn Labeling.new(count: Count) -> Labeling {
  claim result.entries.size == count and every label, entry in result.entries { entry == label }

  Labeling { entries: List.filled_by(count, label => u8(label)) }
}

// Tries a swap of each pair of labels, once, and moves the table's entries to their new labels.
// `allows` is shown the entries as a swap would leave them, and can refuse it.
pub fn rearrange<T: Plain>(
  edit table: [T],
  confusion: Confusion,
  allows: pure fn([u8]) -> Bool,
) -> Labeling {
  require table.size == confusion.size()

  claim is_permutation(table, old table)
  claim result.entries.size == table.size
  claim every label, entry in result.entries { identical(table[label], (old table)[entry]) }
  claim result.entries == Labeling.new(table.size).entries or allows(result.entries)

  // However many swaps it makes, the table is never left worse off.
  spec first_error = confusion.expected_error(Labeling.new(table.size).entries)

  claim confusion.expected_error(result.entries) <= first_error

  var labeling = Labeling.new(table.size)
  for a in 0..table.size {
    invariant confusion.expected_error(labeling.entries) <= first_error
    invariant is_permutation(table, old table)
    invariant labeling.entries == Labeling.new(table.size).entries or allows(labeling.entries)

    for b in 0..a {
      if labeling.try_swap(a, b, confusion, allows) { table.swap(a, b) }
    }
  }

  labeling
}

// Swaps two labels if that lowers the expected error and is allowed, and returns whether it did.
fn Labeling.try_swap(
  edit self,
  a: Size,
  b: Size,
  confusion: Confusion,
  allows: pure fn([u8]) -> Bool,
) -> Bool {
  require b < a < @entries.size, @entries.size == confusion.size()

  spec proposed = swapped(old @entries, a, b)
  spec is_lower = confusion.expected_error(proposed) < confusion.expected_error(old @entries)

  claim result == (is_lower and allows(proposed))
  claim @entries == if result { proposed } else { old @entries }

  if @swap_change(a, b, confusion) >= 0 { return false }
  @entries.swap(a, b)
  if allows(@entries) { return true }
  @entries.swap(a, b)
  false
}

// Returns what a swap would add to the expected error. Only the pairs that include a or b
// change, and a pair's two directions change alike.
simd fn Labeling.swap_change(self, a: Size, b: Size, confusion: Confusion) -> Int {
  require b < a < @entries.size, @entries.size == confusion.size()

  claim result
    == confusion.expected_error(swapped(@entries, a, b)) - confusion.expected_error(@entries)

  chances_a = confusion.chances.rows[a]
  chances_b = confusion.chances.rows[b]
  (entry_a, entry_b) = (@entries[a], @entries[b])
  damages_a = confusion.damages.rows[entry_a]
  damages_b = confusion.damages.rows[entry_b]
  var change = 0
  for label, entry in @entries {
    invariant change
      == range_list(0, label).sum(other => confusion.change_with(@entries, a, b, other))

    change += Int(chances_a[label] - chances_b[label]) * Int(damages_b[entry] - damages_a[entry])
  }

  // The loop assumes that a pair's other entry stays where it is. This corrects for a's and b's.
  chance_gap = Int(chances_a[a]) + chances_b[b] - 2 * chances_a[b]
  damage_gap = Int(damages_a[entry_a]) + damages_b[entry_b] - 2 * damages_a[entry_b]
  proof swap_changes_total(confusion, @entries, a, b)
  2 * change + chance_gap * damage_gap
}

// The calculated expected error, on the weights' scale. For every label that's sent and every label
// that's received, it adds the chance of that times the damage that it does.
spec fn Confusion.expected_error(self, entries: [u8]) -> Int {
  range_list(0, entries.size).sum(sent => @error_when_sent(entries, sent))
}

spec fn Confusion.error_when_sent(self, entries: [u8], sent: Int) -> Int {
  range_list(0, entries.size).sum(received => @pair_error(entries, sent, received))
}

spec fn Confusion.pair_error(self, entries: [u8], sent: Int, received: Int) -> Int {
  meant = entries.get(sent) else return 0
  heard = entries.get(received) else return 0
  @chances.at(sent, received) * @damages.at(meant, heard)
}

// Like the other definitions here, this has a value out of range only so that proofs needn't rule
// that out.
spec fn PairWeights.at(self, a: Int, b: Int) -> Int {
  if 0 <= a < @rows.size and 0 <= b < @rows[a].size { Int(@rows[a][b]) } else { 0 }
}

spec fn swapped(entries: [u8], a: Int, b: Int) -> [u8] {
  if not (0 <= b < a < entries.size) { return entries }
  entries.with_item_at(a, entries[b]).with_item_at(b, entries[a])
}
