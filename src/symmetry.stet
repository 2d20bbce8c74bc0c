// Moves an entry to the first or last label, without undoing what training and relabeling did.
//
// Inverting and reordering the bits of every label alike keeps any two entries as many flips apart
// as they were. So static does just what it did to each. But of copies that it can't tell apart,
// the encoder sends the one with the lowest label, and `relabel` leaves the spare ones among loud
// entries. So this looks for an order of bits that keeps the same copies first.

import ./channel { ErrorRate }
import ./idle_rule { max_growth, usual_rate }
import ./moments

// Returns the table with the entry at `from`, or a copy that static damages about as little, at
// `to`. It's none if that would damage some sound too much. The error rate is the one that the
// encoder allows for.
pub fn moved<T: Plain, n>(
  table: [T],
  vectors: [[F64; n]],
  error_rate: ErrorRate,
  from: Size,
  to: Size,
) -> List<T>? {
  require to == 0 or to == table.size - 1
  claim if result is some(after) { is_permutation(after, table) }

  copies = Copies.of(vectors, error_rate)
  labels = List.filled_by(table.size, label => label)
  spares = labels.filter(label => label != from and vectors[label] == vectors[from])
  starts =
    [from] + spares.filter(label => copies.damages[label] <= max_growth * copies.damages[from])
  choices = starts.map(start => copies.best_order(start ^ to))
  best = choices.min_by(choice => copies.harm(choice)) else panic("`from` is a choice")

  // Sending another copy seldom costs an ordinary codebook this much, and can cost a relabeled one
  // thousands of times its error.
  if copies.harm(best).worst_growth > max_growth { return none }
  in_order(table, labels.map(label => best.of(label)))
}

// Sorts the table by each entry's new label.
fn in_order<T: Plain>(table: [T], new_labels: [Int]) -> List<T> {
  require new_labels.size == table.size
  claim is_permutation(result, table)

  pairs = List.filled_by(table.size, at => (new_labels[at], table[at]))
  spec unsorted = pairs
  prove identical(unsorted.map(pair => pair.1), table)
  sorted = pairs.sorted_by(pair => pair.0)
  sorted.map(pair => pair.1)
}

// A new label is the old one with these bits inverted, and then read in this order.
data Symmetry { inverted: Int, order: List<Int> }

// While the order is unfinished, this is the new label's highest bits.
fn Symmetry.of(self, label: Int) -> Int {
  var relabeled = 0
  for bit in @order {
    relabeled = 2 * relabeled + (((label ^ @inverted) >> bit) & 1)
  }

  relabeled
}

// For each label, the one that the encoder sends in its place, and its expected squared error.
data Copies { firsts: List<Size>, damages: List<F64> }

fn Copies.of<n>(vectors: [[F64; n]], error_rate: ErrorRate) -> Copies {
  // Under static the encoder tells copies apart by their neighbors, to within an F32's rounding.
  energies = moments.after_static(copy vectors, error_rate).energies
  seen = List.filled_by(vectors.size, label => (vectors[label], F32(energies[label])))
  chances = channel.flip_chances(vectors.size.trailing_zeros(), usual_rate)
  var damages = List.filled(vectors.size, 0.0)
  for sent, meant in vectors {
    for received, heard in vectors {
      for i in 0..n {
        damages[sent] += chances[sent ^ received] * (heard[i] - meant[i]).powi(2)
      }
    }
  }

  Copies { firsts: seen.map(entry => seen.find(entry) else panic("it's in the list")), damages }
}

// Picks the bits from the highest down, each time the one that does least harm. A bit that puts no
// spare copy first only settles ties. So if some order keeps every copy in its place, this does no
// harm at all.
fn Copies.best_order(self, inverted: Int) -> Symmetry {
  bits = @firsts.size.trailing_zeros()
  var best = Symmetry { inverted, order: [] }
  for _ in 0..bits {
    unused = List.filled_by(bits, at => bits - 1 - at).filter(bit => not best.order.has(bit))
    longer = unused.map(bit => Symmetry { inverted, order: best.order + [bit] })
    best = longer.min_by(choice => @harm(choice)) else panic("a bit is unused")
  }

  best
}

// What new labels cost, by changing which copies are sent. The earlier fields matter more.
data Harm {
  worst_growth: F64,  // how many times a sound's damage grows, at worst
  total_growth: F64,  // the same, added up over the sounds
  overtaken: Int,     // how many sounds have a spare copy put first
}

Harm is Ordered

// Copies that an unfinished order doesn't separate count as the least damaged of them, which may
// not be the one that ends up first.
fn Copies.harm(self, symmetry: Symmetry) -> Harm {
  var sent = List.filled_by(@firsts.size, label => (symmetry.of(label), @damages[label]))
  for label, first in @firsts {
    if sent[label] < sent[first] { sent[first] = sent[label] }
  }

  var harm = Harm { worst_growth: 1.0, total_growth: 0.0, overtaken: 0 }
  for label, (new_label, damage) in sent {
    growth = if damage > @damages[label] { damage / @damages[label] } else { 1.0 }
    harm.worst_growth = max(harm.worst_growth, growth)
    harm.total_growth += growth
    if new_label < symmetry.of(label) { harm.overtaken += 1 }
  }

  harm
}
