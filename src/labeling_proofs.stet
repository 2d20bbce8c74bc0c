// Shows that `swap_change`, which makes one pass over the labels, gives exactly the change in the
// sum over all pairs of labels. Nothing here is compiled.

part of labeling

spec fn Confusion.can_swap(self, entries: [u8], a: Int, b: Int) -> Bool {
  0 <= b < a < entries.size
    and entries.size == @chances.rows.size
    and every entry in entries { entry < entries.size }
}

// What a swap adds to the pairs (a, other) and (b, other), if `other` keeps its entry.
spec fn Confusion.change_with(self, entries: [u8], a: Int, b: Int, other: Int) -> Int {
  if not (0 <= b < a < entries.size and 0 <= other < entries.size) { return 0 }
  (@chances.at(a, other) - @chances.at(b, other))
    * (@damages.at(entries[b], entries[other]) - @damages.at(entries[a], entries[other]))
}

spec fn Confusion.pair_change(
  self,
  entries: [u8],
  a: Int,
  b: Int,
  sent: Int,
  received: Int,
) -> Int {
  @pair_error(swapped(entries, a, b), sent, received) - @pair_error(entries, sent, received)
}

spec fn Confusion.row_change(self, entries: [u8], a: Int, b: Int, sent: Int) -> Int {
  @error_when_sent(swapped(entries, a, b), sent) - @error_when_sent(entries, sent)
}

// The total changes by the sum of its rows' changes, where a row has the pairs for one sent label.
// Rows a and b change all along, and every other row only in columns a and b.
proof fn swap_changes_total(c: Confusion, entries: [u8], a: Int, b: Int) {
  require c.can_swap(entries, a, b)

  claim c.expected_error(swapped(entries, a, b)) - c.expected_error(entries)
    == 2 * c.outer_change(entries, a, b) + c.inner_change(entries, a, b)

  sums_add(
    entries.size,
    sent => c.error_when_sent(entries, sent),
    sent => c.row_change(entries, a, b, sent),
    sent => c.error_when_sent(swapped(entries, a, b), sent),
  )

  prove every sent in 0..entries.size {
    if sent != a and sent != b {
      c.row_change(entries, a, b, sent) == c.change_with(entries, a, b, sent)
    }
  } by {
    swap_changes_other_row(c, entries, a, b, sent)
  }

  sums_differ_at_two(
    entries.size,
    a,
    b,
    sent => c.row_change(entries, a, b, sent),
    other => c.change_with(entries, a, b, other),
  )
  swap_changes_own_rows(c, entries, a, b)
}

// The change in the pairs that lead from a or b to some other label.
spec fn Confusion.outer_change(self, entries: [u8], a: Int, b: Int) -> Int {
  range_list(0, entries.size).sum(other => @change_with(entries, a, b, other))
    - @change_with(entries, a, b, a)
    - @change_with(entries, a, b, b)
}

// The change in the four pairs that have only a and b.
spec fn Confusion.inner_change(self, entries: [u8], a: Int, b: Int) -> Int {
  @pair_change(entries, a, b, a, a)
    + @pair_change(entries, a, b, a, b)
    + @pair_change(entries, a, b, b, a)
    + @pair_change(entries, a, b, b, b)
}

proof fn swap_changes_other_row(c: Confusion, entries: [u8], a: Int, b: Int, sent: Int) {
  require c.can_swap(entries, a, b), 0 <= sent < entries.size

  claim if sent != a and sent != b {
    c.row_change(entries, a, b, sent) == c.change_with(entries, a, b, sent)
  }

  if sent != a and sent != b {
    sums_differ_at_two(
      entries.size,
      a,
      b,
      received => c.pair_error(swapped(entries, a, b), sent, received),
      received => c.pair_error(entries, sent, received),
    )

    swap_changes_pairs(c, entries, a, b, sent)
  }
}

proof fn swap_changes_own_rows(c: Confusion, entries: [u8], a: Int, b: Int) {
  require c.can_swap(entries, a, b)

  claim c.row_change(entries, a, b, a) + c.row_change(entries, a, b, b)
    == c.outer_change(entries, a, b) + c.inner_change(entries, a, b)

  row_changes_by_its_pairs(c, entries, a, b, a)
  row_changes_by_its_pairs(c, entries, a, b, b)

  sums_differ_at_two(
    entries.size,
    a,
    b,
    other => c.pair_change(entries, a, b, a, other) + c.pair_change(entries, a, b, b, other),
    other => c.change_with(entries, a, b, other),
  )
}

proof fn row_changes_by_its_pairs(c: Confusion, entries: [u8], a: Int, b: Int, sent: Int) {
  require c.can_swap(entries, a, b), 0 <= sent < entries.size

  claim c.row_change(entries, a, b, sent)
    == range_list(0, entries.size).sum(received => c.pair_change(entries, a, b, sent, received))
}

// This is where the weights have to be the same in both directions.
proof fn swap_changes_pairs(c: Confusion, entries: [u8], a: Int, b: Int, other: Int) {
  require c.can_swap(entries, a, b), 0 <= other < entries.size

  spec change = c.change_with(entries, a, b, other)

  claim if other != a and other != b {
    c.pair_change(entries, a, b, a, other) + c.pair_change(entries, a, b, b, other) == change
      and c.pair_change(entries, a, b, other, a) + c.pair_change(entries, a, b, other, b) == change
  }
}

proof fn sums_add(n: Int, f: fn(Int) -> Int, g: fn(Int) -> Int, both: fn(Int) -> Int) {
  require every i in 0..n { both(i) == f(i) + g(i) }
  decreases n
  claim range_list(0, n).sum(both) == range_list(0, n).sum(f) + range_list(0, n).sum(g)

  if n > 0 { sums_add(n - 1, f, g, both) }
}

proof fn sums_differ_at_two(n: Int, a: Int, b: Int, f: fn(Int) -> Int, g: fn(Int) -> Int) {
  require 0 <= b < a < n, every i in 0..n { i == a or i == b or f(i) == g(i) }

  claim range_list(0, n).sum(f) - f(a) - f(b) == range_list(0, n).sum(g) - g(a) - g(b)

  sum_differs_at(range_list(0, n), a, f, i => if i == a { g(i) } else { f(i) })
  sum_differs_at(range_list(0, n), b, i => if i == a { g(i) } else { f(i) }, g)
}
