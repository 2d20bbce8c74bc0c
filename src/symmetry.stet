// Moves an entry to another label, without undoing what training and relabeling did.
//
// Inverting the same bits of every label keeps any two entries as many flips apart as they were. So
// static does just what it did to each.

pub fn move<T: Plain>(edit table: [T], from: Size, to: Size) {
  before = copy table
  for label, entry in before { table[label ^ from ^ to] = entry }
}
