// Prints each result, and stops the program at the first that misses its limit.

import voicebook { Codebook, Receiver }

pub data Missed { what: Text }

pub fn check(what: Str, is_met: Bool) {
  Console.print(what)
  if not is_met { fail Missed { what } }
}

pub fn check_snr(what: Str, measured: F64, least: F64) {
  check("  {what}: {measured.to_fixed(2)} dB, and at least {least.to_fixed(2)}", measured >= least)
}

pub fn check_level(what: Str, measured: F64, most: F64) {
  check("  {what}: {measured.to_fixed(1)}, and at most {most.to_fixed(1)}", measured <= most)
}

pub fn check_fails<T: Owned, E: Shown>(message: Str, call: fn() -> T fails E) {
  _ = call() catch e { return check("  refused: {e}", "{e}" == message) }
  fail Missed { what: "it should fail with: {message}" }
}

pub fn check_same_bytes(what: Str, book: Codebook, other: Codebook) {
  check("  {what} saves as the same bytes", book.to_bytes() == other.to_bytes())
}

pub fn is_refused(book: Codebook, saved: [u8]) -> Bool {
  _ = Receiver.from_bytes(book, saved) catch _ { return true }
  false
}
