// Plays full-size codebooks by their doubts, and checks what's heard.

import math
import random
import unix
import voicebook { Codebook, Encoder, ErrorRate, Quality, Receiver }
import ./checks { check, check_fails, check_level, check_snr, is_refused }
import ./measures { heard_with_doubt, rms, sent_over_link }
import ./muted_receiver { any_codebook, check_hiss, trained_for_static }
import ./sounds { Split, demo_speech, divided, hiss, short_speech, with_noise }

const default_saved: [u8] = embed "../fielded/default.codebook"
const narrow_saved: [u8] = embed "../fielded/narrow.codebook"

fn check_no_doubt_and_total_doubt(receiver: Receiver) {
  var rng = random.new(1)
  frames = rng.bytes(10_000 * receiver.book.layout.bytes_per_frame())
  plain = receiver.book.decode(frames)
  check(
    "  no doubt plays as plain decoding, and total doubt as silence",
    receiver.decode(frames, List.filled(8 * frames.size, 0.0)) == plain
      and receiver.decode(frames, List.filled(8 * frames.size, 0.5)) == plain.map(_ => i16(0)),
  )
}

fn check_unknown_bits(receiver: Receiver) {
  var rng = random.new(1), is_met = true
  for _ in 0..100 {
    frame = rng.bytes(6)
    is_met = is_met and receiver.decode(frame, [0.1]) == receiver.decode(frame, [0.1; 48])
    for bit in 0..48 {
      var flipped = copy frame, doubts = [0.0; 48]
      flipped[bit / 8] ^= u8(0x80 >> (bit % 8))
      doubts[bit] = 0.5
      (a, b) = (receiver.book.decode(frame), receiver.book.decode(flipped))
      heard = receiver.decode(frame, doubts)
      is_met = is_met and receiver.decode(flipped, doubts) == heard
      for at, sample in heard {
        is_met = is_met and Int(min(a[at], b[at])) - 1 <= sample <= Int(max(a[at], b[at])) + 1
      }
    }
  }

  check("  an unknown bit plays between its two sounds, and one doubt serves a frame", is_met)
}

fn steady(receiver: Receiver, audio: [i16], error_rate: ErrorRate) -> voicebook.Reception {
  voicebook.compare_playing(receiver, audio, List.filled(audio.size / 40, error_rate), 1)
}

fn check_steady_static(receiver: Receiver, unheard: [i16]) {
  light = steady(receiver, unheard, 0.02)
  check_snr("speech at 2%", light.by_bit.snr, 9.8)
  check_snr("speech at 5%", steady(receiver, unheard, 0.05).by_bit.snr, 7.6)
  check_snr("speech at 10%", steady(receiver, unheard, 0.1).by_bit.snr, 4.9)
  check_snr("one doubt a frame at 2%", light.by_frame.snr, light.plain.snr - 0.3)
  check_snr("one doubt a frame at 30%", steady(receiver, unheard, 0.3).by_frame.snr, 0.1)

  sent = Encoder.new(receiver.book).encode(unheard)
  arrived = sent_over_link(receiver.book, unheard, _ => 0.05)
  var flips = 0
  for at, byte in sent { flips += (byte ^ arrived.frames[at]).count_ones() }
  for (what, total) in [("bits flipped", F64(flips)), ("mean doubt", math.sum(arrived.doubts))] {
    share = total / F64(8 * sent.size)
    check("  {what} at 5%: {share.to_fixed(4)}", 0.048 <= share <= 0.052)
  }

  // Other scripts run beside this one, so it counts the processor's time and not the clock's.
  start = thread_seconds()
  heard = arrived.played_by(receiver)
  seconds = thread_seconds() - start
  check("  playing {heard.size} samples: {seconds.to_fixed(2)} s", seconds < 0.3)
}

fn thread_seconds() -> F64 { F64(unix.Process.read_clock(:thread)) / 1e9 }

fn is_lost(frame: Size) -> Bool { frame % 100 < 10 }

fn with_dropouts(frame: Size) -> ErrorRate {
  if is_lost(frame) { 0.5 } else { 0.02 }
}

fn check_dropouts(receiver: Receiver, unheard: [i16]) {
  arrived = sent_over_link(receiver.book, unheard, with_dropouts)
  heard = arrived.played_by(receiver)
  check_snr("speech with dropouts", Quality.of(unheard, heard).snr, 6.8)

  var changed = copy arrived, rng = random.new(2), is_met = true
  for number in 0..6000 {
    if not is_lost(number) { continue }
    changed.frames.chunk(number, 6).copy_from(rng.bytes(6))
    for edit doubt in changed.doubts.chunk(number, 48) { doubt = rng.float() / 2.0 }
  }

  for at, sample in changed.played_by(receiver) {
    is_met = is_met and heard[at] == if is_lost(at / 40) { 0 } else { sample }
  }

  check("  lost frames are silent, and spoil no others", is_met)
  zeros = sent_over_link(receiver.book, hiss(0), with_dropouts)
  check_level("zeros with dropouts", rms(zeros.played_by(receiver)), 15.0)
}

fn check_saving(receiver: Receiver, relabeled: Codebook, unheard: [i16]) {
  var saved = receiver.to_bytes()
  arrived = sent_over_link(receiver.book, unheard, _ => 0.05)
  check(
    "  saved in {saved.size} bytes, and plays as it did",
    arrived.played_by(Receiver.from_bytes(receiver.book, saved)) == arrived.played_by(receiver),
  )

  check("  refused with the relabeled codebook", is_refused(relabeled, saved))
  var is_met = is_refused(receiver.book, saved[..saved.size - 1]), rng = random.new(1)
  for at in 0..saved.size {
    change = u8(rng.between(1, 255))
    saved[at] ^= change
    is_met = is_met and is_refused(receiver.book, saved)
    saved[at] ^= change
  }

  check("  refused with its last byte cut off, or any byte changed", is_met)
}

fn check_messages() {
  audio = short_speech()
  (ordinary, book) = (voicebook.train(audio, 0.0), voicebook.train(audio, 0.02))
  receiver = Receiver.new(book, audio)
  check_fails(
    "there must be a doubt for each bit or for each frame, not 3",
    () => receiver.decode([0; 12], [0.1; 3]),
  )

  check_fails("the doubt at position 1 isn't from 0 to 0.5", () => receiver.decode([0; 12], [
    0.1, 0.6,
  ]))

  check_fails(
    "this receiver was prepared for another codebook",
    () => Receiver.from_bytes(ordinary, receiver.to_bytes()),
  )

  check_fails(
    "this isn't a saved receiver, or it's damaged",
    () => Receiver.from_bytes(book, book.to_bytes()),
  )
}

// The rest hold the figures in LIMITS.md to what it says.

// The least that speech may score, in dB, when its doubts are wrong.
data LeastScores {
  // At 5%, with the true doubts times a factor, up to 0.5.
  no_doubt: F64,
  a_tenth: F64,
  half: F64,
  twice: F64,
  ten_times: F64,

  // On a clear link, with doubts of 0.02 and of 0.1.
  a_little_doubt: F64,
  much_doubt: F64,
}

fn check_wrong_doubts(receiver: Receiver, unheard: [i16], least: LeastScores) {
  arrived = sent_over_link(receiver.book, unheard, _ => 0.05)
  for (factor, least_score) in [
    (0.0, least.no_doubt),
    (0.1, least.a_tenth),
    (0.5, least.half),
    (2.0, least.twice),
    (10.0, least.ten_times),
  ] {
    heard = receiver.decode(arrived.frames, arrived.doubts.map(doubt => min(factor * doubt, 0.5)))
    check_snr("doubts times {factor} at 5%", Quality.of(unheard, heard).snr, least_score)
  }

  for (doubt, least_score) in [(0.02, least.a_little_doubt), (0.1, least.much_doubt)] {
    heard = heard_with_doubt(receiver, unheard, doubt)
    check_snr("doubts of {doubt} on a clear link", Quality.of(unheard, heard).snr, least_score)
  }
}

// Labels that this audio seldom or never uses have to stay likely enough for speech to gain.
fn check_poor_audio(book: Codebook, known: [i16], unheard: [i16]) {
  error_rates: List<ErrorRate> = [0.02, 0.1]
  for (what, audio) in [("a second", copy known[..8000]), ("faint speech", divided(known, 16))] {
    for error_rate in error_rates {
      scores = steady(Receiver.new(book, audio), unheard, error_rate)
      check_snr("prepared from {what}, at {error_rate}", scores.by_bit.snr, scores.plain.snr + 0.1)
    }
  }
}

fn main() {
  Split { known, unheard } = Split.of(demo_speech())
  book = voicebook.train(known, 0.0)

  Console.print("Retrained")
  retrained = Receiver.new(voicebook.retrain(book, known, 0.02), known)
  check_no_doubt_and_total_doubt(retrained)
  check_unknown_bits(retrained)
  check_steady_static(retrained, unheard)
  check_dropouts(retrained, unheard)
  check_hiss(retrained, trained_for_static)
  check_wrong_doubts(retrained, unheard, LeastScores {
    no_doubt: 6.4,
    a_tenth: 6.8,
    half: 7.6,
    twice: 7.6,
    ten_times: 5.4,
    a_little_doubt: 11.5,
    much_doubt: 10.0,
  })

  check_poor_audio(retrained.book, known, unheard)

  Console.print("Relabeled")
  relabeled = Receiver.new(voicebook.relabel(book, known, 0.02), known)
  check_snr("speech at 5%", steady(relabeled, unheard, 0.05).by_bit.snr, 4.0)
  check_hiss(relabeled, any_codebook)
  check_wrong_doubts(relabeled, unheard, LeastScores {
    no_doubt: 2.3,
    a_tenth: 2.8,
    half: 4.1,
    twice: 4.4,
    ten_times: 2.8,
    a_little_doubt: 11.9,
    much_doubt: 6.3,
  })

  Console.print("Ordinary")
  ordinary = Receiver.new(book, known)
  check_snr("speech at 5%", steady(ordinary, unheard, 0.05).by_bit.snr, 1.7)
  check_hiss(ordinary, any_codebook)
  check_wrong_doubts(ordinary, unheard, LeastScores {
    no_doubt: -0.5,
    a_tenth: 0.2,
    half: 1.9,
    twice: 2.3,
    ten_times: 1.0,
    a_little_doubt: 10.2,
    much_doubt: 3.3,
  })

  check_saving(ordinary, relabeled.book, unheard)

  Console.print("Messages")
  check_messages()

  Console.print("From the field")
  for saved in [default_saved, narrow_saved] {
    check_no_doubt_and_total_doubt(Receiver.new(Codebook.from_bytes(saved), known))
  }

  Console.print("Trained for 0.02 on speech with noise")
  noisy = with_noise(known, 7)
  in_noise = Receiver.new(voicebook.train(noisy, 0.02), noisy)
  zeros = sent_over_link(in_noise.book, hiss(0), _ => 0.1)
  check_level("zeros at 10%", rms(zeros.played_by(in_noise)), 150.0)
  check_hiss(in_noise, trained_for_static)

  muted_receiver.check_microphones_with_offsets()
}
