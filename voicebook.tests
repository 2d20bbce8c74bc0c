import math { tau }
import ./demo/speech
import ./src/fixtures
import ./src/plain

// Small tables keep training quick.
const small = TrainingOptions {
  layout: Layout { shape_size: 4, shapes_per_frame: 4, shape_bits: 5, gain_bits: 4 },
  rounds: 6,
}

test "relabeling helps under static, retraining helps more, and speech fades gradually" {
  audio = speech.babble(8, 1)
  ordinary = train(audio, 0.0, small)
  books = [ordinary, relabel(ordinary, audio, 0.02, 6), train(audio, 0.02, small)]
  rows = compare(books, speech.babble(8, 2), [0.0, 0.005, 0.01, 0.02, 0.04, 0.08])
  [before, relabeled, retrained] = rows[3].qualities else panic("there are three codebooks")
  expect rows[0].qualities[0].snr > 10.0

  // Tables this small gain 1.5 dB and then 1 dB. Larger ones leave more room to rearrange.
  expect relabeled.snr > before.snr + 1.0 and retrained.snr > relabeled.snr + 0.5
  for at in 1..rows.size {
    expect 0.0 < rows[at - 1].qualities[2].snr - rows[at].qualities[2].snr < 3.0
  }
}

test "training, decoding and loading say why they fail" {
  var rng = random.new(1)
  book = fixtures.any_book(Layout {}, edit rng)
  expect message_of(() => train(List.filled(80, i16(0)) + List.filled(39, i16(900)), 0.02))
    == "the training audio is silent, or shorter than a frame"
  expect message_of(() => book.decode([0; 7])) == "the last frame stops after 1 byte"
  expect message_of(() => book.decode([0; 8])) == "the last frame stops after 2 bytes"
  expect message_of(() => Codebook.from_bytes(Receiver.new(book, [900; 40]).to_bytes()))
    == "this isn't a saved codebook, or it's damaged"
}

fn message_of<T: Owned, E: Shown>(call: fn() -> T fails E) -> Text {
  _ = call() catch e { return "{e}" }
  "it didn't fail"
}

test "relabeling doesn't change what's heard on a clear link" {
  audio = speech.babble(2, 1)
  ordinary = train(audio, 0.0, small)
  relabeled = relabel(ordinary, audio, 0.02, 2)
  (before, after) = (Encoder.new(ordinary).encode(audio), Encoder.new(relabeled).encode(audio))
  expect after != before and relabeled.decode(after) == ordinary.decode(before)
}

fn on_clear_link(book: Codebook, audio: [i16]) -> List<i16> {
  book.decode(Encoder.new(book).encode(audio))
}

// Speech that wasn't trained on, at three levels, then silence, faint hiss and the loudest samples.
fn varied_audio(seed: Int) -> List<i16> {
  var rng = random.new(seed)
  spoken = speech.babble(1, seed)
  spoken
    + spoken.map(sample => sample / 32)
    + spoken.map(sample => sample / 1000)
    + List.filled(512, i16(0))
    + List.filled_by(512, _ => i16(rng.between(-2, 2)))
    + List.filled_by(512, _ => if rng.chance(0.5) { i16(32_767) } else { -32_768 })
}

test "relabeling doesn't change what's heard on a clear link, for any layout or recording" {
  layout = each(
    Layout { shape_size: 1, shapes_per_frame: 1, shape_bits: 7, gain_bits: 1 },
    Layout { shape_size: 1, shapes_per_frame: 2, shape_bits: 6, gain_bits: 4 },
    Layout { shape_size: 2, shapes_per_frame: 4, shape_bits: 2, gain_bits: 8 },
    Layout { shape_size: 16, shapes_per_frame: 1, shape_bits: 5, gain_bits: 3 },
  )

  audio = each(Recording.all).of(speech.babble(1, 1))
  ordinary = train(audio, 0.0, TrainingOptions { layout, rounds: 3 })
  relabeled = relabel(ordinary, audio, 0.02, 1)
  unheard = varied_audio(2)
  expect relabeled != ordinary
  expect on_clear_link(relabeled, unheard) == on_clear_link(ordinary, unheard)
}

test "relabeling doesn't change what's heard on a clear link, even where entries tie" (seed: u32) {
  set_time_limit(120s)
  var rng = random.new(seed)
  layout = fixtures.any_layout(edit rng, 4)
  book = fixtures.tied_book(layout, edit rng)
  audio = fixtures.tied_audio(layout, edit rng)
  relabeled = relabel(book, audio, rng.float() / 2.0, 1)
  expect on_clear_link(relabeled, audio) == on_clear_link(book, audio)
}

test "relabeling ends where no swap would help" {
  audio = speech.babble(8, 1)
  relabeled = relabel(train(audio, 0.0, small), audio, 0.02)
  expect relabel(relabeled, audio, 0.02, 1) == relabeled
}

test "relabeling any codebook on any audio leaves every quiet, steady level no louder" (
  start: List<i16>,
  error_rate: ErrorRate,
  seed: u32,
) {
  set_time_limit(120s)
  var rng = random.new(seed)
  layout = fixtures.any_layout(edit rng, 4)
  book = fixtures.any_book(layout, edit rng, if rng.chance(0.5) { 0.0 } else { error_rate })
  var audio = start + [1]
  audio.grow_to(audio.size.round_up(layout.samples_per_frame()), 0)
  relabeled = relabel(book, audio, error_rate, 2)
  for level in -8..=8 {
    steady = List.filled(layout.samples_per_frame(), i16(level))
    after = plain.power_heard(relabeled, steady, error_rate)
    expect after <= (1.0 + 1e-9) * plain.power_heard(book, steady, error_rate)
  }
}

type Recording = with_pauses | gated | without_pauses | in_noise | clipped

fn Recording.of(self, spoken: [i16]) -> List<i16> {
  var rng = random.new(1)
  match self {
    :with_pauses => copy spoken
    :gated => spoken.map(sample => if -8 <= sample <= 8 { 0 } else { sample })
    :without_pauses => spoken.filter(sample => not (-8 <= sample <= 8))
    :in_noise => spoken.map(sample => sample + i16(rng.between(-500, 500)))
    :clipped => spoken.map(sample => i16((8 * Int(sample)).clamp(-32_768, 32_767)))
  }
}

test "relabeling helps speech and leaves faint hiss no louder, however the speech was recorded" {
  recording = each(Recording.all)
  audio = recording.of(speech.babble(8, 1))
  ordinary = train(audio, 0.0, small)
  relabeled = relabel(ordinary, audio, 0.02, 6)
  var rng = random.new(100)
  for peak in 0..=8 {
    hiss = List.filled_by(1600, _ => i16(rng.between(-peak, peak)))
    expect plain.power_heard(relabeled, hiss, 0.02) <= plain.power_heard(ordinary, hiss, 0.02)
  }

  scores = compare([ordinary, relabeled], recording.of(speech.babble(8, 2)), [0.02])[0].qualities
  expect scores[1].snr > scores[0].snr + 1.0
}

test "relabeling leaves a muted microphone no louder when it has an offset" {
  layout = Layout { shape_size: 4, shapes_per_frame: 2, shape_bits: 5, gain_bits: 6 }
  audio = speech.babble(8, 1)
  ordinary = train(audio, 0.0, TrainingOptions { layout, rounds: 6 })
  muted = List.filled(8, i16(7))
  expect plain.power_heard(relabel(ordinary, audio, 0.02, 6), muted, 0.02)
    <= plain.power_heard(ordinary, muted, 0.02)
}

// With so few gains, moving them can't make room, and each swap of shapes has to be weighed.
test "speech still gains from relabeling in a layout that has few gains" {
  layout = Layout { shape_size: 4, shapes_per_frame: 1, shape_bits: 6, gain_bits: 2 }
  recording = each(Recording.all)
  audio = recording.of(speech.babble(8, 1))
  ordinary = train(audio, 0.0, TrainingOptions { layout, rounds: 6 })
  books = [ordinary, relabel(ordinary, audio, 0.02, 6)]
  scores = compare(books, recording.of(speech.babble(8, 2)), [0.02])[0].qualities

  // In constant noise, one of the four gains is kept for silence, and has to stay quiet.
  expect scores[1].snr > scores[0].snr + if recording == :in_noise { 1.0 } else { 1.4 }
}

// No swap of these shapes can change how loud a quiet channel is, and two gains leave it no room.
test "speech still gains from relabeling when the shapes are equally loud" {
  layout = Layout { shape_size: 8, shapes_per_frame: 1, shape_bits: 7, gain_bits: 1 }
  audio = speech.babble(1, 1)[..4000]
  var book = train(audio, 0.0, TrainingOptions { layout, rounds: 3 })
  for edit shape in book.shapes {
    for edit point in shape {
      point = if point > 0 { 4096 } else { -4096 }
    }
  }

  error_rate: ErrorRate = each(0.01, 0.02, 0.05)
  relabeled = relabel(book, audio, error_rate, 1)
  expect error_under(relabeled, audio, error_rate) < 0.98 * error_under(book, audio, error_rate)
}

// Faint speech leaves many gains equal, and the encoder tells those apart only by their labels.
test "speech still gains from relabeling when many gains are equal" {
  layout = Layout { shape_size: 2, shapes_per_frame: 4, shape_bits: 2, gain_bits: 8 }
  audio = speech.babble(4, 1).map(sample => sample / 30)
  ordinary = train(audio, 0.0, TrainingOptions { layout, rounds: 6 })
  scores = compare([ordinary, relabel(ordinary, audio, 0.02, 3)], audio, [0.02])[0].qualities
  expect scores[1].snr > scores[0].snr + 1.3
}

// The audio's expected error on a link with this rate, whatever rate the encoder allows for.
fn error_under(book: Codebook, audio: [i16], error_rate: ErrorRate) -> F64 {
  (sender, receiver) = (Encoder.new(book), Codebook { ..book, error_rate })
  var error = 0.0
  for samples in audio.chunks(book.layout.samples_per_frame()) {
    error += survey.importance(samples)
      * plain.expected_error(receiver, samples, sender.encode(samples))
  }

  error
}

fn weighted_error(book: Codebook, audio: [i16]) -> F64 { error_under(book, audio, book.error_rate) }

// These have only four different blocks, so most shapes are copies.
test "signaling tones gain from relabeling" {
  layout = Layout { shape_size: 8, shapes_per_frame: 1, shape_bits: 5, gain_bits: 3 }
  audio = [500.0, 1000.0, 2000.0].flat_map(pitch => List.filled_by(160, at => {
    i16((9000.0 * (tau * pitch * F64(at) / 8000.0).sin()).round().to_int_clamped(-9000, 9000))
  }))

  book = train(audio, 0.0, TrainingOptions { layout, rounds: 3, seed: 1 })
  expect error_under(relabel(book, audio, 0.02, 3), audio, 0.02) < error_under(book, audio, 0.02)
}

test "a codebook that was trained for heavy static isn't made worse by relabeling for light" {
  layout = Layout { shape_size: 4, shapes_per_frame: 1, shape_bits: 4, gain_bits: 4 }
  audio = speech.babble(1, 2)[1000..1048]
  book = train(audio, 0.1, TrainingOptions { layout, rounds: 3 })
  relabeled = relabel(book, audio, 0.002, 3)
  expect error_under(relabeled, audio, 0.002) <= error_under(book, audio, 0.002)
}

test "relabeling any codebook for any static leaves its audio no more damaged" (seed: u32) {
  set_time_limit(120s)
  var rng = random.new(seed)
  layout = fixtures.any_layout(edit rng, 4)
  var book =
    fixtures.any_book(layout, edit rng, if rng.chance(0.5) { 0.0 } else { rng.float() / 2.0 })
  if rng.chance(0.5) { book.shapes = fixtures.with_copies(book.shapes, edit rng) }
  audio = fixtures.tied_audio(layout, edit rng)
  error_rate = rng.float().powi(3) / 2.0
  after = error_under(relabel(book, audio, error_rate, 1), audio, error_rate)
  expect after <= (1.0 + 1e-9) * error_under(book, audio, error_rate)
}

// The proofs take the swaps' integer weights as given. This checks them against the audio itself.
test "swaps alone lower the expected error that's calculated from the audio" {
  error_rate: ErrorRate = each(0.001, 0.02, 0.3)
  audio = speech.babble(1, 1)[..4000]
  layout = Layout { shape_size: 4, shapes_per_frame: 1, shape_bits: 4, gain_bits: 4 }
  var book = train(audio, 0.0, TrainingOptions { layout, rounds: 3 }), rng = random.new(1)
  book.error_rate = error_rate
  rng.shuffle(edit book.gains)
  rng.shuffle(edit book.shapes)
  relabeled = relabel(book, audio, error_rate, 1)

  // Each table's swaps have to help without the other's.
  error = weighted_error(book, audio)
  expect weighted_error(Codebook { ..book, gains: relabeled.gains }, audio) < error
  expect weighted_error(Codebook { ..book, shapes: relabeled.shapes }, audio) < error
}

test "speech doesn't pay to make a channel quieter than it was" {
  audio = speech.babble(1, 1)[..4000]
  layout = Layout { shape_size: 4, shapes_per_frame: 1, shape_bits: 4, gain_bits: 4 }

  // Training has left little for swaps to gain.
  book = train(audio, each(0.02, 0.1), TrainingOptions { layout })
  expect weighted_error(relabel(book, audio, book.error_rate), audio) <= weighted_error(book, audio)
}

test "each round of training lowers the expected error" {
  error_rate: ErrorRate = each(0.0, 0.01, 0.1)
  audio = speech.babble(1, 1)[..4000]
  layout = Layout { shape_size: 4, shapes_per_frame: 2, shape_bits: 3, gain_bits: 2 }
  var book = train(audio, error_rate, TrainingOptions { layout, rounds: 0 })
  var error = weighted_error(book, audio)
  for _ in 0..5 {
    book = retrain(book, audio, error_rate, 1)
    before = replace(edit error, weighted_error(book, audio))
    expect error < before
  }
}

test "long pauses at a steady level don't cost speech its shapes" {
  spoken = speech.babble(2, 1)
  options = TrainingOptions { ..small, rounds: 3 }
  paused = spoken + List.filled(9 * spoken.size, i16(-1))
  books = [train(spoken, 0.0, options), train(paused, 0.0, options)]
  scores = compare(books, speech.babble(2, 2), [0.0])[0].qualities
  expect scores[1].snr > scores[0].snr - 1.0
}

// The encoder only ever sends one of two equal shapes, so the other's label is wasted.
test "varied audio gets all different shapes, however much of the rest repeats" (seed: u32) {
  var rng = random.new(seed)
  drawn = fixtures.any_layout(edit rng, 4)
  layout = Layout { ..drawn, shape_size: max(drawn.shape_size, 4) }
  size = layout.samples_per_frame()
  varied = List.filled_by(layout.shape_count() * size, _ => i16(rng.between(-9000, 9000)))
  pattern = List.filled_by(rng.between(1, 4), _ => i16(rng.between(-8, 8)))
  repeated = List.filled_by(rng.below(100) * size, at => pattern[at % pattern.size])
  audio = if rng.chance(0.5) { varied + repeated } else { repeated + varied }
  book = train(audio, 0.0, TrainingOptions { layout, rounds: rng.below(3), seed })
  expect Set.of(book.shapes).size == layout.shape_count()
}

test "a codebook from a line-up tone can be retrained on speech" {
  options = TrainingOptions { ..small, layout: Layout { ..small.layout, shape_size: 8 } }
  tone = List.filled_by(640, at => {
    i16((9000.0 * (tau * F64(at) / 8.0).sin()).round().to_int_clamped(-9000, 9000))
  })

  audio = speech.babble(2, 1)
  books = [retrain(train(tone, 0.02, options), audio, 0.02, 6), train(audio, 0.02, options)]
  scores = compare(books, speech.babble(2, 2), [0.02])[0].qualities
  expect scores[0].snr > scores[1].snr - 1.0
}

test "retraining on varied audio leaves no copies in either table, on a clear link" (seed: u32) {
  set_time_limit(120s)
  var rng = random.new(seed)
  drawn = fixtures.any_layout(edit rng, 4)
  layout = Layout { ..drawn, shape_size: max(drawn.shape_size, 4) }
  audio = List.filled_by(64, _ => rng.between(1000, 30_000)).flat_map(peak => {
    List.filled_by(layout.samples_per_frame(), _ => i16(rng.between(-peak, peak)))
  })

  var book = fixtures.any_book(layout, edit rng, rng.float() / 2.0)
  book.gains = List.filled_by(book.gains.size, label => u16(1000 * label))
  if rng.chance(0.7) { book.gains = fixtures.with_copies(book.gains, edit rng) }
  if rng.chance(0.7) { book.shapes = fixtures.with_copies(book.shapes, edit rng) }
  retrained = retrain(book, audio, 0.0, rng.between(1, 3))
  expect Set.of(retrained.gains).size == layout.gain_count()
  expect Set.of(retrained.shapes).size == layout.shape_count()
}

test "shapes that differ only in points that aren't used count as copies" {
  audio = speech.babble(1, 1)
  var book = train(audio, 0.0, small)
  for label in 0..32 {
    book.shapes[label] = book.shapes[0]
    book.shapes[label][15] = i16(label)
  }

  expect Set.of(retrain(book, audio, 0.0, 1).shapes.map(shape => copy shape[..4])).size == 32
}

// The error is within 1.5 dB. It gets twice the rounds, as `train` does under static.
test "a codebook that's mostly copies retrains about as well as a new one trains" (seed: u32) {
  set_time_limit(120s)
  var rng = random.new(seed)
  error_rate: ErrorRate = if rng.chance(0.3) { 0.0 } else { 0.1 * rng.float().powi(2) }
  audio = speech.babble(2, 1).chunks(160).list().flat_map(stretch => copy stretch[..16])
  trained = train(audio, error_rate, small)
  var book = copy trained
  rng.shuffle(edit book.gains)
  rng.shuffle(edit book.shapes)
  if rng.chance(0.7) { book.gains = fixtures.with_copies(book.gains, edit rng) }
  book.shapes = fixtures.with_copies(book.shapes, edit rng)
  retrained = retrain(book, audio, error_rate, 2 * small.rounds)
  expect survey.audio_error(retrained, audio, error_rate)
    < 1.4 * survey.audio_error(trained, audio, error_rate)
}

test "an entry that the audio doesn't use stays as it was, unless it's a spare copy" {
  audio = speech.babble(1, 1).map(sample => i16(sample.abs() / 4 + 100))
  var book = train(audio, 0.0, small)

  // The audio is too faint for these gains, and has the wrong sign for these shapes.
  book.gains[14..].fill(60_000)
  book.shapes[30..].fill([i16(-4096); 16])
  retrained = retrain(book, audio, 0.0, 2)
  expect retrained.gains[14] == 60_000 and retrained.gains[15] != 60_000
  expect retrained.shapes[30] == book.shapes[30] and retrained.shapes[31] != book.shapes[31]
  expect retrain(book, audio, 0.0, 0) == book
}

// Static this heavy leaves all the gains equal, so that a flip between them does no harm.
test "copies that guard against heavy static aren't given up for something worse" {
  audio = speech.babble(1, 1)[..4000]
  book = train(audio, 0.3, small)
  expect Set.of(book.gains).size == 1
  expect weighted_error(retrain(book, audio, 0.3, 1), audio) <= 1.001 * weighted_error(book, audio)
}

test "silence stays 60 dB below full scale on a clear link" {
  book = train(speech.babble(8, 1), each(0.0, 0.02, 0.1), small)
  heard = book.decode(Encoder.new(book).encode(List.filled(160, i16(0))))
  expect survey.loudness(heard) < 32.0
}

test "a muted microphone doesn't whine after training on speech in constant noise" {
  book = train(Recording.in_noise.of(speech.babble(2, 1)), 0.02, small)
  expect survey.loudness(on_clear_link(book, List.filled(160, i16(0)))) <= 8.0
}

// A few frames of noise or of a tone, at any level, with nothing quiet between them.
fn unbroken_audio(layout: Layout, edit rng: random.Rng) -> List<i16> {
  (peak, step, is_tone) = (1 << rng.between(4, 14), tau * rng.float(), rng.chance(0.5))
  List.filled_by(rng.between(1, 20) * layout.samples_per_frame(), at => {
    wave = if is_tone { (step * F64(at)).cos() } else { (2.0 * rng.float() - 1.0) / 2.0 + 0.6 }
    i16((F64(peak) * wave).to_int_clamped(-32_768, 32_767))
  })
}

test "a muted microphone is quiet on a clear link, however the codebook was trained" (
  error_rate: ErrorRate,
  seed: u32,
) {
  set_time_limit(120s)
  var rng = random.new(seed)
  layout = fixtures.any_layout(edit rng, 4)
  (audio, rounds) = (unbroken_audio(layout, edit rng), rng.below(4))
  book = if rng.chance(0.5) {
    train(audio, error_rate, TrainingOptions { layout, rounds, seed })
  } else {
    retrain(fixtures.any_book(layout, edit rng), audio, error_rate, rounds)
  }

  size = layout.samples_per_frame()
  for level in -8..=8 {
    expect survey.loudness(on_clear_link(book, List.filled(size, i16(level)))) <= 8.0
  }

  for peak in [rng.between(1, 7), 8] {
    hiss = List.filled_by(200 * size, _ => i16(rng.between(-peak, peak)))
    expect survey.loudness(on_clear_link(book, hiss)) <= 8.0
  }
}

test "training for static leaves silence no louder and helps speech, however it was recorded" {
  set_time_limit(120s)
  error_rate: ErrorRate = each(0.005, 0.02, 0.1)
  recording = each(Recording.all)
  audio = recording.of(speech.babble(2, 1))
  ordinary = train(audio, 0.0, small)
  book = if each(true, false) {
    train(audio, error_rate, small)
  } else {
    // This one starts from other audio and other static.
    retrain(train(speech.babble(1, 3), 0.05, small), audio, error_rate, 6)
  }

  silence = List.filled(16, i16(0))
  expect plain.power_heard(book, silence, error_rate)
    <= plain.power_heard(ordinary, silence, error_rate)
  expect error_under(book, audio[..4000], error_rate)
    < error_under(ordinary, audio[..4000], error_rate)
}

type LoudSound = tone | crash | fading_crash | talker

fn LoudSound.samples(self, size: Size, edit rng: random.Rng) -> List<i16> {
  (peak, step) = (F64(rng.between(16_000, 32_000)), 0.1 + 2.0 * rng.float())
  talk = speech.babble(1, 1)[1000..]
  List.filled_by(size, at => {
    value = match self {
      :tone => peak * (step * F64(at)).sin()
      :crash => peak * (2.0 * rng.float() - 1.0)
      :fading_crash => peak * (2.0 * rng.float() - 1.0) * (-2.0 * F64(at) / F64(size)).exp()
      :talker => 2.0 * F64(talk[at])
    }

    i16(value.to_int_clamped(-32_768, 32_767))
  })
}

// The sound comes in up to four bursts, and fills up to a tenth of the result.
fn with_bursts(take audio: List<i16>, sound: LoudSound, edit rng: random.Rng) -> List<i16> {
  bursts = rng.between(1, 4)
  size = audio.size / 9 / bursts / [1, 1, 3, 10][rng.below(4)]
  for _ in 0..bursts {
    at = rng.between(0, audio.size)
    audio = audio[..at] + sound.samples(size, edit rng) + audio[at..]
  }

  audio
}

fn score(book: Codebook, audio: [i16], error_rate: ErrorRate) -> F64 {
  compare([book], audio, [error_rate])[0].qualities[0].snr
}

test "speech scores nearly as it would without a short, loud sound in its recording" {
  set_time_limit(120s)
  sound = each(LoudSound.all)
  var rng = random.new(10 * Int(sound) + each(0..10))
  divisor = i16(1 << rng.between(4, 6))
  spoken = Recording.all[rng.below(4)].of(speech.babble(2, 1)).map(sample => sample / divisor)
  audio = with_bursts(spoken, sound, edit rng)
  error_rate: ErrorRate = if rng.chance(0.2) { 0.0 } else { 0.1 * rng.float().sqrt() }
  book = match rng.below(3) {
    0 => train(audio, error_rate, small)
    1 => retrain(train(audio, 0.0, small), audio, error_rate, 6)

    // This one has gains that are loud enough for the sound, as one that was saved earlier may.
    else => retrain(train(speech.babble(1, 3), 0.0, small), audio, error_rate, 12)
  }

  without = train(spoken, error_rate, small)
  expect score(book, spoken, 0.0) > score(without, spoken, 0.0) - 1.5
  expect score(book, spoken, error_rate) > score(without, spoken, error_rate) - 1.5
}

test "speech isn't taken for a loud sound, even if the rest is all background" {
  set_time_limit(120s)
  spoken = speech.babble(1, each(1, 2))
  (hiss, hum) = each((0, 0.0), (30, 0.0), (2, 100.0))
  var rng = random.new(1)
  audio = List.filled_by(12 * spoken.size, at => {
    background = rng.between(-hiss, hiss) + (hum * (0.04 * F64(at)).sin()).to_int_clamped(-100, 100)
    i16(background + if at < spoken.size { spoken[at] } else { 0 })
  })

  expect score(train(audio, 0.0, TrainingOptions { ..small, rounds: 3 }), spoken, 0.0) > 9.0
}

test "a loud sound that fills a quarter of the recording keeps its loudness" {
  var rng = random.new(1)
  loud = each(LoudSound.all).samples(2700, edit rng)
  audio = speech.babble(1, 2).map(sample => sample / 32) + loud
  expect survey.loudness(on_clear_link(train(audio, 0.0, small), loud))
    > 0.8 * survey.loudness(loud)
}

test "the seed decides the codebook" {
  audio = speech.babble(1, 1)
  book = train(audio, 0.02, small)
  expect book.error_rate == 0.02 and book.layout == small.layout
  expect train(audio, 0.02, small) == book
  expect train(audio, 0.02, TrainingOptions { ..small, seed: 1 }) != book
}

test "audio with nothing to learn from is refused" {
  var rng = random.new(1)
  book = fixtures.any_book(small.layout, edit rng)
  audio = List.filled(each(0, 160), i16(0)) + List.filled(each(0, 15), i16(900))
  expect train(audio, 0.02, small) fails NoSound {}
  expect retrain(book, audio, 0.02) fails NoSound {}
  expect relabel(book, audio, 0.02) fails NoSound {}
}

test "a single steady frame is learned, at any level and any tiny error rate" {
  level: i16 = each(-32_768, 1, 32_767)
  audio = List.filled(16, level)
  book = train(audio, each(0.0, 1e-320, 1e-40), small)
  expect book.decode(Encoder.new(book).encode(audio)) == audio
}

// Silence is now and then mistaken for it, which draws its entries a little toward zero.
test "under static, a single steady frame is learned to one part in 5,000" {
  level: i16 = each(-32_768, 1, 32_767)
  audio = List.filled(16, level)
  heard = on_clear_link(train(audio, 0.02, small), audio)
  expect heard.all(sample => 5000 * (Int(sample) - level).abs() <= Int(level).abs())
}

test "where nothing gets through the static, a single steady frame plays as silence does" {
  audio = List.filled(16, each(i16(-32_768), 1, 32_767))
  book = train(audio, 0.5, small)
  expect on_clear_link(book, audio) == on_clear_link(book, List.filled(16, i16(0)))
}

test "a codebook that fits its audio perfectly is relabeled at any error rate" {
  layout = Layout { shape_size: 4, shapes_per_frame: 1, shape_bits: 7, gain_bits: 1 }
  audio = List.filled(4, i16(4096))
  book = train(audio, 0.0, TrainingOptions { layout, rounds: 1 })
  relabeled = relabel(book, audio, each(0.0, 1e-320, 1e-40, 0.02, 0.5), 1)
  expect relabeled.decode(Encoder.new(relabeled).encode(audio)) == audio
}

test "any audio trains, in any layout" (start: List<i16>, error_rate: ErrorRate, seed: u32) {
  var rng = random.new(seed)
  layout = fixtures.any_layout(edit rng, 4)
  var audio = start + [1]
  audio.grow_to(audio.size.round_up(layout.samples_per_frame()), 0)
  expect train(audio, error_rate, TrainingOptions { layout, rounds: 3, seed }).layout == layout
  expect retrain(fixtures.any_book(layout, edit rng), audio, error_rate, 3).layout == layout
}

fn steady_reception(receiver: Receiver, audio: [i16], error_rate: ErrorRate) -> Reception {
  count = audio.size.ceil_div(receiver.book.layout.samples_per_frame())
  compare_playing(receiver, audio, List.filled(count, error_rate), 1)
}

test "true doubts leave speech less damaged than plain decoding, however it was recorded" {
  set_time_limit(120s)
  recording = each(Recording.all)
  (audio, unheard) = (recording.of(speech.babble(4, 1)), recording.of(speech.babble(4, 2)))
  receiver = Receiver.new(train(audio, each(0.0, 0.02), small), audio)
  error_rates: List<ErrorRate> = [0.005, 0.05, 0.3]
  for error_rate in error_rates {
    scores = steady_reception(receiver, unheard, error_rate)
    expect scores.by_bit.snr > scores.plain.snr and scores.by_bit.snr > scores.by_frame.snr
  }
}

test "a receiver plays a muted microphone no louder than plain decoding, whatever its audio" {
  set_time_limit(120s)
  audio = each(Recording.all).of(speech.babble(2, 1))
  book = train(audio, 0.02, small)
  receiver = Receiver.new(book, audio)
  var rng = random.new(1)
  for (low, high) in [(0, 0), (-8, 8), (-8, -8), (5, 5)] {
    sent = Encoder.new(book).encode(List.filled_by(16_000, _ => i16(rng.between(low, high))))
    expect survey.loudness(receiver.decode(sent, List.filled(1000, 0.02))) <= 8.0
    error_rates: List<ErrorRate> = [0.02, 0.1]
    for error_rate in error_rates {
      var frames = copy sent
      doubts = add_noise(small.layout, edit frames, List.filled(1000, error_rate), edit rng)
      expect survey.loudness(receiver.decode(frames, doubts))
        <= survey.loudness(book.decode(frames))
    }
  }
}

test "silencing the idle line keeps what relabeling and training gain, however it was recorded" {
  set_time_limit(120s)
  recording = each(Recording.all)
  audio = recording.of(speech.babble(2, 1))
  ordinary = train(audio, 0.0, small)
  zeros = List.filled(16, i16(0))
  for book in [relabel(ordinary, audio, 0.02, 3), retrain(ordinary, audio, 0.02, 3)] {
    for idle_byte in [u8(0x00), 0xff] {
      // Relabeling gives silence's shape faint neighbors, and FF is as far from them as can be.
      silenced = silence_idle_line(book, idle_byte) catch :would_damage {
        expect book.error_rate == 0.0 and idle_byte == 0xff
        continue
      }

      expect silenced.decode([idle_byte; 3]) == on_clear_link(book, zeros)
      expect error_under(silenced, audio[..4000], 0.02) < error_under(ordinary, audio[..4000], 0.02)
      expect plain.power_heard(silenced, zeros, 0.02)
        <= 1.000001 * plain.power_heard(book, zeros, 0.02)
    }
  }
}
