// Slow, obvious versions of the package's calculations, for tests to compare it with.

import ./channel { ErrorRate }
import ./codebook { Codebook }
import ./encoder { Encoder }

pub fn chance_of_receiving(sent: Int, received: Int, bits: Int, error_rate: F64) -> F64 {
  var chance = 1.0
  for bit in 0..bits {
    is_flipped = (sent >> bit) & 1 != (received >> bit) & 1
    chance *= if is_flipped { error_rate } else { 1.0 - error_rate }
  }

  chance
}

// The squared error of a frame, averaged over every gain and shape that could be received. Like the
// package's own calculation, it leaves out the decoder's rounding and clipping.
pub fn expected_error(book: Codebook, samples: [i16], frame: [u8]) -> F64 {
  (layout, rate) = (book.layout, book.error_rate)
  gain_chances = List.filled_by(book.gains.size, received => {
    chance_of_receiving(layout.gain_label(frame), received, layout.gain_bits, rate)
  })

  var error = 0.0
  for block in 0..layout.shapes_per_frame {
    sent = layout.shape_label(frame, block)
    for received, shape in book.shapes {
      shape_chance = chance_of_receiving(sent, received, layout.shape_bits, rate)
      for label, gain in book.gains {
        for i, sample in samples.chunk(block, layout.shape_size) {
          miss = F64(sample) - F64(gain) * F64(shape[i]) / 4096.0
          error += gain_chances[label] * shape_chance * miss * miss
        }
      }
    }
  }

  error
}

// The mean square of what's heard when the audio is sent through this static, which is its expected
// error against silence.
pub fn power_heard(book: Codebook, audio: [i16], error_rate: ErrorRate) -> F64 {
  receiver = Codebook { ..book, error_rate }
  silence = List.filled(book.layout.samples_per_frame(), i16(0))
  var energy = 0.0
  for frame in Encoder.new(book).encode(audio).chunks(book.layout.bytes_per_frame()) {
    energy += expected_error(receiver, silence, frame)
  }

  energy / F64(audio.size)
}

// The least expected error of any frame, found by trying every shape with every gain.
pub fn least_expected_error(book: Codebook, samples: [i16]) -> F64 {
  (size, rate) = (book.layout.shape_size, book.error_rate)
  gains = averaged(book.gains.map(gain => F64(gain) / 4096.0), rate)
  squares = averaged(book.gains.map(gain => (F64(gain) / 4096.0).powi(2)), rate)
  energies = averaged(book.shapes.map(shape => dot(shape[..size], shape)), rate)
  var errors = List.filled(gains.size, dot(samples, samples))
  for block in samples.chunks(size) {
    products = averaged(book.shapes.map(shape => dot(block, shape)), rate)
    for gain in 0..gains.size {
      var least = F64.infinity()
      for shape, product in products {
        least = min(least, squares[gain] * energies[shape] - 2.0 * gains[gain] * product)
      }

      errors[gain] += least
    }
  }

  errors.min_by(error => error) else panic("there are at least two gains")
}

// For each label, the mean of the value that it's received as.
fn averaged(values: [F64], error_rate: F64) -> List<F64> {
  bits = values.size.trailing_zeros()
  chances = List.filled_by(values.size, flips => chance_of_receiving(0, flips, bits, error_rate))
  List.filled_by(values.size, sent => {
    var mean = 0.0
    for received, value in values { mean += chances[sent ^ received] * value }
    mean
  })
}

fn dot(block: [i16], shape: [i16]) -> F64 {
  var sum = 0
  for i, sample in block { sum += Int(sample) * shape[i] }
  F64(sum)
}

// How much a frame counts, as NOTES.md gives it: one over its loudness, plus a floor.
pub fn importance(samples: [i16]) -> F64 {
  1.0 / ((F64(samples.sum(sample => Int(sample) * sample)) / F64(samples.size)).sqrt() + 32.0)
}

// What it costs when each entry of a table is heard as each other one, while static goes on hitting
// the other table. The entry that was meant comes first.
pub data Damages { gains: List<List<F64>>, shapes: List<List<F64>> }

// Goes through every gain and shape that each block could be heard as. `share` says how much a
// frame's squared error counts.
pub fn damages(book: Codebook, audio: [i16], rate: ErrorRate, share: fn([i16]) -> F64) -> Damages {
  layout = book.layout
  var gains = List.filled(book.gains.size, List.filled(book.gains.size, 0.0))
  var shapes = List.filled(book.shapes.size, List.filled(book.shapes.size, 0.0))
  frames = Encoder.new(book).encode(audio)
  for number in 0..audio.size / layout.samples_per_frame() {
    samples = audio.chunk(number, layout.samples_per_frame())
    frame = frames.chunk(number, layout.bytes_per_frame())
    (weight, sent_gain) = (share(samples), layout.gain_label(frame))
    gain_chances = List.filled_by(book.gains.size, received => {
      chance_of_receiving(sent_gain, received, layout.gain_bits, rate)
    })

    for block in 0..layout.shapes_per_frame {
      sent_shape = layout.shape_label(frame, block)
      for shape_label, shape in book.shapes {
        shape_chance = chance_of_receiving(sent_shape, shape_label, layout.shape_bits, rate)
        for gain_label, gain in book.gains {
          error = weight * squared_error(samples.chunk(block, layout.shape_size), gain, shape)
          gains[sent_gain][gain_label] += shape_chance * error
          shapes[sent_shape][shape_label] += gain_chances[gain_label] * error
        }
      }
    }
  }

  Damages { gains, shapes }
}

fn squared_error(block: [i16], gain: u16, shape: [i16]) -> F64 {
  var error = 0.0
  for i, sample in block {
    miss = F64(sample) - F64(gain) * F64(shape[i]) / 4096.0
    error += miss * miss
  }

  error
}

// The expected error if a table with these damages had its entries in this order.
pub fn error_in_order(costs: [List<F64>], entries: [u8], error_rate: F64) -> F64 {
  var error = 0.0
  for sent, meant in entries {
    for received, heard in entries {
      error += chance_of_receiving(sent, received, entries.size.trailing_zeros(), error_rate)
        * costs[meant][heard]
    }
  }

  error
}
