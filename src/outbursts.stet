// Finds what's far louder than the speech in a recording, such as a line-up tone or a crash.
//
// Static can turn any label into a loud one. So training that made room for such a sound would turn
// the speech down to guard against it, as far as silence.

import math
import ./quiet
import ./waveform { loudness }

// Loudness is measured over this many samples in any layout, which is 5 ms at 8 kHz.
const stretch_size = 40

// Returns the audio with silence in place of its outbursts, or none if it has none.
pub fn blanked(audio: [i16]) -> List<i16>? {
  levels = audio.chunks(stretch_size).map(stretch => loudness(stretch))
  limit = try faintest_outburst(levels)
  List.filled_by(audio.size, at => if levels[at / stretch_size] < limit { audio[at] } else { 0 })
}

// Goes up through the stretches, to the first level from which all the rest are outbursts.
fn faintest_outburst(levels: [F64]) -> F64? {
  stretches = Stretch.all_of(levels).sorted_by(stretch => stretch.level)
  energy = math.sum_of(levels, level => level * level)
  var energy_left = energy, spoken_left = stretches.count(stretch => stretch.is_spoken)
  var spoken = List<F64>()
  for at, stretch in stretches {
    // The speech below has to be a third of what's spoken, and more than a few stray stretches.
    left = levels.size - at
    can_judge = 2 * spoken.size >= spoken_left and 10 * spoken.size >= left
    if can_judge and is_far_above(stretch.level, spoken, energy_left / energy) {
      // Short bursts that fill a tenth of the samples can touch a fifth of the stretches.
      if left <= levels.size / 5 { return stretch.level }

      // This sound is too long to leave out, so it's what louder ones are judged by.
      spoken.clear()
    }

    energy_left -= stretch.level * stretch.level
    if stretch.is_spoken {
      spoken.push(stretch.level)
      spoken_left -= 1
    }
  }

  none
}

// `spoken` has the speech's levels below this one, in order. Its own loudest vowels can be 4 times
// as loud as nine tenths of it, but they don't come after a gap, or have nearly all of the energy.
fn is_far_above(level: F64, spoken: [F64], energy_share: F64) -> Bool {
  level > 4.0 * spoken[spoken.size * 9 / 10]
    and (level > 2.0 * spoken[spoken.size * 99 / 100] or energy_share >= 0.92)
}

data Stretch { level: F64, is_spoken: Bool }

const stretches_per_second = 200

// Speech stands out from the background of its second, and pauses, hiss and hum don't. If those
// counted, then in a recording with little speech, the speech itself would be the outburst.
fn Stretch.all_of(levels: [F64]) -> List<Stretch> {
  levels.chunks(stretches_per_second).list().flat_map(second => {
    // Hiss stands out from silence when a squelch opens, but not from the rest of what's audible.
    audible = second.filter(level => level > quiet.limit)
    floor = max(3.0 * background(second), 1.5 * background(audible))
    second.map(level => Stretch { level, is_spoken: level > floor })
  })
}

// The level of the quietest tenth. Nothing stands out if there are no levels.
fn background(levels: [F64]) -> F64 {
  levels.sorted_by(level => level).get(levels.size / 10) else F64.infinity()
}
