// How much a quiet channel counts beside the audio, when `relabel` judges a swap.

import ./codebook { Table }
import ./quiet { Sound, sound_count, sounds }
import ./quiet_power { Exposure, Powers }
import ./survey { Usage }

// A quiet channel counts as a silence that lasts for this share of the audio's length. With less,
// it would end up near its limits, where one crack takes it over. With more, speech would suffer.
const quiet_share = 0.4

// For one table's swaps. All that's heard on a quiet channel counts as error, and a power of 1 adds
// `per_power`.
pub data Weighting { table: Table, per_power: F64 }

pub fn Weighting.of(table: Table, audio_size: Size) -> Weighting {
  Weighting { table, per_power: quiet_share * F64(audio_size) * survey.importance([0]) }
}

// For each sound, how many times its usual weight it has.
pub type Emphasis = [F64; sound_count]

pub const no_emphasis: Emphasis = [1.0; sound_count]

// Other noise now and then picks an entry that these sounds didn't. So every entry with up to twice
// the energy of a picked one gets this much of the total as well, which keeps it away from the
// loudest.
const rare_share = 2e-5

// A gain that's picked at all gets this much instead. A microphone's offset stays put, so it may be
// sent all the time with a gain that a drift picks only in passing, times a faint shape.
const picked_gain_share = 5e-3

// Adds the quiet channel to the audio's usages.
pub fn Weighting.added_to<n>(
  self,
  take usages: List<Usage<n>>,
  exposure: Exposure,
  emphasis: Emphasis,
) -> List<Usage<n>> {
  picked_share = if @table == :gains { picked_gain_share } else { rare_share }
  shares = exposure.shares.map(by_sound => mixed(by_sound, emphasis))
  var total = 0.0, loudest = 0.0
  for entry, share in shares {
    total += share
    if share > 0.0 { loudest = max(loudest, exposure.energies[entry]) }
  }

  for entry, share in shares {
    if exposure.energies[entry] <= 2.0 * loudest {
      added = if share > 0.0 { picked_share } else { rare_share }
      usages[entry].weight += @per_power * (share + added * total)
    }
  }

  usages
}

// The weighted mean over the sounds.
fn mixed(shares: Powers, emphasis: Emphasis) -> F64 {
  var total = 0.0, parts = 0.0
  for at, sound in sounds {
    total += emphasis[at] * weight_of(sound) * shares[at]
    parts += weight_of(sound)
  }

  total / parts
}

// How much a sound counts in judging swaps. The fainter hisses count for more, and silence most,
// since they're sent with so few labels that one bad neighbor is heard again and again.
fn weight_of(sound: Sound) -> F64 {
  match sound {
    :steady(level) => if level == 0 { 1.0 } else { 0.05 }
    :hiss(peak) => 1.0 / F64(peak + 1)
    :drift(_) => 0.004
    :flicker(_, _) | :rumble(_, _) | :sweep(_) => 0.15
  }
}
