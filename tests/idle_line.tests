// Silencing the idle line of trained codebooks. src/idle.tests tries drawn and hand-made ones.

import voicebook { relabel, retrain, silence_idle_line, train }
import ../demo/speech
import ../src/fixtures { on_clear_link }
import ../src/plain
import ./helpers { Recording, error_under, small }

test "silencing the idle line keeps what relabeling and training gain, however it was recorded" {
  set_time_limit(120s)
  recording = each(Recording.all)
  audio = recording.of(speech.babble(2, 1))
  ordinary = train(audio, 0.0, small)
  zeros = List.filled(16, i16(0))
  for book in [relabel(ordinary, audio, 0.02, 3), retrain(ordinary, audio, 0.02, 3)] {
    for idle_byte in [u8(0x00), 0xff] {
      // Relabeling gives silence's shape faint neighbors, and FF is as far from them as can be.
      silenced = silence_idle_line(book, idle_byte) catch :would_damage {
        expect book.error_rate == 0.0 and idle_byte == 0xff
        continue
      }

      expect silenced.decode([idle_byte; 3]) == on_clear_link(book, zeros)
      expect error_under(silenced, audio[..4000], 0.02) < error_under(ordinary, audio[..4000], 0.02)
      expect plain.power_heard(silenced, zeros, 0.02)
        <= 1.000001 * plain.power_heard(book, zeros, 0.02)
    }
  }
}
