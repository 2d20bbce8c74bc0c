// With true doubts, a receiver does better than plain decoding.

import random
import voicebook { Encoder, ErrorRate, Receiver, Reception, add_noise, compare_playing, train }
import ../demo/speech
import ../src/waveform { loudness }
import ./helpers { Recording, small }

fn steady_reception(receiver: Receiver, audio: [i16], error_rate: ErrorRate) -> Reception {
  count = audio.size.ceil_div(receiver.book.layout.samples_per_frame())
  compare_playing(receiver, audio, List.filled(count, error_rate), 1)
}

test "true doubts leave speech less damaged than plain decoding, however it was recorded" {
  set_time_limit(120s)
  recording = each(Recording.all)
  (audio, unheard) = (recording.of(speech.babble(4, 1)), recording.of(speech.babble(4, 2)))
  receiver = Receiver.new(train(audio, each(0.0, 0.02), small), audio)
  error_rates: List<ErrorRate> = [0.005, 0.05, 0.3]
  for error_rate in error_rates {
    scores = steady_reception(receiver, unheard, error_rate)
    expect scores.by_bit.snr > scores.plain.snr and scores.by_bit.snr > scores.by_frame.snr
  }
}

test "a receiver plays a muted microphone no louder than plain decoding, whatever its audio" {
  set_time_limit(120s)
  audio = each(Recording.all).of(speech.babble(2, 1))
  book = train(audio, 0.02, small)
  receiver = Receiver.new(book, audio)
  var rng = random.new(1)
  for (low, high) in [(0, 0), (-8, 8), (-8, -8), (5, 5)] {
    sent = Encoder.new(book).encode(List.filled_by(16_000, _ => i16(rng.between(low, high))))
    expect loudness(receiver.decode(sent, List.filled(1000, 0.02))) <= 8.0
    error_rates: List<ErrorRate> = [0.02, 0.1]
    for error_rate in error_rates {
      var frames = copy sent
      doubts = add_noise(small.layout, edit frames, List.filled(1000, error_rate), edit rng)
      expect loudness(receiver.decode(frames, doubts)) <= loudness(book.decode(frames))
    }
  }
}
