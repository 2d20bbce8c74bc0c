import random
import ../demo/speech

fn faint_speech() -> List<i16> { speech.babble(4, 1).map(sample => sample / 32) }

test "speech has no outbursts, and nor has audio that's too short to tell" {
  expect blanked(speech.babble(each(0, 1, 2, 30), each(1..=4))) is none
  expect blanked([1, 32_767]) is none
}

test "a loud sound is blanked if it fills up to a fifth, and the speech is left as it was" {
  (spoken, size) = (faint_speech(), each(40, 8000, 8040))
  expected = if size <= 8000 { some(spoken + List.filled(size, 0)) } else { none }
  expect blanked(spoken + List.filled(size, 20_000)) == expected
}

test "short bursts that fill a tenth are blanked, wherever they start" {
  var audio = faint_speech(), rng = random.new(1)
  for at, edit sample in audio {
    if at % 501 < 50 { sample = i16(rng.between(-32_000, 32_000)) }
  }

  left = blanked(audio) else panic("it has outbursts")
  expect left.all(sample => -5000 < sample < 5000)
}

test "a crash is blanked when there's also a loud talker who's too long to leave out" {
  spoken = faint_speech() + speech.babble(2, 1).map(sample => sample / 8)
  expect blanked(spoken + List.filled(400, 30_000)) == spoken + List.filled(400, 0)
}

test "a sound with little of the energy is blanked if it's far above the speech" {
  spoken = speech.babble(30, 1).map(sample => sample / 16)
  expect blanked(spoken + List.filled(200, 1500)) == spoken + List.filled(200, 0)
  expect blanked(spoken + List.filled(200, 700)) is none
}

test "a louder talker is kept if they say a fifth of it, and blanked if far louder and briefer" {
  spoken = speech.babble(45, 1)
  expect blanked(speech.babble(11, 1) + spoken.map(sample => sample / 16)) is none
  expect blanked(speech.babble(5, 1) + spoken.map(sample => sample / 128)) is not none
}

test "brief calls aren't blanked, though their hiss stands out from the silence between them" {
  (peak, kept, hiss_size) = (each(16.0, 40.0, 200.0), each(0.0, 0.9), each(800, 4000, 20_000))
  var rng = random.new(1), audio = List<i16>(), hiss = 0.0
  for call in 0..5 {
    spoken = List.filled(hiss_size, i16(0)) + speech.babble(1, call) + List.filled(hiss_size, 0)
    for sample in spoken {
      hiss = kept * hiss + (1.0 - kept * kept).sqrt() * peak * (2.0 * rng.float() - 1.0)
      audio.push(sample + i16(hiss.to_int_clamped(-1000, 1000)))
    }

    audio.grow_by(45_000, 0)
  }

  expect blanked(audio) is none
}
