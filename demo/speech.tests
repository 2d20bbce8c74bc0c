test "a seed always gives the same audio, with both loud parts and pauses" {
  audio = babble(3, 1)
  expect audio.size == 24_000 and audio == babble(3, 1) and audio != babble(3, 2)
  expect audio.any(sample => sample > 1000)
  expect audio.chunks(200).any(part => part.all(sample => -8 <= sample <= 8))
}
