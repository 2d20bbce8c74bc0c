test "a recording reads back as it was written" (recording: Recording) {
  expect decode(encode(recording.samples, recording.sample_rate)) == recording
}

test "other chunks are skipped, with their padding" {
  file = encode([1, -2], 8000)
  expect decode(concat([file[..36], "LIST", [1, 0, 0, 0, 7, 0], file[36..]])).samples == [1, -2]
}

test "samples of unknown size run to the end of the file" {
  var file = encode([1, -2], 8000)
  file.store_le32(40, unknown_size)
  expect decode(file).samples == [1, -2]
}

test "stereo, and files that are cut short, are refused" {
  var file = encode([1, -2], 8000)
  for size in 0..12 { expect decode(file[..size]) fails :not_wav }
  for size in 12..file.size { expect decode(file[..size]) fails :truncated }
  file[22] = 2
  expect decode(file) fails :unsupported
}
