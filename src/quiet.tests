test "each sound reaches its peaks, and no further" {
  sound = sounds[each(0..sound_count)]
  (low, high) = match sound {
    :steady(level) => (level, level)
    :flicker(lower, higher) => (lower, higher)
    :drift(level) => (max(level - 4, -8), min(level + 5, 8))
    :hiss(peak) | :rumble(peak, _) | :sweep(peak) => (i16(-peak), i16(peak))
  }

  samples = sound.samples(Layout {})
  expect samples.min() == low and samples.max() == high
}
