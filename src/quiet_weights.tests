import ./quiet_power { Exposure }
import ./survey { Usage }

test "a quiet channel adds weight to the entries that it's sent with, and to those near them" {
  var exposure = Exposure.new([[0.0], [10.0], [14.0], [15.0]])
  exposure.shares[1] = [3.0; sound_count]
  spoken = Usage<1> { energy: 7.0, pull: [5.0], weight: 1.0 }
  weighting = Weighting { table: :shapes, per_power: 100.0 }
  usages = weighting.added_to(List.filled(4, spoken), exposure, no_emphasis)
  for entry, weight in [1.006, 301.006, 1.006, 1.0] {
    expect (usages[entry].weight - weight).abs() < 1e-9
    expect usages[entry].energy == 7.0 and usages[entry].pull == [5.0]
  }
}

test "a gain that's picked only once counts for far more than one that never is" {
  var exposure = Exposure.new([[1.0], [20.0], [21.0]])
  exposure.shares[0] = [1.0; sound_count]
  exposure.shares[2][sound_count - 1] = 1e-6
  weighting = Weighting { table: :gains, per_power: 1.0 }
  usages = weighting.added_to(List.filled(3, Usage<1> {}), exposure, no_emphasis)
  expect usages[1].weight.is_near(2e-5, 1e-8) and usages[2].weight.is_near(5e-3, 1e-8)
}
