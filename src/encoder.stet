// Chooses the labels whose sound is closest to the audio, on average over what static does to them.
//
// Say that a block of samples x is heard as the gain g times the shape s. Static hits the two
// labels independently, so the expected squared error is
//
//   |x|² - 2 E[g] x·E[s] + E[g²] E[|s|²]  =  |x|² + E[g] (level E[|s|²] - 2 x·E[s])
//
// where a gain's level is E[g²] / E[g], which on a clear link is just the gain. The part in
// parentheses is a shape's cost at that level, and 2 x·E[s] is its correlation with the block.

import parallel
import ./codebook { Codebook }
import ./layout { Labels, Layout, max_entries, max_shapes_per_frame }
import ./moments

// Shapes are compared this many at a time.
const lanes = 32

// Levels are 0 or at least 1, so any two that differ are further apart than this.
const least_span: F32 = 1e-8

// Only proofs use these loose limits. They show that nothing overflows, so no cost is NaN, and
// there's always a least one.
const max_point: F32 = 3e5
const max_energy: F32 = 2e11
const max_mean: F32 = 2e5
const max_level: F32 = 1e5
const max_correlation: F32 = 4e11
const max_cost: F32 = 1e18
const max_bound: F32 = 1e38

type Groups = Int where 1 <= it <= max_entries / lanes
type Position = Int where 0 <= it < max_entries

// A number for each position in a table.
type Row = [F32; max_entries]

pub type Encoder {
  layout: Layout,

  // The shapes are in the order that settles ties. A small table is repeated, to fill one group of
  // lanes.
  groups: Groups,
  shape_labels: [u8; max_entries],
  shape_points: List<Row>,  // 2 E[s], with a row for each point
  shape_energies: Row,

  // The gains are in order of level.
  gain_labels: List<u8>,
  gain_means: List<F32>,
  gain_levels: List<F32>,
}
  where shape_points.size == layout.shape_size
    and gain_labels.size == layout.gain_count()
    and gain_means.size == gain_labels.size
    and gain_levels.size == gain_labels.size
  // Every label fits in its bits.
  claim every label in @shape_labels { label < @layout.shape_count() }
  claim every label in @gain_labels { label < @layout.gain_count() }

  // These limits keep every cost finite.
  claim every points in @shape_points { is_within(points, max_point) }
  claim is_within(@shape_energies, max_energy)
  claim is_within(@gain_means, max_mean)
  claim is_within(@gain_levels, max_level)

spec fn is_within(values: [F32], limit: F32) -> Bool {
  every value in values { -limit <= value <= limit }
}

pub fn Encoder.new(book: Codebook) -> Encoder {
  claim never panics
  claim terminates
  claim result.layout == book.layout

  shapes = moments.after_static(moments.shape_vectors(book), book.error_rate)
  gains = moments.after_static(moments.gain_vectors(book), book.error_rate)
  levels = List.filled_by(book.gains.size, label => {
    level_of(gains.means[label][0], gains.energies[label])
  })

  gain_labels = List.filled_by(levels.size, label => u8(label)).sorted_by(label => levels[label])
  shape_labels = shape_order(book)
  prove every label in 0..book.gains.size { gains.means[label][0].abs() <= 1e5 }
  prove every label in 0..book.gains.size { -max_mean <= F32(gains.means[label][0]) <= max_mean }
  prove every mean in shapes.means {
    every point in mean { -max_point <= F32(2.0 * point) <= max_point }
  }

  prove every energy in shapes.energies { -max_energy <= F32(energy) <= max_energy }
  Encoder {
    layout: book.layout,
    groups: book.shapes.size.ceil_div(lanes),
    shape_labels,
    shape_points: List.filled_by(book.layout.shape_size, i => {
      row_of(shape_labels, label => F32(2.0 * shapes.means[label][i]))
    }),
    shape_energies: row_of(shape_labels, label => F32(shapes.energies[label])),
    gain_means: gain_labels.map(label => F32(gains.means[label][0])),
    gain_levels: gain_labels.map(label => levels[label]),
    gain_labels,
  }
}

fn row_of(labels: [u8; max_entries], value_of: pure fn(u8) -> F32) -> Row {
  claim every at in 0..max_entries { identical(result[at], value_of(labels[at])) }

  var row = [F32(0); max_entries]
  for at, label in labels { row[at] = value_of(label) }
  row
}

// A level is a weighted mean of gains, so only rounding could take it out of their range, and only
// at an error rate so tiny that the mean has all but vanished.
fn level_of(mean: F64, energy: F64) -> F32 {
  proved require mean.is_finite(), energy.is_finite()
  claim -max_level <= result <= max_level

  if mean > 0.0 { F32((energy / mean).clamp(0.0, 65_535.0)) } else { F32(0) }
}

// Of shapes that fit a block equally well, the encoder picks the earliest in this order. It starts
// with the first shape, which `relabel` never moves, and the rest go by their points. If they went
// by their labels, relabeling would change what's heard on a clear link.
fn shape_order(book: Codebook) -> [u8; max_entries] {
  claim every label in result { label < book.shapes.size }

  var labels = List.filled_by(book.shapes.size, label => u8(label))
  labels[1..].sort_by(label => book.shapes[label][..book.layout.shape_size])
  var order = [u8(0); max_entries]
  for at in 0..max_entries { order[at] = labels[at % labels.size] }
  order
}

// Encodes one frame. It keeps no state from one call to the next.
pub fn Encoder.encode_frame(self, samples: [i16], edit frame: [u8]) {
  require samples.size == @layout.samples_per_frame(), frame.size == @layout.bytes_per_frame()

  claim never panics
  claim never allocates
  claim terminates
  claim @layout.says(frame, @best_labels(samples))

  @layout.pack(@best_labels(samples), edit frame)
}

// Encodes a recording, on all cores. If it ends partway through a frame, silence fills the rest.
pub fn Encoder.encode(self, audio: [i16]) -> List<u8> {
  claim never panics
  claim terminates
  claim result.size == audio.size.ceil_div(@layout.samples_per_frame()) * @layout.bytes_per_frame()

  // Each whole frame of audio is sent as its own labels, in its own place.
  claim every number in 0..audio.size / @layout.samples_per_frame() {
    @layout.says(
      result.chunk(number, @layout.bytes_per_frame()),
      @best_labels(audio.chunk(number, @layout.samples_per_frame())),
    )
  }

  samples_each = @layout.samples_per_frame()
  bytes_each = @layout.bytes_per_frame()
  var frames = List.filled(audio.size.ceil_div(samples_each) * bytes_each, u8(0))
  whole = audio.size / samples_each
  parallel.each_index(whole, number => {
    @encode_frame(audio.chunk(number, samples_each), edit frames.chunk(number, bytes_each))
  })

  if whole * samples_each < audio.size {
    var last = copy audio[whole * samples_each..]
    last.grow_to(samples_each, 0)
    @encode_frame(last, edit frames.chunk(whole, bytes_each))
  }

  frames
}

// Returns the labels with the least expected error of any, to within an F32's rounding.
internal simd fn Encoder.best_labels(self, samples: [i16]) -> Labels {
  require samples.size == @layout.samples_per_frame()
  claim never panics
  claim @layout.can_hold(result)

  var rows = [[F32(0); max_entries]; max_shapes_per_frame]
  for block in 0..@layout.shapes_per_frame {
    @correlate(samples.chunk(block, @layout.shape_size), edit rows[block])
  }

  correlations = rows[..@layout.shapes_per_frame]
  best = @best_gain(correlations)
  var labels = Labels { gain: @gain_labels[best], shapes: [0; max_shapes_per_frame] }
  for block, row in correlations { labels.shapes[block] = @best_shape(row, @gain_levels[best]) }
  labels
}

inline fn Encoder.correlate(self, block: [i16], edit correlations: Row) {
  proved require block.size == @layout.shape_size, is_within(correlations, max_correlation)
  claim never panics
  claim is_within(correlations, max_correlation)

  for group in 0..@groups {
    invariant is_within(correlations, max_correlation)

    var sums = [F32(0); lanes]
    for i, points in @shape_points {
      invariant every sum in sums { F64(sum).abs() <= F64(i) * 2e10 }

      sample = F32(block[i])
      for k in 0..lanes {
        invariant every j in 0..k { F64(sums[j]).abs() <= F64(i + 1) * 2e10 }
        invariant every j in k..lanes { F64(sums[j]).abs() <= F64(i) * 2e10 }

        sums[k] += sample * points[group * lanes + k]
      }
    }

    for k in 0..lanes { correlations[group * lanes + k] = sums[k] }
  }
}

// Returns the position of the gain that does best with the shapes that suit it.
//
// Trying a gain takes a pass over all the shapes, but few need trying. A frame's least cost is a
// sum of minimums of straight lines in the level, so it's concave, and between two gains that have
// been tried it lies above their chord. That bounds the error of each gain between them. The search
// tries whichever gain has the least bound, until that's one whose error is already known.
inline fn Encoder.best_gain(self, correlations: [Row]) -> Size {
  proved require correlations.size <= max_shapes_per_frame
  proved require every row in correlations { is_within(row, max_correlation) }
  claim never panics
  claim result < @gain_labels.size

  count = @gain_labels.size
  (levels, means) = (@gain_levels[..count], @gain_means[..count])
  var is_tried = [false; max_entries]
  var costs = [F32(0); max_entries], bounds = [F32.infinity(); max_entries]
  for end in [0, count - 1] {
    costs[end] = @frame_cost(correlations, levels[end])
    is_tried[end] = true
  }

  bound_by_chord(levels, means, costs, 0, count - 1, edit bounds)
  loop {
    decreases is_tried.count(tried => not tried)
    invariant is_tried[0] and is_tried[count - 1]
    invariant is_within(costs, max_cost) and is_within(bounds[..count], max_bound)
    invariant every at in count..max_entries { bounds[at] == F32.infinity() }

    best = position_of_least(count.ceil_div(lanes), at => bounds[at])
    if is_tried[best] { return best }
    costs[best] = @frame_cost(correlations, levels[best])
    is_tried[best] = true
    below = is_tried[..best].find_last_where(tried => tried) else panic("the first gain is tried")
    above = best + 1 + (is_tried[best + 1..].find(true) else panic("the last gain is tried"))
    bound_by_chord(levels, means, costs, below, best, edit bounds)
    bound_by_chord(levels, means, costs, best, above, edit bounds)
  }
}

// Bounds the gains from `low` to `high`, given the costs of those two. Every bound leaves out |x|².
inline fn bound_by_chord(
  levels: [F32],
  means: [F32],
  costs: Row,
  low: Size,
  high: Size,
  edit bounds: Row,
) {
  require low < high < levels.size <= max_entries, means.size == levels.size
  proved require is_within(levels, max_level),
    is_within(means, max_mean),
    is_within(costs, max_cost)
  claim never panics
  claim every at in 0..max_entries {
    if low <= at <= high {
      -max_bound <= bounds[at] <= max_bound
    } else {
      identical(bounds[at], (old bounds)[at])
    }
  }

  (first_level, first_cost) = (levels[low], costs[low])
  span = levels[high] - first_level
  slope = if span > least_span { (costs[high] - first_cost) / span } else { F32(0) }
  for at in low..high {
    bounds[at] = means[at] * (first_cost + slope * (levels[at] - first_level))
  }

  bounds[high] = means[high] * costs[high]
}

inline fn Encoder.frame_cost(self, correlations: [Row], level: F32) -> F32 {
  proved require correlations.size <= max_shapes_per_frame, -max_level <= level <= max_level
  proved require every row in correlations { is_within(row, max_correlation) }
  claim never panics
  claim -max_cost <= result <= max_cost

  var cost = F32(0)
  for block, row in correlations {
    invariant F64(cost).abs() <= F64(block) * 4e16

    cost += least(@groups, at => level * @shape_energies[at] - row[at])
  }

  cost
}

inline fn Encoder.best_shape(self, correlations: Row, level: F32) -> u8 {
  proved require -max_level <= level <= max_level, is_within(correlations, max_correlation)
  claim never panics

  @shape_labels[position_of_least(@groups, at => level * @shape_energies[at] - correlations[at])]
}

inline fn least(groups: Groups, value_at: pure fn(Position) -> F32) -> F32 {
  proved require every at in 0..groups * lanes { not value_at(at).is_nan() }
  claim is_among(result, groups, value_at)
  claim every at in 0..groups * lanes { result <= value_at(at) }

  var lows = [F32.infinity(); lanes]
  for group in 0..groups {
    invariant every low in lows {
      if group == 0 { low == F32.infinity() } else { is_among(low, groups, value_at) }
    }

    invariant every at in 0..group * lanes { lows[at % lanes] <= value_at(at) }

    for k in 0..lanes { lows[k] = lesser(lows[k], value_at(group * lanes + k)) }
  }

  var eight = [F32(0); 8], four = [F32(0); 4]
  for k in 0..8 {
    invariant every j in 0..k { is_among(eight[j], groups, value_at) }
    invariant every j in 0..lanes { j % 8 >= k or eight[j % 8] <= lows[j] }

    eight[k] = lesser(lesser(lows[k], lows[k + 8]), lesser(lows[k + 16], lows[k + 24]))
  }

  for k in 0..4 {
    invariant every j in 0..k { is_among(four[j], groups, value_at) }
    invariant every j in 0..8 { j % 4 >= k or four[j % 4] <= eight[j] }

    four[k] = lesser(eight[k], eight[k + 4])
  }

  prove every j in 0..lanes { four[j % 8 % 4] <= lows[j] }
  lesser(lesser(four[0], four[1]), lesser(four[2], four[3]))
}

// Of equal values it picks the first.
inline fn position_of_least(groups: Groups, value_at: pure fn(Position) -> F32) -> Position {
  proved require every at in 0..groups * lanes { not value_at(at).is_nan() }
  claim never panics
  claim every at in 0..groups * lanes { value_at(result) <= value_at(at) }

  wanted = least(groups, value_at)
  for group in 0..groups {
    invariant every at in 0..group * lanes { value_at(at) != wanted }

    var found: u32 = 0
    for k in 0..lanes {
      invariant every j in 0..32 {
        has_bit32(found, j) == (j < k and value_at(group * lanes + j) == wanted)
      }

      proof set_bit_if32(found, k, value_at(group * lanes + k) == wanted)
      found |= if value_at(group * lanes + k) == wanted { u32(1) << k } else { 0 }
    }

    if found != 0 { return group * lanes + found.trailing_zeros() }
  }

  panic("costs are finite, so one of them equals the least")
}

// This is one instruction, as it needn't allow for NaN.
inline fn lesser(a: F32, b: F32) -> F32 {
  if a < b { a } else { b }
}

spec fn is_among(value: F32, groups: Groups, value_at: fn(Position) -> F32) -> Bool {
  not value.is_nan() and any at in 0..groups * lanes { value_at(at) == value }
}
