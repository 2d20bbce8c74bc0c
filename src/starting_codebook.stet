// Makes the codebook that training starts from, out of the audio's own levels and blocks.

import random
import ./codebook { Codebook, Shape }
import ./layout { Layout }
import ./moments { to_gain, to_shape, to_vector }
import ./training_audio { peak_loudness, sounding_frames }
import ./waveform { loudness }

// An ordinary codebook, whose labels are in no useful order.
pub fn untrained(layout: Layout, audio: [i16], seed: Int) -> Codebook {
  claim result.layout == layout and result.error_rate == 0.0

  frames = sounding_frames(layout, audio)
  Codebook {
    layout,
    error_rate: 0.0,
    gains: first_gains(layout, frames),
    shapes: first_shapes(layout, frames, seed),
  }
}

// Runs from silence to the loudest frame, in steps that are about equal in decibels above the knee.
fn first_gains(layout: Layout, frames: [[i16]]) -> List<u16> {
  knee = 16.0
  ratio = (peak_loudness(frames) / knee + 1.0).pow(1.0 / F64(layout.gain_count() - 1))
  List.filled_by(layout.gain_count(), step => to_gain(knee * (ratio.powi(step) - 1.0)))
}

// Random blocks of the audio, which are all different if it has enough that are. The encoder sends
// only one of two equal shapes, so on a clear link training would never move the other.
pub fn first_shapes(layout: Layout, frames: [[i16]], seed: Int) -> List<Shape> {
  (count, blocks_each) = (layout.shape_count(), layout.shapes_per_frame)
  var rng = random.new(seed), shapes = Set<Shape>()
  for _ in 0..count {
    shapes.add(shape_of_block(layout, frames[rng.below(frames.size)], rng.below(blocks_each)))
  }

  // Most of a recording can be one steady level or tone, so it may take a search to find the rest.
  if shapes.size < count {
    var blocks = List.filled_by(frames.size * blocks_each, at => at)
    rng.shuffle(edit blocks)
    for at in blocks {
      shapes.add(shape_of_block(layout, frames[at / blocks_each], at % blocks_each))
      if shapes.size == count { break }
    }
  }

  List.filled_by(count, label => shapes.key_at(label % shapes.size))
}

// The block divided by its frame's loudness.
fn shape_of_block(layout: Layout, frame: [i16], block: Size) -> Shape {
  level = loudness(frame)
  var points = to_vector(frame.chunk(block, layout.shape_size))
  for edit point in points { point /= level }
  to_shape(points)
}
