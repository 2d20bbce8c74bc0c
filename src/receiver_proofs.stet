// What a receiver plays, stated for claims, and the rules that compare two calls. Nothing here is
// compiled.

part of receiver

spec fn are_doubts_for(doubts: [F64], frames: Int, bits: Int) -> Bool {
  (doubts.size == frames or doubts.size == bits) and every doubt in doubts { 0.0 <= doubt <= 0.5 }
}

spec fn are_all(doubts: [F64], value: F64) -> Bool {
  every doubt in doubts { doubt == value }
}

spec fn Receiver.sample_of(self, frame: [u8], doubts: [F64], at: Int) -> i16 {
  if are_all(doubts, 0.0) { return @book.sample_of(frame, at) }
  if are_all(doubts, 0.5) { 0 } else { @average(frame, doubts)[at] }
}

spec fn Receiver.sample_of_series(self, frames: [u8], doubts: [F64], at: Int) -> i16 {
  size = @book.layout.samples_per_frame()
  frame = frames.chunk(at / size, @book.layout.bytes_per_frame())
  @sample_of(frame, @doubts_of(frames, doubts, at / size), at % size)
}

// The doubts that belong to one frame of a series.
spec fn Receiver.doubts_of(self, frames: [u8], doubts: [F64], number: Int) -> [F64] {
  size = @book.layout.bytes_per_frame()
  doubts.chunk(number, if doubts.size == frames.size / size { 1 } else { 8 * size })
}

// Whatever the other frames' bits and doubts are, a frame with no doubt plays as plain decoding
// plays it, and one about which nothing is known is silent.
pub proof fn sure_and_lost_frames(receiver: Receiver, frames: [u8], doubts: [F64], at: Size) {
  spec size = receiver.book.layout.bytes_per_frame()
  spec number = at / receiver.book.layout.samples_per_frame()

  require frames.size % size == 0, number < frames.size / size
  require are_doubts_for(doubts, frames.size / size, 8 * frames.size)

  spec own_doubts = receiver.doubts_of(frames, doubts, number)
  spec heard = receiver.decode(frames, doubts)[at]

  claim if are_all(own_doubts, 0.0) { heard == receiver.book.decode(frames)[at] }
  claim if are_all(own_doubts, 0.5) { heard == 0 }
}

// A frame of a series plays as it would alone, so no other frame's bits or doubts can change it.
pub proof fn each_frame_plays_alone(receiver: Receiver, frames: [u8], doubts: [F64], at: Size) {
  spec size = receiver.book.layout.bytes_per_frame()
  spec number = at / receiver.book.layout.samples_per_frame()

  require frames.size % size == 0, number < frames.size / size
  require are_doubts_for(doubts, frames.size / size, 8 * frames.size)

  spec alone =
    receiver.decode(frames.chunk(number, size), receiver.doubts_of(frames, doubts, number))

  claim receiver.decode(frames, doubts)[at] == alone[at % alone.size]
}

pub proof fn saved_receiver_loads_as_it_was(receiver: Receiver) {
  claim identical(Receiver.from_bytes(receiver.book, receiver.to_bytes()), receiver)
}

pub proof fn other_codebook_is_refused(receiver: Receiver, other: Codebook) {
  require other != receiver.book
  claim Receiver.from_bytes(other, receiver.to_bytes()) fails :other_codebook
}
