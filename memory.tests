// How much memory the readers take under a limit on events.

import tasks
import ./coder/samples
import ./photons { Event, Photons, TooManyEvents, decode, decode_photons, decode_range }
import ./test/helpers/pieces { Pieces }

// Stops the call, and so fails the test, if it allocates more than so many bytes at once.
fn within_memory<T: Owned + Copy, E: Copy>(size: Int, call: concurrent fn() -> T fails E) -> T {
  tasks.isolated(limits: tasks.Limits { memory: size }, call)
}

test "many small blocks take no memory to refuse" {
  block = photons.encode_block([:scatter])
  bytes = samples.recording_of(List.filled(50_000, block[..]))
  expect within_memory(1_000_000, () => decode(bytes, 0)) fails TooManyEvents { max_events: 0 }
}

test "many small blocks take little more memory than their photons" {
  block = samples.block_of_lone_scatters(1)
  bytes = samples.recording_of(List.filled(50_000, block[..]))
  expect within_memory(8_000_000, () => decode_photons(bytes, 50_000).count()) == 50_000
}

test "a range with more photons than its limit takes no memory to refuse" {
  block = samples.block_of_lone_scatters(1 << 24)
  (bytes, count) = (samples.recording_of([block, block]), 33_554_430)
  expect within_memory(1_000_000, () => decode_range(bytes, 1, count, 10)) fails TooManyEvents {
    max_events: 10,
  }

  expect within_memory(
    1_000_000,
    () => Pieces(bytes, 4096).read_range(1, count, 10),
  ) fails TooManyEvents { max_events: 10 }
}

// Blocks that are unlike in how many bytes, events and photons they have.
table Shape    | events: Int | repeats: Int {
  empty        | 0           | 40_000
  one_event    | 1           | 40_000
  one_photon   | 1           | 20_000
  two_photons  | 2           | 10_000
  many_photons | 1 << 16     | 100
  long_photon  | 1 << 16     | 100
}

fn Shape.block(self) -> List<u8> {
  scatters = List.filled(@events, Event.scatter)
  bytes = match self {
    :empty | :one_event => return photons.encode_block(scatters)
    :one_photon | :two_photons | :many_photons =>
      return samples.block_of_lone_scatters(u32(@events))
    :long_photon => photons.encode_photons(Photons.of([scatters]))
  }

  copy bytes[..bytes.size - 5]
}

type Shapes = List<Shape> where 1 <= it.size <= 2
type Call = events | all_photons | range | range_in_pieces
type Number = Int where 0 <= it <= 200_000

test "whatever the blocks, memory is a fixed amount and a small multiple of the limit" (
  shapes: Shapes,
  is_cut: Bool,
  call: Call,
  first: Number,
  count: Number,
  limit: Number,
) {
  blocks = shapes.map(shape => shape.block())
  var all = List<[u8]>()
  for i, shape in shapes { all.grow_by(shape.repeats, blocks[i]) }
  whole = samples.recording_of(all)
  bytes = whole[..whole.size - Int(is_cut)]

  // The fixed amount is mostly for decoding blocks, so it's less here than for the largest ones.
  // The multiple is more than the README's, since this also counts the unused room in lists.
  expect within_memory(6_000_000 + 30 * limit, () => {
    match call {
      :events => decode(bytes, limit).size
      :all_photons => decode_photons(bytes, limit).events.size
      :range => decode_range(bytes, first, count, limit).photons.events.size
      :range_in_pieces => Pieces(bytes, 4096).read_range(first, count, limit).photons.events.size
    } catch _ {
      0
    }
  }) <= limit
}
