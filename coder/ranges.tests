import ./batches { max_held_blocks }
import ./block { Problem }
import ./in_memory
import ./photon_recorder
import ./samples { Photon, SmallBlock }
import /test/helpers/pieces { Pieces }

type Number = Int where 0 <= it <= 12

fn check_range(lists: [List<Event>], bytes: [u8], first: Size, count: Size) {
  photons = Photons.of(lists[min(first, lists.size)..].first_items(count))
  size = photons.events.size
  range = Range { photons, total_photons: lists.size, total_events: lists.flatten().size }
  expect decode(bytes, first, count, size) == range
  if size > 0 {
    expect decode(bytes, first, count, size - 1) fails TooManyEvents { .. }
  }
}

test "a range is a slice of all the photons, and the limit counts just its events" (
  given: List<Photon>,
  block_events: SmallBlock,
  first: Number,
  count: Number,
) {
  lists = samples.lists_of(given)
  bytes = photon_recorder.encode(Photons.of(lists), block_events)
  expect decode_all(bytes, max_total) == Photons.of(lists)
  check_range(lists, bytes, first, count)
}

test "every range of a small recording" {
  lists = samples.photons_of_sizes([1, 1, 1, 4, 2, 1])
  bytes = photon_recorder.encode(Photons.of(lists), 3)
  for first in [0, 1, 2, 3, 4, 5, 6, 7, max_total] {
    for count in [0, 1, 2, 3, 4, 5, 6, max_total] { check_range(lists, bytes, first, count) }
  }
}

test "ranges of more blocks than a batch" {
  lists = samples.photons_of_sizes(List.filled(70, 1))
  check_range(lists, photon_recorder.encode(Photons.of(lists), 2), each(0, 1), each(32, 67))
}

test "only the blocks that hold wanted photons are decoded" {
  lists = samples.photons_of_sizes(List.filled(30, 3))
  bytes = photon_recorder.encode(Photons.of(lists), 30)
  blocks = in_memory.split(bytes)
  forged = samples.with_forged_block(blocks, 1)
  for (first, count) in [(0, 10), (20, 10), (15, 0)] { check_range(lists, forged, first, count) }
  expect (decode(forged, each(9, 19), 2, max_total) fails Damaged(damaged))
    and damaged == Damaged { offset: blocks[0].size, problem: :bad_bit_stream }

  // As with a recording's events, a limit is applied before anything is decoded.
  expect decode_all(forged, 89) fails TooManyEvents { max_events: 89 }
}

test "ranges of more blocks than are held" {
  lists = samples.photons_of_sizes(List.filled(2 * max_held_blocks + 9, 1))
  blocks = Event.all.map(event => photon_recorder.encode(Photons.of([[event]]), 1))
  bytes = samples.recording_of(lists.map(photon => blocks[Int(photon[0])][..41]))
  (first, count) = each((0, all_photons), (3, max_held_blocks), (3, max_held_blocks + 1))
  check_range(lists, bytes, first, count)
  expect Pieces(bytes, 1000).read_range(first, count, lists.size)
    == decode(bytes, first, count, lists.size)
}

// Decoding the forged block would refuse it as a bad bit stream.
test "a range with more photons than its limit is refused with no block decoded" {
  bytes = photon_recorder.encode(Photons.of(samples.photons_of_sizes(List.filled(30, 3))), 30)
  forged = samples.with_forged_block(in_memory.split(bytes), 1)
  (first, count, photons) = each((11, 8, 8), (5, 10, 10), (15, 10, 10))
  expect decode(forged, first, count, photons - 1) fails TooManyEvents { .. }
  expect Pieces(forged, 1000).read_range(first, count, photons - 1) fails TooManyEvents { .. }
  expect decode(forged, first, count, photons) fails Damaged { problem: :bad_bit_stream, .. }
}

test "a forged block that's decoded early is only reported if nothing else is wrong" {
  first = photon_recorder.encode(Photons.of(samples.photons_of_sizes([30])), 30)
  other = samples.block_of_lone_scatters(1)
  blocks = in_memory.split(first) + List.filled(max_held_blocks + 1, other[..])
  (forged, size) = (samples.with_forged_block(blocks, 0), 30 + max_held_blocks + 1)
  expect Pieces(forged, 1000).read_range(0, size, size) fails Damaged {
    offset: 0,
    problem: :bad_bit_stream,
  }

  expect Pieces(forged, 1000).read_range(0, size, size - 1) fails TooManyEvents { .. }
  expect Pieces(forged + [0], 1000).read_range(0, size, size) fails Damaged {
    problem: :trailing_bytes,
    ..,
  }
}

test "damage is refused as damage, whatever the limit" {
  bytes = photon_recorder.encode(Photons.of(samples.photons_of_sizes([1, 1, 1, 1])), 1)
  var bad = copy bytes
  problem = each(Problem.cut_short, Problem.bad_checksum)
  if problem is :cut_short { _ = bad.pop() } else { bad[bytes.size - 6] ^= 1 }
  expect (decode_all(bad, 0) fails Damaged(found)) and found.problem == problem
  expect (decode(bad, 1, 2, 0) fails Damaged(found)) and found.problem == problem
  expect (Pieces(bad, 1000).read_range(1, 2, 0) fails Damaged(found)) and found.problem == problem
}

test "more events than can be counted are too many" {
  bytes = photon_recorder.encode(Photons.of([[:scatter]]), 1)
  var reader = BlockReader(), search = Search { ..Search(0, 0, 0), total_events: max_total - 1 }
  found = try reader.next(bytes)
  _ = search.add(found)
  expect search.add(found) fails TooManyEvents { max_events: max_total }
}

type DiskError {}

test "a failure to read isn't taken for the end, even after the end mark" {
  var left = [photon_recorder.encode(Photons.of([[:scatter]]), 1)] + List<List<u8>>()
  expect read(() => left.pop() else fail DiskError {}, 0, 1, 1) fails DiskError {}
}
