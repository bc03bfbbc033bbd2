import ./block
import ./in_memory
import ./joiner
import ./samples { SmallBlock }

type PhotonSize = Int where 1 <= it <= 14

// Deals photons into blocks, as plainly as can be.
fn plain_blocks(lists: [List<Event>], block_events: Int) -> List<Photons> {
  var blocks = List<Photons>(), start = 0
  while start < lists.size {
    var end = start + 1
    while end < lists.size and lists[start..end + 1].flatten().size <= block_events { end += 1 }
    blocks.push(Photons.of(lists[start..end]))
    start = end
  }

  blocks
}

fn check_blocks(sizes: [Int], block_events: BlockEvents) {
  lists = samples.photons_of_sizes(sizes)
  bytes = encode(Photons.of(lists), block_events)
  expect in_memory.split(bytes).map(block.decode_photons) == plain_blocks(lists, block_events)

  // The bytes are the same if they're handed in singly, between pieces of several.
  var recorder = PhotonRecorder(block_events), pieces = List<u8>()
  for piece in lists.chunks(5) {
    for photon in piece.first_items(2) { pieces.append(recorder.add(photon)) }
    pieces.append(recorder.add_all(Photons.of(piece[min(2, piece.size)..])))
  }

  expect pieces + recorder.finish() == bytes
}

test "photons go into the blocks that the rule says" (
  sizes: List<PhotonSize>,
  block_events: SmallBlock,
) {
  check_blocks(sizes.map(size => Int(size)), block_events)
}

test "recordings that end around the edge of a batch" {
  check_blocks(List.filled(each(0, 15, 16, 17, 33), each(2, 3)), 2)
}

test "blocks come out as soon as there's a batch of them" {
  var recorder = PhotonRecorder(3)
  for _ in 0..16 { expect recorder.add([:scatter, :absorb]) == [] }
  bytes = recorder.add([:scatter, :absorb])
  rest = recorder.finish()
  expect bytes.size == 16 * (rest.size - 5)
}

// Each stretch has the sizes of the photons that are handed in before a flush.
fn check_flushes(stretches: [List<Int>], block_events: BlockEvents) {
  var recorder = PhotonRecorder(block_events), bytes = List<u8>(), parts = List<List<u8>>()
  for sizes in stretches {
    photons = Photons.of(samples.photons_of_sizes(sizes, bytes.size))
    bytes.append(recorder.add_all(photons))
    bytes.append(recorder.flush())
    parts.push(encode(photons, block_events))
    expect bytes == parts.flat_map(part => copy part[..part.size - 5])
  }

  expect bytes + recorder.finish() == joiner.join(parts.map(part => part[..]))
}

type Stretch = List<PhotonSize> where it.size <= 6
type Stretches = List<Stretch> where it.size <= 4

test "flushing gives the bytes of joining a recording of each stretch" (
  stretches: Stretches,
  block_events: SmallBlock,
) {
  check_flushes(stretches.map(sizes => sizes.map(size => Int(size))), block_events)
}

test "flushes around the edge of a batch" {
  check_flushes([List.filled(each(15, 16, 17), 2), [], List.filled(17, 2), [1]], 2)
}
