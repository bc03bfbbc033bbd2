import ./block { Problem }
import ./in_memory
import ./photon_recorder
import ./samples { Photon, PieceSize, SmallBlock }
import /test/helpers/pieces { Pieces, Played }

type Broken = source | visit

test "it plays the recorded photons, however the bytes arrive" (
  given: List<Photon>,
  block_events: SmallBlock,
  piece_size: PieceSize,
) {
  photons = Photons.of(samples.lists_of(given))
  expect Pieces(photon_recorder.encode(photons, block_events), piece_size).play_photons()
    == Played { visited: photons }
}

test "recordings that end around the edge of a batch" {
  photons = Photons.of(samples.photons_of_sizes(List.filled(each(15, 16, 17, 33), 2)))
  expect Pieces(photon_recorder.encode(photons, 3), 300).play_photons()
    == Played { visited: photons }
}

test "every block before a refused one is played, and no other" {
  lists = samples.photons_of_sizes(List.filled(76, 5))
  bytes = photon_recorder.encode(Photons.of(lists), 20)
  blocks = in_memory.split(bytes)
  bad = each(0, 1, 16, 18)
  offset = blocks[..bad].sum(each => each.size)
  var flipped = copy bytes
  flipped[offset + 38] ^= 1
  without_ends = concat([bytes[..offset], block.encode([:scatter]), bytes[offset..]])
  for (refused, problem) in [
    (flipped, Problem.bad_checksum),
    (samples.with_forged_block(blocks, bad), Problem.bad_bit_stream),
    (copy bytes[..offset + 20], Problem.cut_short),
    (without_ends, Problem.no_photon_ends),
  ] {
    expect Pieces(refused, 50).play_photons()
      == Played { visited: Photons.of(lists[..4 * bad]), refusal: Damaged { offset, problem } }
  }
}

test "it reads only a batch ahead" {
  bytes = photon_recorder.encode(Photons.of(samples.photons_of_sizes(List.filled(40, 1))), 1)
  var left = (in_memory.split(bytes) + [bytes.last_items(5)]).map(piece => copy piece).reversed()
  expect play(() => left.pop(), _ => fail Broken.visit) fails :visit
  expect left.size == 41 - 17
}

test "a failure to read isn't taken for the end" {
  expect play(() => fail Broken.source, _ => {}) fails :source
}

test "if the source fails, just the whole batches before that have been visited" {
  (given, expected) = each((16, 0), (17, 16), (20, 16), (33, 32))
  var left = List.filled(given, samples.block_of_lone_scatters(1)), visited = 0
  expect play(() => left.pop() else fail Broken.source, _ => { visited += 1 }) fails :source
  expect visited == expected
}

test "it reads fewer blocks ahead if they're large" {
  (photon_count, expected) = each((1 << 24, 2), (1 << 23, 3))
  var left = List.filled(20, samples.block_of_lone_scatters(u32(photon_count)))
  left.push(samples.block_of_lone_scatters(1))
  expect play(() => left.pop(), _ => fail Broken.visit) fails :visit
  expect 21 - left.size == expected
}
