// Made-up events and forgeries for tests.

import crc
import random
import ./events { Event }
import ./marks { Marked, Marker }

// The weights are those of scatter, absorb and reflect.
pub fn made_up(size: Size, weights: [F64], seed: Int = 1) -> List<Event> {
  var rng = random.new(seed)
  List.filled_by(size, _ => Event.all[rng.weighted(weights) else panic("no weights")])
}

pub fn foggy(size: Size, seed: Int = 1) -> List<Event> { made_up(size, [96.0, 3.0, 1.0], seed) }

// Returns a recording whose checksums are all right, though one block's bit stream is impossible.
// In a photon block, that's the first stream of its ends.
pub fn with_forged_block(blocks: [[u8]], forged: Int) -> List<u8> {
  var recording = List<u8>(), seal = u32(0)
  for i, block in blocks {
    var bytes = copy block[..block.size - 4]
    if i == forged {
      bytes[if bytes[0] == 'P' { 37 } else { 15 }] = 0
    }

    checksum = crc.crc32(0, bytes).le_bytes()
    recording.append(concat([bytes, checksum]))
    seal = crc.crc32(seal, checksum)
  }

  concat([recording, "E", seal.le_bytes()])
}

// Returns photons that have these numbers of events, of any kinds.
pub fn photons_of_sizes(sizes: [Int], seed: Int = 1) -> List<List<Event>> {
  var rng = random.new(seed)
  sizes.map(size => List.filled_by(size, _ => Event.all[rng.below(3)]))
}

// Generated photons, which have at least one event each.
pub data Photon { first: Event, others: List<Event> }

pub fn lists_of(photons: [Photon]) -> List<List<Event>> {
  photons.map(photon => [photon.first] + photon.others)
}

pub fn marked(lists: [List<Event>]) -> Marked {
  var marker = Marker()
  for photon in lists { marker.add(photon) }
  marker.take_block()
}

// Returns a sound recording of any blocks.
pub fn recording_of(blocks: [[u8]]) -> List<u8> { with_forged_block(blocks, blocks.size) }

// Returns a block of so many photons of one scatter each, without the memory that those would take.
pub fn lone_scatters(count: u32) -> List<u8> {
  var bytes = concat(["P", [41, 0, 0, 0], count.le_bytes(), [0, 16, 0, 0, 0, 0]])
  bytes.append(concat([count.le_bytes(), [0, 16], [0; 16]]))
  bytes.put_le32(crc.crc32(0, bytes))
  bytes
}
