// Made-up events and forgeries for tests.

import crc
import random
import ./events { Event }
import ./in_memory
import ./marks { Marked, Marker }
import ./photon_list { Photons }
import ./photon_recorder

// Generated sizes, which are small enough that a short recording has several blocks or pieces.
pub type SmallBlock = Int where 1 <= it <= 12
pub type PieceSize = Int where 1 <= it <= 300

pub const no_limit = 1 << 40

// The weights are those of scatter, absorb and reflect.
pub fn made_up(size: Size, weights: [F64], seed: Int = 1) -> List<Event> {
  var rng = random.new(seed)
  List.filled_by(size, _ => Event.all[rng.weighted(weights) else panic("no weights")])
}

pub fn foggy(size: Size, seed: Int = 1) -> List<Event> { made_up(size, [96.0, 3.0, 1.0], seed) }

// Returns photons that have these numbers of events, of any kinds.
pub fn photons_of_sizes(sizes: [Int], seed: Int = 1) -> List<List<Event>> {
  var rng = random.new(seed)
  sizes.map(size => List.filled_by(size, _ => Event.all[rng.below(3)]))
}

// Generated photons, which have at least one event each.
pub data Photon { first: Event, others: List<Event> }

pub fn lists_of(photons: [Photon]) -> List<List<Event>> {
  photons.map(photon => [photon.first] + photon.others)
}

pub fn marked(lists: [List<Event>]) -> Marked {
  var marker = Marker()
  for photon in lists { marker.add(photon) }
  marker.take_block()
}

// What one machine recorded.
pub data Run { photons: List<Photon>, block_events: SmallBlock, has_ends: Bool }

pub fn Run.lists(self) -> List<List<Event>> { lists_of(@photons) }

pub fn Run.bytes(self) -> List<u8> {
  if @has_ends {
    photon_recorder.encode(Photons.of(@lists()), @block_events)
  } else {
    in_memory.encode(@lists().flatten(), @block_events)
  }
}

// Returns a recording of 26 events.
pub fn three_blocks(has_ends: Bool) -> List<u8> {
  photons = Photons.of(photons_of_sizes([9, 8, 9]))
  if has_ends { photon_recorder.encode(photons, 9) } else { in_memory.encode(photons.events, 9) }
}

// These two make a block of so many scatters by hand, without the memory that those would take. In
// the second, each is a photon by itself.
pub fn block_of_scatters(count: u32) -> List<u8> {
  with_checksum(concat(["B", [19, 0, 0, 0], count.le_bytes(), [0, 16, 0, 0, 0, 0]]))
}

pub fn block_of_lone_scatters(count: u32) -> List<u8> {
  header = concat(["P", [41, 0, 0, 0], count.le_bytes(), [0, 16, 0, 0, 0, 0]])
  with_checksum(concat([header, count.le_bytes(), [0, 16], [0; 16]]))
}

pub fn with_checksum(bytes: [u8]) -> List<u8> { concat([bytes, crc.crc32(0, bytes).le_bytes()]) }

// Returns the blocks, and then the right end mark for them.
pub fn recording_of(blocks: [[u8]]) -> List<u8> {
  var seal = u32(0)
  for block in blocks { seal = crc.crc32(seal, block.last_items(4)) }
  concat([concat(blocks), "E", seal.le_bytes()])
}

// Returns a recording whose checksums are all right, though one block's bit stream is impossible.
// In a photon block, that's the first stream of its ends.
pub fn with_forged_block(blocks: [[u8]], number: Size) -> List<u8> {
  var bytes = copy blocks[number][..blocks[number].size - 4]
  bytes[if bytes[0] == 'P' { 37 } else { 15 }] = 0
  forged = with_checksum(bytes)
  recording_of(blocks[..number] + [forged[..]] + blocks[number + 1..])
}
