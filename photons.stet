// Records a fog simulation's photon events compactly, and plays them back.

pub module

// Every index and sum in the package has to be proved safe.
must only panic explicitly

import system
import ./coder/block
import ./coder/events as counting
import ./coder/in_memory
import ./coder/joiner
import ./coder/photon_list
import ./coder/photon_player
import ./coder/photon_recorder
import ./coder/player
import ./coder/ranges
import ./coder/recorder
import ./coder/recording { default_block_events }
import ./coder/refusals
import ./coder/steps

// scatter, absorb or reflect
pub type Event = counting.Event

// Why some bytes were refused.
pub type Problem = block.Problem

// A problem in a recording, and the offset of the block that has it.
pub type Damaged = refusals.Damaged
pub type TooManyEvents = refusals.TooManyEvents

// The number of a `part` that couldn't be joined, from 0, and how it's `damaged`.
pub type DamagedPart = joiner.DamagedPart

// The `event_count` that a rescue kept, and the `damage` that it stopped at, if there was any.
pub type Rescued = joiner.Rescued

// How many events go in each block of a recording. It's 1,048,576 unless you choose. Smaller blocks
// follow a changing fog more closely, but each costs up to 26 bytes, and the time to build a table.
// A photon block costs up to 69 bytes, and four tables. So very small blocks are slow and compress
// badly, and so are those that come from flushing very often.
pub type BlockEvents = recording.BlockEvents

// What `record` can be told: `:add(events)` or `:flush`.
pub type Step = steps.Step

// What `record_photons` can be told: `:add(photon)`, `:add_all(photons)` or `:flush`.
pub type PhotonStep = steps.PhotonStep

// Makes a recording piece by piece, for events that won't all fit in memory. Write out what each
// call of `add` returns, and then what `finish` does. Together that's just what encode returns.
// Nothing warns you if you forget to finish, so prefer `record`.
//
// It holds back up to 16 blocks. `flush` returns those at once, and later events start a new block.
pub type Recorder = recorder.Recorder

// A list of whole photons, each of from 1 to max_block_events events. Make one with `Photons.of`,
// with `Photons.from_bounds`, or with `Photons()` and `push`. Read it with `count()` and
// `at(number)`. Its `events` are those of all its photons, end to end.
pub type Photons = photon_list.Photons

// Makes a photon recording piece by piece, in fixed memory. `add` takes one photon, and `add_all`
// any number. Write out what each call returns, and then what `finish` does. Together that's just
// what encode_photons returns. It has a `flush` too, as a Recorder does. Nothing warns you if you
// forget to finish, so prefer `record_photons`.
pub type PhotonRecorder = photon_recorder.PhotonRecorder

// Some `photons` of a recording, and the `total_photons` and `total_events` of all of it.
pub type Range = ranges.Range

// The most events that one block or one photon can have, which is 16,777,216.
pub const max_block_events = counting.max_block_events

// Makes a recording of any length in a fixed amount of memory. It calls run with a function that
// takes each Step, and finishes the recording when run returns. It calls write with the bytes that
// a Recorder would return, whenever there are any.
//
// If run or write fails, so does the call, and no end mark is written. Once a write has failed,
// every later step fails with it, and so does the call, even if run catches that.
pub fn record<E: Copy>(
  write: fn([u8]) fails E,
  block_events: BlockEvents = default_block_events,
  run: fn(fn(Step) fails E) fails E,
) fails E {
  steps.record(write, block_events, run)
}

// Returns a recording of any number of events, made on all cores.
pub fn encode(events: [Event], block_events: BlockEvents = default_block_events) -> List<u8> {
  claim never panics
  claim terminates

  in_memory.encode(events, block_events)
}

// Returns all of a recording's events, decoded on all cores. Each takes a byte of memory, and 19
// bytes of input can stand for 16 million of them, so give a limit if you don't trust the input.
// Under a limit, this and the readers of photons and ranges take at most 350 MB, and 20 bytes for
// each event of the limit.
pub fn decode(bytes: [u8], max_events: Size = system.default_decode_limit) -> List<Event>
    fails Damaged | TooManyEvents {
  claim if succeeds { result.size <= max_events }
  claim never panics
  claim terminates

  in_memory.decode(bytes, max_events)
}

// Plays back a recording of any length in a fixed amount of memory. It calls next_piece for more
// bytes until that returns none, and calls visit with each block's events, in order. An empty piece
// isn't the end. Up to 16 blocks are read ahead, and decoded on all cores.
//
// If the recording is damaged, every block before the damage is visited, and then the call fails.
// Only a call that succeeds shows that no block was lost or moved, since the end mark comes last.
// If next_piece fails, so does the call, at once, and the blocks that were read ahead aren't
// visited. To get those too, catch the failure in next_piece and return none.
pub fn play<E>(next_piece: fn() -> List<u8>? fails E, visit: fn([Event]) fails E)
    fails Damaged | E {
  player.play(next_piece, visit)
}

// Checks a recording's checksums and end mark, and returns its blocks, for decode_block or
// decode_photon_block.
pub fn split_blocks(bytes: [u8]) -> List<[u8]> fails Damaged {
  claim never panics
  claim terminates

  in_memory.split(bytes)
}

// Returns one block, which can be decoded with no other.
pub fn encode_block(events: [Event]) -> List<u8> {
  require events.size <= max_block_events
  claim never panics
  claim terminates

  block.encode(events)
}

// Returns the events of bytes that are exactly one block.
pub fn decode_block(bytes: [u8]) -> List<Event> fails Problem {
  claim never panics
  claim terminates

  block.decode(bytes)
}

// The same as record, but it takes whole photons, and writes the bytes that a PhotonRecorder would.
pub fn record_photons<E: Copy>(
  write: fn([u8]) fails E,
  block_events: BlockEvents = default_block_events,
  run: fn(fn(PhotonStep) fails E) fails E,
) fails E {
  steps.record_photons(write, block_events, run)
}

// Returns a photon recording, which also keeps where each photon ends. A block takes photons until
// the next wouldn't fit, and a photon of more than block_events gets a block to itself. All of the
// readers above take it too, and give its events without the ends.
pub fn encode_photons(
  photons: Photons,
  block_events: BlockEvents = default_block_events,
) -> List<u8> {
  claim never panics
  claim terminates

  photon_recorder.encode(photons, block_events)
}

// Returns all of a recording's photons, decoded on all cores. Each takes eight bytes of memory, and
// one for each event. This and the readers below refuse a block without ends as :no_photon_ends.
pub fn decode_photons(bytes: [u8], max_events: Size = system.default_decode_limit) -> Photons
    fails Damaged | TooManyEvents {
  claim if succeeds { result.events.size <= max_events }
  claim never panics
  claim terminates

  ranges.decode_all(bytes, max_events)
}

// The same as play, but it calls visit with each block's photons.
pub fn play_photons<E>(next_piece: fn() -> List<u8>? fails E, visit: fn(Photons) fails E)
    fails Damaged | E {
  photon_player.play(next_piece, visit)
}

// Returns `count` photons from the one numbered `first`, or as many of those as there are. Photons
// are numbered from 0. It only decodes the blocks that hold them, but checks every header and
// checksum and the end mark. The limit is on the events of the photons that are returned.
pub fn decode_range(
  bytes: [u8],
  first: Size,
  count: Size,
  max_events: Size = system.default_decode_limit,
) -> Range fails Damaged | TooManyEvents {
  claim if succeeds { result.photons.events.size <= max_events }
  claim never panics
  claim terminates

  ranges.decode(bytes, first, count, max_events)
}

// The same as decode_range, for a recording that comes in pieces. It calls next_piece for more
// bytes until that returns none. Its memory depends on the range, and not on the recording's
// length.
pub fn read_range<E>(
  next_piece: fn() -> List<u8>? fails E,
  first: Size,
  count: Size,
  max_events: Size = system.default_decode_limit,
) -> Range fails Damaged | TooManyEvents | E {
  ranges.read(next_piece, first, count, max_events)
}

// Returns the photons of bytes that are exactly one block of a photon recording.
pub fn decode_photon_block(bytes: [u8]) -> Photons fails Problem {
  claim never panics
  claim terminates

  block.decode_photons(bytes)
}

// Returns one recording with every block of each part, in order and byte for byte. The parts may
// have any block sizes, with ends or without. Nothing is decoded, but each part is checked as
// split_blocks would, since the new end mark would hide a block that one had lost.
pub fn join(parts: [[u8]]) -> List<u8> fails DamagedPart {
  claim never panics
  claim terminates

  joiner.join(parts)
}

// The same as join, in a fixed amount of memory. For each part in turn, it calls next_piece with
// that part's number, from 0, until that returns none. It calls write with each block once that's
// checked, and with the end mark once every part is. Together that's just what join returns.
//
// If next_piece or write fails, so does the call, at once. What was written before a failure or a
// refusal has no end mark, so it can't be taken for the whole run.
pub fn join_pieces<E>(
  part_count: Size,
  next_piece: fn(Size) -> List<u8>? fails E,
  write: fn([u8]) fails E,
) fails DamagedPart | E {
  joiner.join_pieces(part_count, next_piece, write)
}

// Makes a sound recording from a damaged one, such as a dead run leaves, in a fixed amount of
// memory. It calls write with each block before the first damage, byte for byte, and then with an
// end mark for those. Blocks are checked as join_pieces checks them, and nothing is decoded. A
// sound recording is written unchanged.
//
// It only refuses a wrong end mark, since blocks may be lost or moved anywhere before that. If
// next_piece or write fails, so does the call, at once. What was written before a failure or a
// refusal has no end mark.
pub fn rescue<E>(next_piece: fn() -> List<u8>? fails E, write: fn([u8]) fails E) -> Rescued
    fails Damaged | E {
  joiner.rescue(next_piece, write)
}
