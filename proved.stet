// Laws about the calls that users make. This file is only here for its proofs, and users can't
// import it.

import crc
import ./coder/meaning { events_in, is_block, is_recording, is_sealed, shares_of }
import ./coder/packed { Packed }
import ./coder/tables
import ./photons { BlockEvents, Event, Recorder, decode_block, encode_block, max_block_events }

// Decoding a block returns precisely the events that were recorded, whatever and however many.
pub proof fn a_block_plays_back(events: [Event]) {
  require events.size <= max_block_events
  claim decode_block(encode_block(events)) == events
}

// So does decoding a recording, whatever the size of its blocks.
pub proof fn a_recording_plays_back(events: [Event], block_events: BlockEvents) {
  claim photons.decode(photons.encode(events, block_events), events.size) == events
}

// And so does decoding what a Recorder returned, however the events were handed in.
pub proof fn a_recorder_plays_back(pieces: [List<Event>], block_events: BlockEvents) {
  spec events = pieces.flat_map(piece => piece)

  require events.size <= 1 << 56

  claim photons.decode(recorded(pieces, block_events), events.size) == events
}

fn recorded(pieces: [List<Event>], block_events: BlockEvents) -> List<u8> {
  claim is_recording(result) and events_in(result) == pieces.flat_map(piece => piece)
  claim never panics
  claim terminates

  var recorder = Recorder(block_events), bytes = List<u8>()
  for i, piece in pieces {
    invariant bytes == recorder.bytes() and recorder.events() == pieces[..i].flat_map(each => each)

    bytes.append(recorder.add(piece))
  }

  bytes + recorder.finish()
}

// Events come back from their two bits just as they went in.
pub proof fn unpacking_undoes_packing(events: [Event]) {
  require events.size <= max_block_events
  claim Packed.of(events).events() == events
}

// Packed events are counted exactly, so that each kind that occurs gets a slot.
pub proof fn events_are_counted(events: [Event], kind: Event) {
  require events.size <= max_block_events
  claim Packed.of(events).counts()[Int(kind)] == events.count(event => event == kind)
}

// Any event that occurs has a slot in its block's table, however rare it is.
pub proof fn every_event_gets_a_slot(events: [Event], event: Event) {
  require events.size <= max_block_events, events.has(event)
  claim shares_of(encode_block(events)) is some(shares)
    and shares.slots[Int(event)] > 0
    and tables.decoding(shares).event.count_of(event) == shares.slots[Int(event)]
}

// Only a block is accepted as one, and it gives the events that the format says it has.
pub proof fn just_blocks_are_decoded(bytes: [u8]) {
  claim (decode_block(bytes) succeeds) == is_block(bytes)
  claim if is_block(bytes) { decode_block(bytes) == meaning.block_events(bytes) }
}

// The same goes for a recording, under any limit that it's within.
pub proof fn just_recordings_are_decoded(bytes: [u8], max_events: Size) {
  spec is_allowed = is_recording(bytes) and events_in(bytes).size <= max_events

  claim (photons.decode(bytes, max_events) succeeds) == is_allowed
  claim if is_allowed { photons.decode(bytes, max_events) == events_in(bytes) }
}

// Splitting checks all but the bit streams.
pub proof fn just_sealed_bytes_are_split(bytes: [u8]) {
  claim (photons.split_blocks(bytes) succeeds) == is_sealed(bytes, 0)
}

// Each of a recording's blocks stands alone, and between them they have its events.
pub proof fn splitting_loses_nothing(bytes: [u8]) {
  require is_recording(bytes)
  claim every block in photons.split_blocks(bytes) { is_block(block) }
  claim photons.split_blocks(bytes).flat_map(block => meaning.block_events(block))
    == events_in(bytes)
}

// If a block is accepted, then no shorter part of it is.
pub proof fn a_cut_block_is_refused(bytes: [u8], size: Size) {
  require size < bytes.size
  claim not (is_accepted(bytes) and is_accepted(bytes[..size]))
}

// If a block is accepted, then it isn't once any one of its bytes has changed.
pub proof fn a_changed_byte_is_refused(bytes: [u8], at: Size, byte: u8) {
  require at < bytes.size, byte != bytes[at]
  claim not (is_accepted(bytes) and is_accepted(bytes.with_item_at(at, byte)))

  if at < bytes.size - 4 { crc.crc32_shows_change(0, bytes[..bytes.size - 4], at, byte) }
}

// If a recording is accepted, then no shorter part of it is, even if that ends between two blocks.
pub proof fn a_cut_recording_is_refused(bytes: [u8], size: Size, max_events: Size) {
  require size < bytes.size
  claim not (photons.decode(bytes, max_events) succeeds
    and photons.decode(bytes[..size], max_events) succeeds)

  if is_recording(bytes) { meaning.only_the_whole_finishes(bytes, 0, size) }
}

// The same goes for splitting it into blocks.
pub proof fn a_cut_recording_is_not_split(bytes: [u8], size: Size) {
  require size < bytes.size
  claim not (photons.split_blocks(bytes) succeeds and photons.split_blocks(bytes[..size]) succeeds)

  if is_sealed(bytes, 0) { meaning.only_the_whole_is_sealed(bytes, 0, size) }
}

fn is_accepted(bytes: [u8]) -> Bool {
  _ = decode_block(bytes) catch _ { return false }
  true
}
