// Laws about the calls that users make. This file is only here for its proofs, and users can't
// import it.

import crc
import ./coder/cutting
import ./coder/meaning {
  are_sealed, blocks_in, events_in, is_block, is_photon_block, is_photon_recording, is_recording,
  is_sealed, photons_in, shares_of,
}
import ./coder/packed { Packed }
import ./coder/tables
import ./photons {
  BlockEvents, Event, PhotonRecorder, Photons, Recorder, decode_block, encode_block,
  max_block_events,
}

// Decoding a block returns precisely the events that were recorded, whatever and however many.
pub proof fn a_block_plays_back(events: [Event]) {
  require events.size <= max_block_events
  claim decode_block(encode_block(events)) == events
}

// So does decoding a recording, whatever the size of its blocks.
pub proof fn a_recording_plays_back(events: [Event], block_events: BlockEvents) {
  claim photons.decode(photons.encode(events, block_events), events.size) == events
}

// And so does decoding what a Recorder returned, however the events were handed in, and
// whichever pieces it was flushed after.
pub proof fn a_recorder_plays_back(
  pieces: [List<Event>],
  flushes: [Int],
  block_events: BlockEvents,
) {
  spec events = pieces.flat_map(piece => piece)

  require events.size <= 1 << 56

  claim photons.decode(recorded(pieces, flushes, block_events), events.size) == events
}

fn recorded(pieces: [List<Event>], flushes: [Int], block_events: BlockEvents) -> List<u8> {
  claim is_recording(result) and events_in(result) == pieces.flat_map(piece => piece)
  claim never panics
  claim terminates

  var recorder = Recorder(block_events), bytes = List<u8>()
  for i, piece in pieces {
    invariant bytes == recorder.bytes() and recorder.events() == pieces[..i].flat_map(each => each)

    bytes.append(recorder.add(piece))
    if flushes.has(i) { bytes.append(recorder.flush()) }
  }

  bytes + recorder.finish()
}

// Events come back from their two bits just as they went in.
pub proof fn unpacking_undoes_packing(events: [Event]) {
  require events.size <= max_block_events
  claim Packed.of(events).events() == events
}

// Packed events are counted exactly, so that each kind that occurs gets a slot.
pub proof fn events_are_counted(events: [Event], kind: Event) {
  require events.size <= max_block_events
  claim Packed.of(events).counts()[Int(kind)] == events.count(event => event == kind)
}

// Any event that occurs has a slot in its block's table, however rare it is.
pub proof fn every_event_gets_a_slot(events: [Event], event: Event) {
  require events.size <= max_block_events, events.has(event)
  claim shares_of(encode_block(events)) is some(shares)
    and shares.slots[Int(event)] > 0
    and tables.decoding(shares).event.count_of(event) == shares.slots[Int(event)]
}

// Only a block is accepted as one, and it gives the events that the format says it has.
pub proof fn just_blocks_are_decoded(bytes: [u8]) {
  claim (decode_block(bytes) succeeds) == is_block(bytes)
  claim if is_block(bytes) { decode_block(bytes) == meaning.block_events(bytes) }
}

// The same goes for a recording, under any limit that it's within.
pub proof fn just_recordings_are_decoded(bytes: [u8], max_events: Size) {
  spec is_allowed = is_recording(bytes) and events_in(bytes).size <= max_events

  claim (photons.decode(bytes, max_events) succeeds) == is_allowed
  claim if is_allowed { photons.decode(bytes, max_events) == events_in(bytes) }
}

// Splitting checks all but the bit streams.
pub proof fn just_sealed_bytes_are_split(bytes: [u8]) {
  claim (photons.split_blocks(bytes) succeeds) == is_sealed(bytes, 0)
}

// Each of a recording's blocks stands alone, and between them they have its events.
pub proof fn splitting_loses_nothing(bytes: [u8]) {
  require is_recording(bytes)
  claim every block in photons.split_blocks(bytes) { is_block(block) }
  claim photons.split_blocks(bytes).flat_map(block => meaning.block_events(block))
    == events_in(bytes)
}

// If a block is accepted, then no shorter part of it is.
pub proof fn a_cut_block_is_refused(bytes: [u8], size: Size) {
  require size < bytes.size
  claim not (is_accepted(bytes) and is_accepted(bytes[..size]))
}

// If a block is accepted, then it isn't once any one of its bytes has changed.
pub proof fn a_changed_byte_is_refused(bytes: [u8], at: Size, byte: u8) {
  require at < bytes.size, byte != bytes[at]
  claim not (is_accepted(bytes) and is_accepted(bytes.with_item_at(at, byte)))

  if at < bytes.size - 4 { crc.crc32_shows_change(0, bytes[..bytes.size - 4], at, byte) }
}

// If a recording is accepted, then no shorter part of it is, even if that ends between two blocks.
pub proof fn a_cut_recording_is_refused(bytes: [u8], size: Size, max_events: Size) {
  require size < bytes.size
  claim not (photons.decode(bytes, max_events) succeeds
    and photons.decode(bytes[..size], max_events) succeeds)

  if is_recording(bytes) { meaning.only_the_whole_finishes(bytes, 0, size) }
}

// The same goes for splitting it into blocks.
pub proof fn a_cut_recording_is_not_split(bytes: [u8], size: Size) {
  require size < bytes.size
  claim not (photons.split_blocks(bytes) succeeds and photons.split_blocks(bytes[..size]) succeeds)

  if is_sealed(bytes, 0) { meaning.only_the_whole_is_sealed(bytes, 0, size) }
}

fn is_accepted(bytes: [u8]) -> Bool {
  _ = decode_block(bytes) catch _ { return false }
  true
}

// Decoding a photon recording returns precisely the photons that were recorded, at any block size.
// A reader of events gets just their events.
pub proof fn photons_come_back(given: Photons, block_events: BlockEvents) {
  spec size = given.events.size

  claim photons.decode_photons(photons.encode_photons(given, block_events), size).lists()
    == given.lists()
  claim photons.decode(photons.encode_photons(given, block_events), size) == given.events

  cutting.photons_join_up(given.events, given.bounds, 0, given.count())
  meaning.photons_fill_the_recording(photons.encode_photons(given, block_events))
}

// So does decoding what a PhotonRecorder returned, however the photons were handed in or flushed.
pub proof fn a_photon_recorder_plays_back(
  pieces: [Photons],
  flushes: [Int],
  block_events: BlockEvents,
) {
  spec lists = pieces.flat_map(piece => piece.lists())

  require cutting.joined(lists).size <= 1 << 56

  claim photons.decode_photons(recorded_photons(pieces, flushes, block_events), 1 << 56).lists()
    == lists

  meaning.photons_fill_the_recording(recorded_photons(pieces, flushes, block_events))
}

fn recorded_photons(pieces: [Photons], flushes: [Int], block_events: BlockEvents) -> List<u8> {
  claim is_photon_recording(result)
    and photons_in(result) == pieces.flat_map(piece => piece.lists())
  claim never panics
  claim terminates

  var recorder = PhotonRecorder(block_events), bytes = List<u8>()
  for i, piece in pieces {
    invariant bytes == recorder.bytes()
      and recorder.photons() == pieces[..i].flat_map(each => each.lists())

    bytes.append(
      if piece.count() == 1 { recorder.add(piece.at(0)) } else { recorder.add_all(piece) }
    )

    if flushes.has(i) { bytes.append(recorder.flush()) }
  }

  bytes + recorder.finish()
}

// Only a photon recording gives all its photons, under any limit that it's within.
pub proof fn just_photon_recordings_are_decoded(bytes: [u8], max_events: Size) {
  spec is_allowed = is_photon_recording(bytes) and events_in(bytes).size <= max_events

  claim (photons.decode_photons(bytes, max_events) succeeds) == is_allowed
  claim if is_allowed {
    photons.decode_photons(bytes, max_events).lists() == photons_in(bytes)
  }
}

// The same goes for one block, with no other.
pub proof fn just_photon_blocks_are_decoded(bytes: [u8]) {
  claim (photons.decode_photon_block(bytes) succeeds) == is_photon_block(bytes)
  claim if is_photon_block(bytes) {
    photons.decode_photon_block(bytes).lists() == meaning.block_photons(bytes)
  }
}

// Any range gives precisely the photons that have those numbers when the whole recording is read.
pub proof fn a_range_is_part_of_the_whole(bytes: [u8], first: Size, count: Size, max_events: Size) {
  claim if photons.decode_photons(bytes, max_events) returns whole {
    photons.decode_range(bytes, first, count, max_events) returns range
      and range.total_photons == whole.count()
      and range.total_events == whole.events.size
      and range.photons.count() == max(0, min(count, whole.count() - first))
      and every i in 0..range.photons.count() { range.photons.at(i) == whole.at(first + i) }
  }

  if photons.decode_photons(bytes, max_events) returns whole {
    meaning.photons_fill_the_recording(bytes)
    (start, end) = (min(first, whole.count()), min(first + count, whole.count()))
    cutting.photons_join_up(whole.events, whole.bounds, 0, whole.count())
    cutting.photons_join_up(whole.events, whole.bounds, start, end)
  }
}

// Photons are only given if every header and checksum and the end mark are right, nothing follows,
// and every block has ends.
pub proof fn photons_need_every_block(bytes: [u8], first: Size, count: Size, max_events: Size) {
  claim if photons.decode_range(bytes, first, count, max_events) succeeds
      or photons.decode_photons(bytes, max_events) succeeds {
    is_sealed(bytes, 0) and every block in blocks_in(bytes) { meaning.has_ends(block) }
  }
}

// If a recording can be split, then no shorter part of it gives any photons.
pub proof fn a_cut_recording_gives_no_photons(
  bytes: [u8],
  size: Size,
  first: Size,
  count: Size,
  max_events: Size,
) {
  require size < bytes.size
  claim if photons.split_blocks(bytes) succeeds {
    not (photons.decode_range(bytes[..size], first, count, max_events) succeeds
      or photons.decode_photons(bytes[..size], max_events) succeeds)
  }

  if is_sealed(bytes, 0) { meaning.only_the_whole_is_sealed(bytes, 0, size) }
}

// Joining refuses just the parts that can't be split, and keeps all but their end marks.
pub proof fn a_join_has_its_parts_blocks(parts: [[u8]]) {
  claim (photons.join(parts) succeeds) == are_sealed(parts)
  claim if photons.join(parts) returns whole {
    is_sealed(whole, 0)
      and blocks_in(whole) == parts.flat_map(part => blocks_in(part))
      and whole[..whole.size - 5] == parts.flat_map(part => cutting.between(part, 0, part.size - 5))
  }

  if are_sealed(parts) {
    meaning.a_join_is_its_parts(parts)
    meaning.parts_are_their_blocks(parts)
  }
}

// A joined recording gives precisely its parts' events, in order.
pub proof fn a_join_gives_its_parts_events(parts: [[u8]]) {
  spec events = parts.flat_map(part => events_in(part))

  require every part in parts { is_recording(part) }
  require events.size <= 1 << 56

  claim photons.join(parts) returns whole
    and photons.decode(whole, events.size) returns found
    and found == events

  prove every part in parts { is_sealed(part, 0) } by { meaning.a_recording_is_its_blocks(part, 0) }
  meaning.a_join_is_its_parts(parts)
}

// And it gives precisely their photons, if they all have ends.
pub proof fn a_join_gives_its_parts_photons(parts: [[u8]]) {
  spec size = parts.flat_map(part => events_in(part)).size

  require every part in parts { is_photon_recording(part) }
  require size <= 1 << 56

  claim photons.join(parts) returns whole
    and photons.decode_photons(whole, size) returns found
    and found.lists() == parts.flat_map(part => photons_in(part))

  meaning.a_join_is_its_parts(parts)
}

// Joining never makes a damaged recording look sound, even one whose bit streams were forged.
pub proof fn a_join_hides_no_damage(parts: [[u8]], max_events: Size) {
  claim if photons.join(parts) returns whole and photons.decode(whole, max_events) succeeds {
    every part in parts { is_recording(part) }
  }

  claim if photons.join(parts) returns whole
      and photons.decode_photons(whole, max_events) succeeds {
    every part in parts { is_photon_recording(part) }
  }

  if are_sealed(parts) { meaning.a_join_is_its_parts(parts) }
}
