// Runs blocks of the largest size through the package, on real threads.

import parallel
import photons { Event, PhotonRecorder, Photons, Recorder, max_block_events }
import splitmix
import ./helpers/pieces { Pieces, Played }

fn main() {
  // Even shares take the most bits.
  even = List.filled_by(max_block_events, i => Event.all[Int(splitmix.mix(u64(i)) % 3)])

  var rarest = List.filled(max_block_events, Event.reflect)
  rarest[0] = :absorb
  rarest[max_block_events - 1] = :scatter

  // The rare events all come together, so the decoder can't take its fast path through them.
  var clumped = List.filled(max_block_events, Event.scatter)
  clumped[..1 << 20].fill(:absorb)

  sole = List.filled(max_block_events, Event.absorb)
  samples = [even, rarest, clumped, sole]
  survived =
    parallel.map(samples, events => photons.decode_block(photons.encode_block(events)) == events)
  if survived.has(false) { panic("a block came back changed: {survived}") }

  var events = samples.flatten()
  events.extend([:scatter, :absorb, :reflect])
  check_recording(events, max_block_events)
  check_recording(events, 5_000_001)
  check_join(even)

  for photon in samples {
    check_photons(Photons.of([[:scatter], photon, [:absorb]]), 1 << 20, 3)
  }

  // The most photons that a block can have, and then ends that take the most bits.
  singles = List<Size>.filled_by(max_block_events + 1, at => at)
  check_photons(Photons.from_bounds(even, singles), max_block_events, 1)
  tossed = singles.filter(at => at % max_block_events == 0 or splitmix.mix(u64(at)) >> 63 == 0)
  check_photons(Photons.from_bounds(even, tossed), max_block_events, 1)
}

fn check_recording(events: [Event], block_events: photons.BlockEvents) {
  var recorder = Recorder(block_events), bytes = List<u8>()
  for piece in events.chunks(7_000_003) { bytes.append(recorder.add(piece)) }
  bytes.append(recorder.finish())
  if bytes != photons.encode(events, block_events) { panic("the Recorder and encode differ") }
  if photons.decode(bytes) != events { panic("decode gave other events") }
  if Pieces(bytes, 65_536).play() != (Played { visited: copy events }) {
    panic("play gave other events")
  }
}

// The largest block is joined between two of the smallest.
fn check_join(events: [Event]) {
  (small, large) = (photons.encode([:absorb]), photons.encode(events, max_block_events))
  var parts = [small.chunks(1), large.chunks(1), small.chunks(1)], whole = List<u8>()
  photons.join_pieces(3, part => copy (try parts[part].next()), bytes => whole.extend(bytes))
  if whole != photons.join([small, large, small]) { panic("join_pieces differs from join") }

  visited = [Event.absorb] + events + [Event.absorb]
  if Pieces(whole, 65_536).play() != (Played { visited }) { panic("the join has other events") }

  // Cutting the last block leaves the other two to be rescued.
  rescued = Pieces(whole[..whole.size - 6], 1).rescue().written
  if rescued != photons.join([small, large]) { panic("other blocks were rescued") }
}

fn check_photons(given: Photons, block_events: photons.BlockEvents, block_count: Int) {
  var recorder = PhotonRecorder(block_events), bytes = List<u8>()
  for number in 0..given.count() { bytes.append(recorder.add(given.at(number))) }
  bytes.append(recorder.finish())
  if bytes != photons.encode_photons(given, block_events) { panic("the photon recordings differ") }
  if photons.split_blocks(bytes).size != block_count { panic("there aren't {block_count} blocks") }
  if photons.decode_photons(bytes) != given { panic("decode_photons gave other photons") }
  if photons.decode(bytes) != given.events { panic("decode gave other events than the photons'") }
  if Pieces(bytes, 65_536).play_photons() != (Played { visited: given }) {
    panic("play_photons gave other photons")
  }
}
