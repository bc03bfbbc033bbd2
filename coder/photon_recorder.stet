// Makes a photon recording from whole photons that come one or many at a time.

import ./batches { batch_blocks, max_batch_events }
import ./block_writer { BlockWriter, bytes_are_its_blocks }
import ./events { Event, max_block_events }
import ./marks { Marked, Marker }
import ./meaning {
  are_blocks_of_photons, are_photon_blocks, is_photon_recording, photons_in, photons_of_all,
}
import ./photon_list { Photons }
import ./recording { BlockEvents, default_block_events }

pub unique type PhotonRecorder {
  block_events: BlockEvents,
  writer: BlockWriter,

  // The full blocks that wait to be encoded together, and the one that's being filled.
  batch: List<Marked>,
  open: Marker,
}
  // Its memory doesn't grow with the length of the recording.
  claim @batch.size < 16 and @batch.sum(marked => Int(marked.events.size)) < 1 << 24
  claim are_photon_blocks(@writer.written)

// All the photons that it has been given, and all the bytes that it has returned.
pub spec fn PhotonRecorder.photons(self) -> [[Event]] {
  photons_of_all(@writer.written) + @batch.flat_map(marked => marked.photons()) + @open.photons
}

pub spec fn PhotonRecorder.bytes(self) -> [u8] { @writer.bytes }

pub fn PhotonRecorder.new(block_events: BlockEvents = default_block_events) -> PhotonRecorder {
  claim result.photons() == [] and result.bytes() == []

  PhotonRecorder { block_events, writer: BlockWriter(), batch: [], open: Marker() }
}

// Takes one photon's events, and returns the recording's next bytes. There are none until it has
// enough blocks to keep several cores busy.
pub inline fn PhotonRecorder.add(edit self, photon: [Event]) -> List<u8> {
  require 1 <= photon.size <= max_block_events
  claim @photons() == (old self).photons() + [photon] and @bytes() == (old self).bytes() + result

  // An empty block takes any photon. If that's too long for it, the next one won't fit.
  is_full = @open.size > 0 and @open.size + photon.size > @block_events
  bytes = if is_full { @close_block() } else { List<u8>() }
  @open.add(photon)
  bytes
}

// The same, for any number of photons.
pub fn PhotonRecorder.add_all(edit self, photons: Photons) -> List<u8> {
  claim @photons() == (old self).photons() + photons.lists()
  claim @bytes() == (old self).bytes() + result

  var bytes = List<u8>(), done: Size = 0
  while done < photons.count() {
    invariant @photons() == (old self).photons() + photons.lists()[..done]
    decreases photons.count() - done

    // One photon may start a block, and then all that still fit are copied together.
    bytes.append(@add(photons.at(done)))
    start = done + 1
    limit = photons.bounds[start] + @block_events - @open.size
    done = start + photons.bounds[start + 1..].partition_point(bound => bound <= limit)
    @open.add_all(photons, start, done)
  }

  bytes
}

fn PhotonRecorder.close_block(edit self) -> List<u8> {
  proved require @open.size > 0
  claim @photons() == (old self).photons() and @bytes() == (old self).bytes() + result
  claim @open.size == 0

  @batch.push(@open.take_block())
  held = @batch.sum(marked => Int(marked.events.size))
  if @batch.size < batch_blocks and held + @block_events <= max_batch_events { return [] }
  @writer.photon_blocks(@batch.take())
}

// Returns all that it holds as whole blocks, with no end mark. Later photons start a new block.
pub fn PhotonRecorder.flush(edit self) -> List<u8> {
  claim @photons() == (old self).photons() and @bytes() == (old self).bytes() + result
  claim are_blocks_of_photons(@bytes(), @photons())

  var batch = @batch.take()
  if @open.size > 0 { batch.push(@open.take_block()) }
  bytes = @writer.photon_blocks(batch)
  proof bytes_are_its_blocks(@writer)
  bytes
}

// Returns the rest of the recording. Without it, the recording is refused as cut short.
pub fn PhotonRecorder.finish(take self) -> List<u8> {
  claim is_photon_recording(@bytes() + result) and photons_in(@bytes() + result) == @photons()

  blocks = @flush()
  proof bytes_are_its_blocks(@writer)
  blocks + @writer.end_mark()
}

pub fn encode(photons: Photons, block_events: BlockEvents) -> List<u8> {
  claim is_photon_recording(result) and photons_in(result) == photons.lists()

  var recorder = PhotonRecorder(block_events)
  blocks = recorder.add_all(photons)
  blocks + recorder.finish()
}
