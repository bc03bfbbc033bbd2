// Makes a photon recording from whole photons that come one or many at a time.

import ./events { Event, max_block_events }
import ./marks { Marked, Marker }
import ./photon_list { Photons }
import ./recording { BlockEvents, Writer, batch_blocks, default_block_events, max_batch_events }

pub unique type PhotonRecorder {
  block_events: BlockEvents,
  writer: Writer,

  // The full blocks that wait to be encoded together, and the one that's being filled.
  batch: List<Marked>,
  open: Marker,
}

pub fn PhotonRecorder.new(block_events: BlockEvents = default_block_events) -> PhotonRecorder {
  PhotonRecorder { block_events, writer: Writer(), batch: [], open: Marker() }
}

// Takes one photon's events, and returns the recording's next bytes. There are none until it has
// enough blocks to keep several cores busy.
pub inline fn PhotonRecorder.add(edit self, photon: [Event]) -> List<u8> {
  require 1 <= photon.size <= max_block_events

  // An empty block takes any photon. If that's too long for it, the next one won't fit.
  is_full = @open.size > 0 and @open.size + photon.size > @block_events
  bytes = if is_full { @close_block() } else { List<u8>() }
  @open.add(photon)
  bytes
}

// The same, for any number of photons.
pub fn PhotonRecorder.add_all(edit self, photons: Photons) -> List<u8> {
  var bytes = List<u8>(), done: Size = 0
  while done < photons.count() {
    // One photon may start a block, and then all that still fit are copied together.
    bytes.append(@add(photons.at(done)))
    start = done + 1
    limit = photons.bounds[start] + @block_events - @open.size
    done = start + photons.bounds[start + 1..].partition_point(bound => bound <= limit)
    @open.add_all(photons, start, done)
  }

  bytes
}

fn PhotonRecorder.close_block(edit self) -> List<u8> {
  @batch.push(@open.take_block())
  held = @batch.sum(marked => Int(marked.events.size))
  if @batch.size < batch_blocks and held + @block_events <= max_batch_events { return [] }
  @writer.photon_blocks(@batch.take())
}

// Returns the rest of the recording. Without it, the recording is refused as cut short.
pub fn PhotonRecorder.finish(take self) -> List<u8> {
  var batch = @batch.take()
  if @open.size > 0 { batch.push(@open.take_block()) }
  blocks = @writer.photon_blocks(batch)
  blocks + @writer.end_mark()
}

pub fn encode(photons: Photons, block_events: BlockEvents) -> List<u8> {
  var recorder = PhotonRecorder(block_events)
  blocks = recorder.add_all(photons)
  blocks + recorder.finish()
}
