// Makes a recording from events that come a few or many at a time.

import ./events { Event }
import ./recording { BlockEvents, Writer, batch_blocks, default_block_events, max_batch_events }

pub unique type Recorder {
  block_events: BlockEvents,
  batch_events: Size,
  writer: Writer,
  pending: List<Event>,
}
  // Its memory doesn't grow with the length of the recording.
  claim @pending.size < @batch_events <= 1 << 24
  claim @batch_events % @block_events == 0

pub fn Recorder.new(block_events: BlockEvents = default_block_events) -> Recorder {
  batch_events = min(batch_blocks, max_batch_events / block_events) * block_events
  Recorder { block_events, batch_events, writer: Writer(), pending: [] }
}

// Returns the recording's next bytes. There are none until it has enough events to keep several
// cores busy, and then it encodes every whole block.
pub inline fn Recorder.add(edit self, events: [Event]) -> List<u8> {
  // This much is inlined, since a simulation may call it for each photon.
  if @pending.size + events.size >= @batch_events { return @encode_batch(events) }
  @pending.extend(events)
  []
}

fn Recorder.encode_batch(edit self, events: [Event]) -> List<u8> {
  require @pending.size + events.size >= @batch_events

  // Only the events that complete a block, or that are left over, have to be copied.
  shortfall = @pending.size.round_up(@block_events) - @pending.size
  end = events.size - (events.size - shortfall) % @block_events
  @pending.extend(events[..shortfall])
  parts =
    @pending.chunks(@block_events).list() + events[shortfall..end].chunks(@block_events).list()
  bytes = @writer.blocks(parts)
  @pending.clear()
  @pending.extend(events[end..])
  bytes
}

// Returns the rest of the recording. Without it, the recording is refused as cut short.
pub fn Recorder.finish(take self) -> List<u8> {
  blocks = @writer.blocks(@pending.chunks(@block_events).list())
  blocks + @writer.end_mark()
}
