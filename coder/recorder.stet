// Makes a recording from events that come a few or many at a time.

part proofs/recorder

import ./batches { batch_blocks, max_batch_events }
import ./block_writer { BlockWriter, bytes_are_its_blocks, contents_of }
import ./cutting { joined }
import ./events { Event }
import ./in_memory
import ./meaning { are_blocks_of_events, events_in, is_recording }
import ./packed { Packed }
import ./recording { BlockEvents, default_block_events }

// Events that come a few at a time are gathered in a tray of this size, and handled together.
const tray_size = 8192

type TrayCount = Int where 0 <= it <= tray_size

pub unique type Recorder {
  block_events: BlockEvents,
  batch_events: Size,
  writer: BlockWriter,

  // The batch so far has `held` events, in these blocks. Any later blocks are empty, for reuse.
  blocks: List<Packed>,
  held: Size,

  // The first `gathered` of these come after the held ones. There are at most `tray_limit`,
  // and `add` may leave up to three of junk after them.
  tray: [Event; tray_size + 3],
  gathered: TrayCount,
  tray_limit: TrayCount,
}
  // Its memory doesn't grow with the length of the recording.
  claim @gathered <= @tray_limit and @held + @tray_limit < @batch_events <= 1 << 24
  claim @batch_events % @block_events == 0
  claim are_within(@blocks, @block_events, @batch_events)

  // The blocks are filled in order.
  claim are_filled(@blocks, @block_events, @held)

// All the events that it has been given, and all the bytes that it has returned.
pub spec fn Recorder.events(self) -> [Event] {
  @writer.events + contents_of(@blocks) + @tray[..@gathered]
}

pub spec fn Recorder.bytes(self) -> [u8] { @writer.bytes }

spec fn are_within(blocks: [Packed], block_events: Int, batch_events: Int) -> Bool {
  blocks.size * block_events <= batch_events
    and every block in blocks { block.size <= block_events }
}

pub fn Recorder.new(block_events: BlockEvents = default_block_events) -> Recorder {
  claim result.events() == [] and result.bytes() == []

  batch_events = min(batch_blocks, max_batch_events / block_events) * block_events
  Recorder {
    block_events,
    batch_events,
    writer: BlockWriter(),
    blocks: [],
    held: 0,
    tray: [:scatter; tray_size + 3],
    gathered: 0,
    tray_limit: min(tray_size, batch_events - 1),
  }
}

// Returns the recording's next bytes. There are none until it has enough events to keep several
// cores busy, and then it encodes every whole block.
pub inline fn Recorder.add(edit self, events: [Event]) -> List<u8> {
  claim @events() == (old self).events() + events and @bytes() == (old self).bytes() + result

  // This much is inlined, since a simulation may call it for each photon.
  (at, size) = (@gathered, events.size)
  if ((size - 1) & ~3) != 0 or at + size > @tray_limit { return @add_any(events) }

  // For any size from one to four, these indexes are 0, 1, 2 and 3 as far as there are events, and
  // in range after that. A loop would have a branch that can't be predicted.
  edit slots = @tray[at..at + 4]
  slots[0] = events[0]
  slots[1] = events[(size + 2) / 4]
  slots[2] = events[(size - 1) & 2]
  slots[3] = events[size - 1]
  @gathered = at + size

  // Whichever size it is, the junk falls after the events.
  prove @tray[..@gathered] == (old @tray)[..at] + events by { cases size }
  []
}

fn Recorder.add_any(edit self, events: [Event]) -> List<u8> {
  claim @events() == (old self).events() + events and @bytes() == (old self).bytes() + result

  end = @gathered + events.size
  if end > @tray_limit { return @add_past_tray(events) }
  @tray[@gathered..end].copy_from(events)
  @gathered = end
  []
}

fn Recorder.add_past_tray(edit self, events: [Event]) -> List<u8> {
  claim @events() == (old self).events() + events and @bytes() == (old self).bytes() + result

  hold(@tray[..@gathered], @block_events, edit @blocks, edit @held)
  @gathered = 0
  var bytes = List<u8>(), start = 0
  if @held + events.size >= @batch_events {
    // Only the events that complete a block, or that are left over, have to be held.
    shortfall = @held.round_up(@block_events) - @held
    start = events.size - (events.size - shortfall) % @block_events
    hold(events[..shortfall], @block_events, edit @blocks, edit @held)
    unpacked = in_memory.cut_for_blocks(events[shortfall..start], @block_events)
    bytes = write(edit @writer, @block_events, edit @blocks, edit @held, unpacked)
  }

  hold(events[start..], @block_events, edit @blocks, edit @held)
  @tray_limit = min(tray_size, @batch_events - 1 - @held)
  bytes
}

fn hold(events: [Event], block_events: BlockEvents, edit blocks: List<Packed>, edit held: Size) {
  proved require are_filled(blocks, block_events, held), held + events.size <= max_batch_events
  claim held == old held + events.size and are_filled(blocks, block_events, held)
  claim contents_of(blocks) == contents_of(old blocks) + events
  claim blocks.size == (old blocks).size or (blocks.size - 1) * block_events < held
  claim never panics

  var done: Size = 0
  while done < events.size {
    invariant done <= events.size and held == old held + done
    invariant are_filled(blocks, block_events, held)
    invariant contents_of(blocks) == contents_of(old blocks) + events[..done]
    decreases events.size - done

    number = held / block_events
    if number == blocks.size { blocks.push(Packed(block_events)) }
    spec before = blocks
    piece = events[done..].first_items(block_events - blocks[number].size)
    blocks[number].extend(piece)
    proof open_block_is_extended(before, blocks, block_events, held, piece)
    held += piece.size
    done += piece.size
  }
}

// Encodes the held events, and then a block for each list of unpacked ones.
fn write(
  edit writer: BlockWriter,
  block_events: BlockEvents,
  edit blocks: List<Packed>,
  edit held: Size,
  unpacked: [[Event]],
) -> List<u8> {
  proved require are_filled(blocks, block_events, held)
  proved require every events in unpacked { events.size <= block_events }
  claim held == 0 and are_filled(blocks, block_events, 0) and blocks.size == (old blocks).size
  claim contents_of(blocks) == [] and writer.bytes == old writer.bytes + result
  claim writer.events == old writer.events + contents_of(old blocks) + joined(unpacked)

  count = held.ceil_div(block_events)
  proof later_blocks_are_empty(blocks, block_events, held, count)
  bytes = writer.held_and_blocks(edit blocks[..count], unpacked)
  proof empty_blocks_hold_nothing(blocks)
  held = 0
  bytes
}

// Returns all that it holds as whole blocks, with no end mark. Later events start a new block.
pub fn Recorder.flush(edit self) -> List<u8> {
  claim @events() == (old self).events() and @bytes() == (old self).bytes() + result
  claim are_blocks_of_events(@bytes(), @events())

  hold(@tray[..@gathered], @block_events, edit @blocks, edit @held)
  @gathered = 0
  bytes = write(edit @writer, @block_events, edit @blocks, edit @held, [])
  @tray_limit = min(tray_size, @batch_events - 1)
  proof bytes_are_its_blocks(@writer)
  bytes
}

// Returns the rest of the recording. Without it, the recording is refused as cut short.
pub fn Recorder.finish(take self) -> List<u8> {
  claim is_recording(@bytes() + result) and events_in(@bytes() + result) == @events()

  blocks = @flush()
  blocks + @writer.end_mark()
}
