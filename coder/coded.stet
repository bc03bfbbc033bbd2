// Some events as a block keeps them: their shares of the table, and their bit stream.

import ./bit_stream { spare_bytes }
import ./decoder
import ./encoder
import ./events { Event, EventCount, max_block_events }
import ./packed { Packed }
import ./plan { Plan, decoding_undoes_the_plan }
import ./shares { Shares, SlotCount, normalise }
import ./stream { Coding }
import ./tables

// If one kind has every slot, the stream is empty.
pub type Coded { pub readonly shares: Shares, padded_stream: List<u8> }
  where padded_stream.size >= spare_bytes
  claim @padded_stream == @padded_stream[..@padded_stream.size - 8] + [u8(0); 8]

pub fn Coded.new(shares: Shares, stream: [u8]) -> Coded {
  claim result.shares == shares and result.stream() == stream

  Coded { shares, padded_stream: bit_stream.padded(stream) }
}

pub fn Coded.stream(self) -> [u8] { @padded_stream[..@padded_stream.size - spare_bytes] }
pub spec fn Coded.coding(self) -> Coding { Coding { shares: @shares, stream: @stream() } }

// The most bytes that the stream of so many events can take.
pub fn max_stream_size(shares: Shares, size: EventCount) -> Int {
  if shares.sole_event() is none { bit_stream.max_size(size) } else { 0 }
}

pub fn Coded.of(events: Packed) -> Coded {
  claim result.coding().stands_for(events.contents)
  claim every event in events.contents { result.shares.slots[Int(event)] > 0 }
  claim if result.shares.sole_event() is not none { result.stream().is_empty() }
  claim if not events.contents.has(:reflect) { result.shares.slots[2] == 0 }

  // That's under 6 bits an event.
  claim 32 * (result.stream().size - 7) <= 23 * events.size
  claim never panics

  counts = events.counts()
  shares = normalise(counts)
  proof packed.kinds_add_up(events.contents)

  // Any event that occurs was counted, so it has a slot.
  prove every event in events.contents { shares.slots[Int(event)] > 0 }

  // A kind that has every slot is the only one that occurs, so the shares say it all.
  if shares.sole_event() is not none { return Coded(shares, []) }

  writer = encoder.encode(events, counts, shares, encoder.best_pace(shares, events.size))
  stream = writer.stream()
  proof decoding_undoes_the_plan(
    Plan { encoding: tables.encoding(shares), events: events.contents },
    shares,
    stream,
  )
  proof wide_moves_are_rare(counts[0], shares.slots[0], events.size)
  proof wide_moves_are_rare(counts[1], shares.slots[1], events.size)
  proof wide_moves_are_rare(counts[2], shares.slots[2], events.size)
  Coded(shares, stream)
}

// A kind whose moves can shed over 4 bits has about a sixteenth of the events at most.
proof fn wide_moves_are_rare(count: EventCount, slots: SlotCount, all: EventCount) {
  require count * 4096 <= (slots + 2) * all
  claim 12 * count * tables.widest(slots) <= 48 * count + 7 * all
}

// Calls visit with the events in order, a few thousand at a time, and with where those start.
// Returns whether it has exactly so many. If not, they mean nothing.
fn Coded.decode(self, size: EventCount, visit: fn(Int, [Event])) -> Bool {
  claim result == @coding().has_exactly(size)

  if @shares.sole_event() is some(event) {
    tile = [event; bit_stream.decoder_tile_events]
    var start: EventCount = 0
    while start < size {
      count = min(tile.size, size - start)
      visit(start, tile[..count])
      start += count
    }

    return true
  }

  decoder.decode(@padded_stream, @shares, size, decoder.best_pace(@shares, size), visit)
}

pub fn Coded.decode_list(self, size: EventCount) -> List<Event>? {
  spec wanted = @coding().events(size)

  claim (result is not none) == @coding().has_exactly(size)
  claim if result is some(events) { events == wanted }
  claim never panics
  claim terminates

  var events = List<Event>()
  events.reserve_exact(size)
  is_sound = @decode(size, (_start, tile) => {
    invariant _start <= size and events == wanted[.._start]

    events.extend(tile)
  })

  if is_sound { events } else { none }
}

pub fn Coded.decode_into(self, edit events: [Event]) -> Bool {
  spec wanted = @coding().events(events.size)

  require events.size <= max_block_events
  claim result == @coding().has_exactly(events.size)
  claim if result { events == wanted }
  claim never panics
  claim terminates

  @decode(events.size, (start, tile) => {
    invariant start <= events.size and events[..start] == wanted[..start]

    events[start..start + tile.size].copy_from(tile)
  })
}

pub fn Coded.decode_packed(self, size: EventCount, edit events: Packed) -> Bool {
  spec wanted = @coding().events(size)

  claim result == @coding().has_exactly(size)
  claim if result { events.contents == wanted }
  claim never panics
  claim terminates

  events.clear()
  @decode(size, (start, tile) => {
    invariant start <= size and events.contents == wanted[..start]

    // The claims above rule this out. But `stet add` doesn't use them to show that the tile fits.
    if events.size != start { panic("tiles come in order") }
    events.extend(tile)
  })
}
