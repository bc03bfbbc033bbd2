// A block has all that's needed to decode its events. Its numbers are little-endian.
//
//   1 byte       the letter B
//   4 bytes      the size of the whole block
//   4 bytes      how many events it has, up to 2^24
//   3 × 2 bytes  the slots of scatter, absorb and reflect, which add up to 4096
//   any size     the bit stream (see bit_stream.stet), unless one kind has every slot
//   4 bytes      the CRC-32 of all of the above

import crc
import ./bit_stream
import ./decoder
import ./encoder
import ./events { Event, EventCount, max_block_events }
import ./meaning {
  block_events, event_count_of, event_of, is_block, is_well_formed, shares_of, size_of,
  sole_event_fills_the_block, stream_fills_the_block,
}
import ./packed { Packed }
import ./plan { Plan, decoding_undoes_the_plan }
import ./shares { Shares, normalise }
import ./tables

const tag: u8 = 'B'
const size_at = 1
const event_count_at = 5
const slots_at = 9
const header_size = 15
pub const checksum_size = 4

// No block is larger than this, which is about 25 MB.
pub const max_size = header_size + bit_stream.max_size(max_block_events) + checksum_size

// Why some bytes were refused. Only a recording can have the wrong blocks.
pub type Problem =
  | cut_short
  | bad_header
  | bad_checksum
  | bad_bit_stream
  | trailing_bytes
  | wrong_blocks

Problem is Shown {
  fn text(self) -> Text {
    match self {
      :cut_short => "the data is cut short"
      :bad_header => "a block has an impossible header"
      :bad_checksum => "a block fails its checksum"
      :bad_bit_stream => "a block's bit stream doesn't match its header"
      :trailing_bytes => "there's more data after the end"
      :wrong_blocks => "the end mark shows that blocks are missing, added or out of order"
    }
  }
}

pub fn encode(events: [Event]) -> List<u8> {
  require events.size <= max_block_events
  claim is_block(result) and block_events(result) == events
  claim has_slots_for(result, events)
  claim never panics

  var bytes = encode_packed(Packed.of(events))
  bytes.shrink_to_fit()
  bytes
}

// The block's bytes take over the events' storage, which nearly always has room for them.
pub fn encode_packed(take events: Packed) -> List<u8> {
  claim is_block(result) and block_events(result) == events.contents
  claim has_slots_for(result, events.contents)
  claim never panics

  spec contents = events.contents
  (size, counts) = (events.size, events.counts())
  shares = normalise(counts)

  // Any event that occurs was counted, so it has a slot.
  prove every event in contents { shares.slots[Int(event)] > 0 }

  if shares.sole_event() is not none {
    bytes = framed(size, shares, [], events.into_buffer())

    // A kind that has every slot is the only one that occurs, so the header says it all.
    proof sole_event_fills_the_block(bytes, shares, contents)
    return bytes
  }

  writer = encoder.encode(events, counts, shares, encoder.best_pace(shares, size))
  stream = writer.stream()
  proof decoding_undoes_the_plan(
    Plan { encoding: tables.encoding(shares), events: contents },
    shares,
    stream,
  )
  bytes = framed(size, shares, stream, events.into_buffer())
  proof stream_fills_the_block(bytes, shares, contents)
  bytes
}

pub spec fn has_slots_for(bytes: [u8], events: [Event]) -> Bool {
  shares_of(bytes) is some(shares) and every event in events { shares.slots[Int(event)] > 0 }
}

// Puts a header before a bit stream and a checksum after it, in an empty buffer.
fn framed(
  event_count: EventCount,
  shares: Shares,
  stream: [u8],
  take buffer: List<u8>,
) -> List<u8> {
  proved require buffer.is_empty(), stream.size <= max_size
  claim meaning.is_intact(result) and result[0] == 'B' and result[15..result.size - 4] == stream
  claim event_count_of(result) == event_count and shares_of(result) == shares
  claim never panics

  [scatters, absorbs, reflects] = shares.slots
  buffer.push(tag)
  buffer.put_le32(u32(header_size + stream.size + checksum_size))
  buffer.put_le32(u32(event_count))
  buffer.put_le16(u16(scatters))
  buffer.put_le16(u16(absorbs))
  buffer.put_le16(u16(reflects))
  buffer.extend(stream)
  buffer.put_le32(crc.crc32(0, buffer))
  buffer
}

// Decodes bytes that are exactly one block.
pub fn decode(bytes: [u8]) -> List<Event> fails Problem {
  claim succeeds == is_block(bytes)
  claim if succeeds { result == block_events(bytes) }
  claim never panics
  claim terminates

  proof unfold is_block(bytes)
  block = read(bytes)
  if block.size < bytes.size { fail :trailing_bytes }
  var events = List<Event>()
  events.reserve_exact(block.event_count)
  block.decode((_start, tile) => {
    invariant _start <= block.event_count and events == block_events(block.bytes)[.._start]

    events.extend(tile)
  })

  events
}

// A block whose header and checksum have been checked.
pub type Block {
  pub readonly size: Size,
  pub readonly event_count: EventCount,
  shares: Shares,
  padded_stream: List<u8>,
  pub readonly bytes: ProofOnly<List<u8>>,
}
  claim is_well_formed(@bytes) and @size == @bytes.size and @event_count == event_count_of(@bytes)
  claim shares_of(@bytes) == @shares and @padded_stream == @bytes[15..@size - 4] + [u8(0); 8]

// Reads the block that the input starts with.
pub fn read(input: [u8]) -> Block fails Problem {
  spec size_said = size_of(input)

  claim succeeds == (size_said <= input.size and is_well_formed(input[..size_said]))
  claim if succeeds {
    result.size == size_said and result.bytes == input[..size_said]
  }

  // Any other refusal would stand whatever came next.
  claim if fails and not fails :cut_short {
    every longer: List<u8> {
      not (input.is_prefix_of(longer) and meaning.starts_with_block(longer))
    }
  }

  // A reader is never left waiting for more than one block.
  claim if fails :cut_short { input.size < max_size }
  claim never panics

  if input.first() is some(first) and first != tag { fail :bad_header }
  if input.size < header_size { fail :cut_short }

  size = Int(input.load_le32(size_at))
  event_count = EventCount.of(Int(input.load_le32(event_count_at))) else fail :bad_header
  shares = Shares.of(
    input.load_le16(slots_at),
    input.load_le16(slots_at + 2),
    input.load_le16(slots_at + 4),
  ) else fail :bad_header

  // Without this, a damaged size could have a reader wait for gigabytes of one block.
  stream_size = size - header_size - checksum_size
  max_stream_size = if shares.sole_event() is none { bit_stream.max_size(event_count) } else { 0 }
  if stream_size < 0 or stream_size > max_stream_size { fail :bad_header }

  if input.size < size { fail :cut_short }
  end = size - checksum_size
  if input.load_le32(end) != crc.crc32(0, input[..end]) { fail :bad_checksum }
  padded_stream = bit_stream.padded(input[header_size..end])
  Block { size, event_count, shares, padded_stream, bytes: proof_only(input[..size]) }
}

pub fn Block.decode_into(self, edit events: [Event]) fails Problem {
  require events.size == @event_count
  claim succeeds == is_block(@bytes)
  claim if succeeds { events == block_events(@bytes) }
  claim never panics
  claim terminates

  @decode((start, tile) => {
    invariant start <= @event_count and events[..start] == block_events(@bytes)[..start]

    events[start..start + tile.size].copy_from(tile)
  })
}

pub fn Block.decode_packed(self, edit events: Packed) fails Problem {
  claim succeeds == is_block(@bytes)
  claim if succeeds { events.contents == block_events(@bytes) }
  claim never panics

  events.clear()
  @decode((start, tile) => {
    invariant start <= @event_count and events.contents == block_events(@bytes)[..start]

    // The claims above rule this out. But `stet add` doesn't use them to show that the tile fits.
    if events.size != start { panic("tiles come in order") }
    events.extend(tile)
  })
}

// Calls visit with the events in order, a few thousand at a time, and with where those start. If
// this fails, they mean nothing.
fn Block.decode(self, visit: fn(Int, [Event])) fails Problem {
  claim succeeds == is_block(@bytes)

  proof unfold is_block(@bytes)
  proof unfold block_events(@bytes)
  prove every i in 0..@event_count { block_events(@bytes)[i] == event_of(@bytes, i) }
  if @shares.sole_event() is some(event) {
    tile = [event; bit_stream.tile_events]
    var start: EventCount = 0
    while start < @event_count {
      count = min(tile.size, @event_count - start)
      visit(start, tile[..count])
      start += count
    }
  } else {
    pace = decoder.best_pace(@shares, @event_count)
    if not decoder.decode(@padded_stream, @shares, @event_count, pace, visit) {
      fail :bad_bit_stream
    }
  }
}
