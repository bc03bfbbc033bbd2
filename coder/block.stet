// A block has all that's needed to decode its events. Its numbers are little-endian.
//
//   1 byte       the letter B, or P for a photon block, which has whole photons and their ends
//   4 bytes      the size of the whole block
//   4 bytes      how many events it has, up to 2^24
//   3 × 2 bytes  the slots of scatter, absorb and reflect, which add up to 4096
//   any size     in a photon block, where its photons end (see ends.stet)
//   any size     the bit stream (see bit_stream.stet), unless one kind has every slot
//   4 bytes      the CRC-32 of all of the above

import crc
import ./bit_stream
import ./coded { Coded, max_stream_size }
import ./ends as ending { Ends }
import ./events { Event, EventCount, max_block_events }
import ./marking { are_possible_ends, ends_size, marking_of }
import ./marks { Marked, Room }
import ./meaning {
  block_events, block_photons, coding_of, ends_of, event_count_of, has_ends, is_block,
  is_photon_block, is_well_formed, photon_count_of, shares_of, size_of,
}
import ./packed { Packed }
import ./photon_list { Photons }
import ./shares { Shares }
import ./stream { is_possible_size }

const event_tag: u8 = 'B'
const photon_tag: u8 = 'P'
const size_at = 1
const event_count_at = 5
const slots_at = 9
const header_size = 15
pub const checksum_size = 4

// No block is larger than this, which is about 25 MB. It allows 12 bits an event, and the encoder
// needs under 6, so there's room for the ends too.
pub const max_size = header_size + bit_stream.max_size(max_block_events) + checksum_size

// Why some bytes were refused. Only a recording can have the wrong blocks.
pub type Problem =
  | cut_short
  | bad_header
  | bad_checksum
  | bad_bit_stream
  | trailing_bytes
  | wrong_blocks
  | no_photon_ends

Problem is Shown {
  fn text(self) -> Text {
    match self {
      :cut_short => "the data is cut short"
      :bad_header => "a block has an impossible header"
      :bad_checksum => "a block fails its checksum"
      :bad_bit_stream => "a block's bit stream doesn't match its header"
      :trailing_bytes => "there's more data after the end"
      :wrong_blocks => "the end mark shows that blocks are missing, added or out of order"
      :no_photon_ends => "a block has no photon ends"
    }
  }
}

pub fn encode(events: [Event]) -> List<u8> {
  require events.size <= max_block_events
  claim is_block(result) and block_events(result) == events
  claim has_slots_for(result, events)
  claim never panics

  var bytes = encode_packed(Packed.of(events))
  bytes.shrink_to_fit()
  bytes
}

// The block's bytes take over the events' storage, which nearly always has room for them.
pub fn encode_packed(take events: Packed) -> List<u8> {
  claim is_block(result) and block_events(result) == events.contents
  claim has_slots_for(result, events.contents)
  claim never panics

  (size, coded) = (events.size, Coded.of(events))
  framed(size, coded, [], events.into_buffer())
}

pub fn encode_marked(marked: Marked) -> List<u8> {
  claim is_photon_block(result) and block_photons(result) == marked.photons()

  (coded, ends) = (Coded.of(marked.events), ending.encode(marked))
  bytes = framed(marked.events.size, coded, ends, [])
  proof unfold is_block(bytes)
  proof unfold block_events(bytes)
  proof unfold block_photons(bytes)
  bytes
}

pub spec fn has_slots_for(bytes: [u8], events: [Event]) -> Bool {
  shares_of(bytes) is some(shares) and every event in events { shares.slots[Int(event)] > 0 }
}

// Puts a header before any ends and a bit stream, and a checksum after them, in an empty buffer.
fn framed(event_count: EventCount, coded: Coded, ends: [u8], take buffer: List<u8>) -> List<u8> {
  proved require buffer.is_empty(), 19 + ends.size + coded.stream().size <= max_size
  proved require is_possible_size(coded.stream().size, coded.shares, event_count)
  proved require ends.is_empty()
    or (are_possible_ends(ends, event_count) and ends.size == ends_size(ends))
  claim is_well_formed(result) and result[0] == if ends.is_empty() { 'B' } else { 'P' }
  claim ends_of(result) == ends and coding_of(result) == coded.coding()
  claim event_count_of(result) == event_count and shares_of(result) == coded.shares
  claim never panics

  stream = coded.stream()
  [scatters, absorbs, reflects] = coded.shares.slots
  buffer.push(if ends.is_empty() { event_tag } else { photon_tag })
  buffer.put_le32(u32(header_size + ends.size + stream.size + checksum_size))
  buffer.put_le32(u32(event_count))
  buffer.put_le16(u16(scatters))
  buffer.put_le16(u16(absorbs))
  buffer.put_le16(u16(reflects))
  buffer.extend(ends)
  buffer.extend(stream)
  buffer.put_le32(crc.crc32(0, buffer))
  prove meaning.is_intact(buffer)
    and shares_of(buffer) == coded.shares
    and event_count_of(buffer) == event_count
  prove buffer[15..15 + ends.size] == ends and buffer[15 + ends.size..buffer.size - 4] == stream
  proof if not ends.is_empty() {
    marking.only_the_header_counts(ends, buffer[15..], event_count)
  }

  buffer
}

// Decodes bytes that are exactly one block.
pub fn decode(bytes: [u8]) -> List<Event> fails Problem {
  claim succeeds == is_block(bytes)
  claim if succeeds { result == block_events(bytes) }
  claim never panics
  claim terminates

  proof unfold is_block(bytes)
  block = read(bytes)
  if block.size < bytes.size { fail :trailing_bytes }
  block.coded.decode_list(block.event_count) else fail :bad_bit_stream
}

// Decodes a block that has been checked, into a place for just its events.
pub fn decode_into(bytes: [u8], edit events: [Event]) fails Problem {
  proved require is_well_formed(bytes), events.size == event_count_of(bytes)
  claim succeeds == is_block(bytes)
  claim if succeeds { events == block_events(bytes) }
  claim never panics
  claim terminates

  if not read(bytes).coded.decode_into(edit events) { fail :bad_bit_stream }
}

// Returns the size of the block that starts some input that has been checked.
pub fn stated_size(input: [u8]) -> Size {
  proved require meaning.starts_with_block(input)
  claim result == size_of(input)

  Int(input.load_le32(size_at))
}

// Takes a block that has been checked.
pub fn stated_event_count(bytes: [u8]) -> EventCount {
  proved require is_well_formed(bytes)
  claim result == event_count_of(bytes)

  Int(bytes.load_le32(event_count_at))
}

// Decodes bytes that are exactly one photon block.
pub fn decode_photons(bytes: [u8]) -> Photons fails Problem {
  claim succeeds == is_photon_block(bytes)
  claim if succeeds { result.lists() == block_photons(bytes) }

  proof if is_photon_block(bytes) { meaning.photons_fill_the_block(bytes) }
  block = read(bytes)
  if block.ends is none { fail :no_photon_ends }
  if block.size < bytes.size { fail :trailing_bytes }
  var photons = Photons()
  block.decode_marked(Room(block.event_count)).unpack(edit photons)
  photons
}

// A block whose header and checksum have been checked.
pub type Block {
  pub readonly size: Size,
  pub readonly event_count: EventCount,
  coded: Coded,
  ends: Ends?,
  pub readonly bytes: ProofOnly<List<u8>>,
}
  claim is_well_formed(@bytes) and @size == @bytes.size and @event_count == event_count_of(@bytes)
  claim coding_of(@bytes) == @coded.coding() and has_ends(@bytes) == (@ends is not none)
  claim if @ends is some(ends) {
    marking_of(ends_of(@bytes)) == ends.marking() and ends.photon_count == photon_count_of(@bytes)
  }

// Reads the block that the input starts with.
pub fn read(input: [u8]) -> Block fails Problem {
  spec size_said = size_of(input)

  claim succeeds == (size_said <= input.size and is_well_formed(input[..size_said]))
  claim if succeeds {
    result.size == size_said and result.bytes == input[..size_said]
  }

  // Any other refusal would stand whatever came next.
  claim if fails and not fails :cut_short {
    every longer: List<u8> {
      not (input.is_prefix_of(longer) and meaning.starts_with_block(longer))
    }
  }

  // A reader is never left waiting for more than one block.
  claim if fails :cut_short { input.size < max_size }
  claim never panics

  if input.first() is some(first) and first != event_tag and first != photon_tag {
    fail :bad_header
  }

  if input.size < header_size { fail :cut_short }

  size = Int(input.load_le32(size_at))
  event_count = EventCount.of(Int(input.load_le32(event_count_at))) else fail :bad_header
  shares = Shares.of(
    input.load_le16(slots_at),
    input.load_le16(slots_at + 2),
    input.load_le16(slots_at + 4),
  ) else fail :bad_header

  var ends_header: ending.Header? = none, stream_at = header_size
  if input[0] == photon_tag {
    if input.size < header_size + ending.header_size { fail :cut_short }
    header = ending.Header.read(input[header_size..], event_count) else fail :bad_header
    ends_header = header
    stream_at += header.ends_size()
  }

  // Without this, a damaged size could have a reader wait for gigabytes of one block.
  end = size - checksum_size
  if end < stream_at or end - stream_at > max_stream_size(shares, event_count) or size > max_size {
    fail :bad_header
  }

  if input.size < size { fail :cut_short }
  if input.load_le32(end) != crc.crc32(0, input[..end]) { fail :bad_checksum }
  coded = Coded(shares, input[stream_at..end])
  ends = ends_header.map(header => Ends.read(header, input[header_size..stream_at]))
  Block { size, event_count, coded, ends, bytes: proof_only(input[..size]) }
}

// Returns none if it isn't a photon block.
pub fn Block.photon_count(self) -> EventCount? {
  claim (result is not none) == has_ends(@bytes)
  claim if result is some(count) {
    count == photon_count_of(@bytes) and 1 <= count <= @event_count
  }

  @ends?.photon_count
}

pub fn Block.decode_marked(self, take room: Room) -> Marked fails Problem {
  claim succeeds == is_photon_block(@bytes)
  claim if succeeds { result.photons() == block_photons(@bytes) }

  ends = @ends else fail :no_photon_ends
  var events = take room.events
  @decode_packed(edit events)
  ends.mark(events, take room.marks) else fail :bad_bit_stream
}

pub fn Block.decode_packed(self, edit events: Packed) fails Problem {
  claim succeeds == is_block(@bytes)
  claim if succeeds { events.contents == block_events(@bytes) }
  claim never panics

  if not @coded.decode_packed(@event_count, edit events) { fail :bad_bit_stream }
}
