// A recording is any number of blocks, one after another, and then an end mark:
//
//   1 byte   the letter E
//   4 bytes  the seal: the CRC-32 of all the blocks' checksums in order, little-endian
//
// Blocks stand alone, so it's only the mark that shows if whole ones are missing or out of order.

part proofs/recording

import crc
import parallel
import ./block { Block, Problem }
import ./cutting { joined }
import ./events as counting { Event, EventCount, max_block_events }
import ./marks { Marked, Room }
import ./meaning {
  are_all_blocks, are_photon_blocks, begins, blocks_in, events_in, events_of_all, is_block,
  is_recording, is_sealed, photons_of_all, seal_after, starts_with_block, starts_with_end_mark,
}
import ./packed { Packed }
import ./photon_list { Photons }

const end_tag: u8 = 'E'
const end_size = 5

// An offset is a Size, so a recording can be read up to this many bytes, which is 72 petabytes.
pub const max_size = 1 << 56

pub type BlockEvents = Int where 1 <= it <= max_block_events

// At this size, building a block's tables takes about 5% of its time.
pub const default_block_events = 1 << 20

// A stream is coded a batch at a time, which is this many blocks, or fewer if they're large.
pub const batch_blocks = 16
pub const max_batch_events = 1 << 24

pub fn has_room_for(batch: [Found], found: Found) -> Bool {
  batch.size < batch_blocks
    and batch.sum(each => Int(each.block.event_count)) + found.block.event_count <= max_batch_events
}

// A reader that returns all that it decodes holds up to this many blocks, and decodes them
// together. Each may take several hundred bytes, however few events it has.
pub const max_held_blocks = 4096

// The offset is where the refused block, the end mark or the extra data starts.
pub data Damaged { offset: Size, problem: Problem }

Damaged is Shown {
  fn text(self) -> Text { "{@problem}, at byte {@offset}" }
}

pub data TooManyEvents { max_events: Size }

TooManyEvents is Shown {
  fn text(self) -> Text {
    "the recording has more events than max_events, which is {@max_events}"
  }
}

pub fn encode(events: [Event], block_events: BlockEvents) -> List<u8> {
  claim is_recording(result) and events_in(result) == events

  var writer = Writer()
  blocks = writer.blocks(parts_of(events, block_events))
  blocks + writer.end_mark()
}

// Cuts events into blocks.
pub fn parts_of(events: [Event], block_events: BlockEvents) -> List<[Event]> {
  claim joined(result) == events and every part in result { part.size <= block_events }

  var parts = List<[Event]>(), start: Size = 0
  while start < events.size {
    end = min(start + block_events, events.size)
    parts.push(events[start..end])
    start = end
  }

  parts
}

pub spec fn contents_of(blocks: [Packed]) -> [Event] { blocks.flat_map(packed => packed.contents) }

// Reads the input twice, so that it needn't keep every block until it knows that all are sound.
pub fn decode(input: [u8], max_events: Size) -> List<Event> fails Damaged | TooManyEvents {
  claim succeeds == (is_recording(input) and events_in(input).size <= max_events)
  claim if succeeds { result == events_in(input) }

  proof meaning.a_recording_is_its_blocks(input, 0)
  var events = List.filled(count_events(input, max_events), Event.scatter)
  proof meaning.blocks_fill_the_recording(input, 0)
  var offset: Size = 0, done: Size = 0
  while offset + end_size < input.size {
    spec left = blocks_in(input[offset..])

    invariant is_recording(input) == are_all_blocks(left)
    invariant events_in(input) == events[..done] + events_of_all(left)
    decreases input.size - offset

    spans = spans_from(input, edit offset)
    done += decode_spans(spans, edit events[done..])
  }

  events
}

// Checks all but the bit streams, and keeps no block. Damage is refused whatever the limit is.
fn count_events(input: [u8], max_events: Size) -> Size fails Damaged | TooManyEvents {
  claim succeeds == (is_sealed(input, 0) and events_in(input).size <= max_events)
  claim if succeeds { result == events_in(input).size }

  var reader = Reader(), total: Size = 0, are_too_many = false
  loop {
    spec rest = input[reader.offset..]

    invariant is_sealed(input, 0) == is_sealed(rest, reader.seal) and total <= max_events
    invariant if are_too_many {
      events_in(input).size > max_events
    } else {
      events_in(input).size == total + events_in(rest).size
    }

    decreases input.size - reader.offset

    found = reader.next(input[reader.offset..]) else break
    count = found.block.event_count
    if count > max_events - total { are_too_many = true } else { total += count }
  }

  reader.check_end(input)
  if are_too_many { fail TooManyEvents { max_events } }
  total
}

spec fn are_blocks_and_mark(bytes: [u8]) -> Bool { joined(blocks_in(bytes)).size + 5 == bytes.size }

// Takes a recording that has been checked, and returns as many blocks as may be held from the
// offset on. Those aren't checked again until they're decoded, when that can be done on all cores.
fn spans_from(input: [u8], edit offset: Size) -> List<Span> {
  proved require offset + 5 < input.size, are_blocks_and_mark(input[offset..])
  claim old offset < offset <= input.size and are_blocks_and_mark(input[offset..])
  claim result.size <= max_held_blocks <= 4096
  claim blocks_in(input[old offset..]) == blocks_of(result) + blocks_in(input[offset..])

  var spans = List<Span>()
  while spans.size < max_held_blocks and offset + end_size < input.size {
    invariant old offset + spans.size <= offset <= input.size
      and are_blocks_and_mark(input[offset..])

    // The spans are just the blocks that the offset has passed.
    invariant blocks_in(input[old offset..]) == blocks_of(spans) + blocks_in(input[offset..])
    decreases input.size - offset

    (size, event_count) = block.sizes(input[offset..])
    spans.push(Span { offset, bytes: input[offset..offset + size], event_count })
    offset += size
  }

  spans
}

// A block that's still in its recording.
type Span { offset: Size, bytes: [u8], event_count: EventCount }
  claim meaning.is_well_formed(@bytes) and @event_count == meaning.event_count_of(@bytes)

spec fn blocks_of(spans: [Span]) -> [[u8]] { spans.map(span => span.bytes) }

// Decodes the blocks into the start of events, on all cores, and returns how many they had.
fn decode_spans(spans: [Span], edit events: [Event]) -> Size fails Damaged {
  spec blocks = blocks_of(spans)

  proved require spans.size <= max_held_blocks, events_of_all(blocks).size <= events.size

  claim succeeds == are_all_blocks(blocks)
  claim if succeeds {
    result <= events.size and events[..result] == events_of_all(blocks)
  }

  bounds = bounds_of(spans)

  // A pass returns its refusal, since the prover can't follow one that fails.
  refusals: List<Problem?> = parallel.map_parts(edit events, bounds, (i, edit part) => {
    invariant events.size >= bounds[spans.size]
    invariant every k in 0..i {
      if is_block(spans[k].bytes) {
        events[bounds[k]..bounds[k + 1]] == meaning.block_events(spans[k].bytes)
      }
    }

    block.decode_into(spans[i].bytes, edit part) catch problem { return problem }
    none
  })

  prove every k, span in spans { (refusals[k] is none) == is_block(span.bytes) }
  for i, refusal in refusals {
    invariant every k in 0..i { is_block(spans[k].bytes) }
    invariant events[..bounds[i]] == events_of_all(blocks[..i])

    proof events_follow_blocks(blocks, i)
    if refusal is some(problem) { fail Damaged { offset: spans[i].offset, problem } }
  }

  bounds[spans.size]
}

pub fn split(input: [u8]) -> List<[u8]> fails Damaged {
  claim succeeds == is_sealed(input, 0)

  // Each of a recording's blocks stands alone, and between them they have its events.
  claim if is_recording(input) {
    succeeds
      and (every bytes in result { is_block(bytes) })
      and result.flat_map(bytes => meaning.block_events(bytes)) == events_in(input)
  }

  proof meaning.a_recording_is_its_blocks(input, 0)
  var reader = Reader(), blocks = List<[u8]>()
  loop {
    spec rest = input[reader.offset..]

    invariant is_sealed(input, 0) == is_sealed(rest, reader.seal)
    invariant blocks_in(input) == blocks + blocks_in(rest)
    decreases input.size - reader.offset

    found = reader.next(input[reader.offset..]) else break
    blocks.push(input[found.offset..reader.offset])
  }

  reader.check_end(input)
  blocks
}

// Gives the bytes of a recording in order.
pub type Writer {
  seal: u32,

  // All the bytes that it has given, the same as blocks, and all the events that it has taken.
  pub readonly bytes: ProofOnly<List<u8>> = proof_only([]),
  pub readonly written: ProofOnly<List<List<u8>>> = proof_only([]),
  pub readonly events: ProofOnly<List<Event>> = proof_only([]),
}
  claim begins(@bytes, @seal, @events)
  claim @bytes == joined(@written) and every bytes in @written { is_block(bytes) }

pub proof fn bytes_are_its_blocks(writer: Writer) {
  claim blocks_in(writer.bytes) == writer.written and events_in(writer.bytes) == writer.events

  meaning.blocks_are_found(writer.written, [])
}

pub fn Writer.new() -> Writer {
  claim result.bytes == [] and result.written == [] and result.events == []

  Writer { seal: 0 }
}

// Encodes each part as a block, on all cores.
pub fn Writer.blocks(edit self, parts: [[Event]]) -> List<u8> {
  proved require every part in parts { part.size <= max_block_events }
  claim @bytes == old @bytes + result and @events == old @events + joined(parts)

  var held = List<Packed>()
  @held_and_blocks(edit held, parts)
}

// The same, after some blocks that are already packed. Those are left empty, to be used again.
pub fn Writer.held_and_blocks(edit self, edit held: [Packed], parts: [[Event]]) -> List<u8> {
  proved require every part in parts { part.size <= max_block_events }
  claim every packed in held { packed.size == 0 }
  claim @bytes == old @bytes + result
  claim @events == old @events + contents_of(old held) + joined(parts)

  held_count = held.size
  spec wanted = held.map(packed => packed.contents) + parts
  var blocks = List.filled(held_count + parts.size, List<u8>())
  parallel.each_index(blocks.size, i => {
    invariant every k in 0..i {
      is_block(blocks[k]) and meaning.block_events(blocks[k]) == wanted[k]
    }

    invariant every k in i..held_count { held[k].contents == wanted[k] }

    blocks[i] = if i < held_count {
      block.encode_packed(replace(edit held[i], Packed()))
    } else {
      block.encode(parts[i - held_count])
    }
  })

  for i, bytes in blocks {
    invariant @bytes == old @bytes + joined(blocks[..i])
    invariant @events == old @events + joined(wanted[..i])

    @add(bytes)
  }

  proof held_blocks_come_first(old held, parts)
  all_bytes = blocks.flatten()
  for i, edit packed in held { packed = Packed.in_buffer(blocks[i].take()) }
  all_bytes
}

// Encodes photon blocks, on all cores.
pub fn Writer.photon_blocks(edit self, batch: [Marked]) -> List<u8> {
  spec wanted = batch.flat_map(marked => marked.photons())

  proved require are_photon_blocks(@written)
  claim @bytes == old @bytes + result and are_photon_blocks(@written)
  claim photons_of_all(@written) == photons_of_all(old @written) + wanted

  blocks = parallel.map(batch, marked => block.encode_marked(marked))
  proof flat_map_same(
    blocks,
    bytes => meaning.block_photons(bytes),
    batch,
    marked => marked.photons(),
  )
  for i, bytes in blocks {
    invariant @written == old @written + blocks[..i]

    proof meaning.photons_fill_the_block(bytes)
    @add(bytes)
  }

  blocks.flatten()
}

fn Writer.add(edit self, bytes: [u8]) {
  proved require is_block(bytes)
  claim @written == old @written + [bytes]
  claim @bytes == old @bytes + bytes and @events == old @events + meaning.block_events(bytes)

  proof meaning.block_follows(@bytes, @seal, @events, bytes)
  @seal = sealed(@seal, bytes)
  @bytes = proof_only(@bytes + bytes)
  @written = proof_only(@written + [bytes])
  @events = proof_only(@events + meaning.block_events(bytes))
}

pub fn Writer.end_mark(self) -> List<u8> {
  claim is_recording(@bytes + result) and events_in(@bytes + result) == @events
  claim is_sealed(@bytes + result, 0) and blocks_in(@bytes + result) == @written

  mark = end_mark(@seal)
  proof meaning.rest_follows(@bytes, @seal, @events, mark)
  proof meaning.blocks_are_found(@written, mark)
  proof meaning.a_recording_is_its_blocks(@bytes + mark, 0)
  mark
}

// Goes through a recording in order. The offset is how many of its bytes have been accepted.
pub type Reader { pub readonly offset: Size, pub readonly seal: u32 }
pub data Found { offset: Size, block: Block }

pub fn Reader.new() -> Reader { Reader { offset: 0, seal: 0 } }

// Takes the recording from the offset on, and accepts its next block. If the end mark is next, it
// accepts that and returns none.
pub fn Reader.next(edit self, rest: [u8]) -> Found? fails Damaged {
  require @offset + rest.size <= max_size

  // So a caller that was told :cut_short can try again with more.
  claim if fails Damaged(damaged) { identical(self, old self) and damaged.offset == @offset }
  claim if fails Damaged { problem: :cut_short, .. } { rest.size < block.max_size }
  claim if succeeds { old @offset < @offset <= old @offset + rest.size }
  claim succeeds == has_next(rest, old @seal)
  claim if fails and not fails Damaged { problem: :cut_short, .. } { never_has_next(rest, @seal) }
  claim if succeeds {
    if result is some(found) {
      starts_with_block(rest)
        and found.block.bytes == rest[..meaning.size_of(rest)]
        and (found.offset, found.offset + found.block.size) == (old @offset, @offset)
        and @seal == seal_after(old @seal, found.block.bytes)
    } else {
      starts_with_end_mark(rest, @seal) and @offset == old @offset + 5 and @seal == old @seal
    }
  }

  claim never panics

  offset = @offset
  if rest.first() == end_tag {
    seal = rest.le32(1) else fail Damaged { offset, problem: :cut_short }

    if seal != @seal { fail Damaged { offset, problem: :wrong_blocks } }
    @offset += end_size
    return none
  }

  next = block.read(rest) catch problem { fail Damaged { offset, problem } }
  @seal = sealed(@seal, rest[..next.size])
  @offset += next.size
  Found { offset, block: next }
}

// Takes the whole recording once its end mark has been accepted, and checks that nothing follows.
pub fn Reader.check_end(self, input: [u8]) fails Damaged {
  if @offset < input.size { fail Damaged { offset: @offset, problem: :trailing_bytes } }
}

pub spec fn has_next(rest: [u8], seal: u32) -> Bool {
  starts_with_block(rest) or starts_with_end_mark(rest, seal)
}

// Whether more bytes wouldn't help.
pub spec fn never_has_next(rest: [u8], seal: u32) -> Bool {
  every longer: List<u8> { not (rest.is_prefix_of(longer) and has_next(longer, seal)) }
}

// A CRC of whole blocks wouldn't do, since each block's own CRC would cancel out its contents.
pub fn sealed(seal: u32, bytes: [u8]) -> u32 {
  claim result == seal_after(seal, bytes)

  crc.crc32(seal, bytes.last_items(block.checksum_size))
}

pub fn end_mark(seal: u32) -> List<u8> {
  claim result == meaning.end_mark_of(seal) and result.size == 5
  claim starts_with_end_mark(result, seal)

  concat([[end_tag], seal.le_bytes()])
}

// What came of decoding a block for its photons. A refusal is kept until its turn, so that the
// blocks before it can still be played.
pub type Decoded = sound(Marked) | refused(Damaged)

pub spec fn Decoded.is_for(self, bytes: [u8]) -> Bool {
  match self {
    :sound(marked) =>
      meaning.is_photon_block(bytes) and marked.photons() == meaning.block_photons(bytes)
    :refused(_) => not meaning.is_photon_block(bytes)
  }
}

pub fn Found.decode_marked(self, take room: Room) -> Decoded {
  claim result.is_for(@block.bytes)

  marked = @block.decode_marked(room) catch problem {
    return :refused(Damaged { offset: @offset, problem })
  }

  :sound(marked)
}

// Replaces the photons with the block's.
pub fn Decoded.unpack(self, edit photons: Photons) fails Damaged {
  match self {
    :sound(marked) => marked.unpack(edit photons)
    :refused(damaged) => fail damaged
  }
}

// Returns where each block's events start among all of them, and then where the last one's end.
fn bounds_of(spans: [Span]) -> List<Int> {
  proved require spans.size <= max_held_blocks
  claim are_bounds(result, spans) and result[spans.size] == events_of_all(blocks_of(spans)).size

  var bounds: List<Int> = [0], total: Size = 0
  for i, span in spans {
    invariant are_bounds(bounds, spans[..i]) and bounds[i] == total <= i * max_block_events

    total += span.event_count
    bounds.push(total)
  }

  bounds
}

pub spec fn bytes_of(blocks: [Found]) -> [[u8]] { blocks.map(found => found.block.bytes) }

pub spec fn are_blocks(blocks: [Found]) -> Bool {
  every found in blocks { is_block(found.block.bytes) }
}

pub spec fn events_of(blocks: [Found]) -> [Event] {
  blocks.flat_map(found => meaning.block_events(found.block.bytes))
}

spec fn are_bounds(bounds: [Int], spans: [Span]) -> Bool {
  bounds.size == spans.size + 1
    and bounds[0] == 0
    and (every later, bound in bounds {
      every i in 0..=later { 0 <= bounds[i] <= bound }
    })
    and every i, span in spans { bounds[i + 1] == bounds[i] + span.event_count }
}
