// Encodes, decodes and splits a recording of events that's all in memory.

import parallel
import ./batches { max_held_blocks }
import ./block { Problem }
import ./block_reader { Reader }
import ./block_writer { Writer }
import ./cutting { joined }
import ./events as counting { Event, EventCount, max_block_events }
import ./meaning {
  are_all_blocks, blocks_in, events_in, events_of_all, is_block, is_recording, is_sealed,
}
import ./recording { BlockEvents, end_size }
import ./refusals { Damaged, TooManyEvents }

pub fn encode(events: [Event], block_events: BlockEvents) -> List<u8> {
  claim is_recording(result) and events_in(result) == events

  var writer = Writer()
  blocks = writer.blocks(parts_of(events, block_events))
  blocks + writer.end_mark()
}

// Cuts events into blocks.
pub fn parts_of(events: [Event], block_events: BlockEvents) -> List<[Event]> {
  claim joined(result) == events and every part in result { part.size <= block_events }

  var parts = List<[Event]>(), start: Size = 0
  while start < events.size {
    end = min(start + block_events, events.size)
    parts.push(events[start..end])
    start = end
  }

  parts
}

// Reads the input twice, so that it needn't keep every block until it knows that all are sound.
pub fn decode(input: [u8], max_events: Size) -> List<Event> fails Damaged | TooManyEvents {
  claim succeeds == (is_recording(input) and events_in(input).size <= max_events)
  claim if succeeds { result == events_in(input) }

  proof meaning.a_recording_is_its_blocks(input, 0)
  var events = List.filled(count_events(input, max_events), Event.scatter)
  proof meaning.blocks_fill_the_recording(input, 0)
  var offset: Size = 0, done: Size = 0
  while offset + end_size < input.size {
    spec left = blocks_in(input[offset..])

    invariant is_recording(input) == are_all_blocks(left)
    invariant events_in(input) == events[..done] + events_of_all(left)
    decreases input.size - offset

    spans = spans_from(input, edit offset)
    done += decode_spans(spans, edit events[done..])
  }

  events
}

// Checks all but the bit streams, and keeps no block. Damage is refused whatever the limit is.
fn count_events(input: [u8], max_events: Size) -> Size fails Damaged | TooManyEvents {
  claim succeeds == (is_sealed(input, 0) and events_in(input).size <= max_events)
  claim if succeeds { result == events_in(input).size }

  var reader = Reader(), total: Size = 0, are_too_many = false
  loop {
    spec rest = input[reader.offset..]

    invariant is_sealed(input, 0) == is_sealed(rest, reader.seal) and total <= max_events
    invariant if are_too_many {
      events_in(input).size > max_events
    } else {
      events_in(input).size == total + events_in(rest).size
    }

    decreases input.size - reader.offset

    found = reader.next(input[reader.offset..]) else break
    count = found.block.event_count
    if count > max_events - total { are_too_many = true } else { total += count }
  }

  reader.check_end(input)
  if are_too_many { fail TooManyEvents { max_events } }
  total
}

spec fn are_blocks_and_mark(bytes: [u8]) -> Bool { joined(blocks_in(bytes)).size + 5 == bytes.size }

// Takes a recording that has been checked, and returns as many blocks as may be held from the
// offset on. Those aren't checked again until they're decoded, when that can be done on all cores.
fn spans_from(input: [u8], edit offset: Size) -> List<Span> {
  proved require offset + 5 < input.size, are_blocks_and_mark(input[offset..])
  claim old offset < offset <= input.size and are_blocks_and_mark(input[offset..])
  claim result.size <= max_held_blocks <= 4096
  claim blocks_in(input[old offset..]) == blocks_of(result) + blocks_in(input[offset..])

  var spans = List<Span>()
  while spans.size < max_held_blocks and offset + end_size < input.size {
    invariant old offset + spans.size <= offset <= input.size
      and are_blocks_and_mark(input[offset..])

    // The spans are just the blocks that the offset has passed.
    invariant blocks_in(input[old offset..]) == blocks_of(spans) + blocks_in(input[offset..])
    decreases input.size - offset

    (size, event_count) = block.sizes(input[offset..])
    spans.push(Span { offset, bytes: input[offset..offset + size], event_count })
    offset += size
  }

  spans
}

// A block that's still in its recording.
type Span { offset: Size, bytes: [u8], event_count: EventCount }
  claim meaning.is_well_formed(@bytes) and @event_count == meaning.event_count_of(@bytes)

spec fn blocks_of(spans: [Span]) -> [[u8]] { spans.map(span => span.bytes) }

// Decodes the blocks into the start of events, on all cores, and returns how many they had.
fn decode_spans(spans: [Span], edit events: [Event]) -> Size fails Damaged {
  spec blocks = blocks_of(spans)

  proved require spans.size <= max_held_blocks, events_of_all(blocks).size <= events.size

  claim succeeds == are_all_blocks(blocks)
  claim if succeeds {
    result <= events.size and events[..result] == events_of_all(blocks)
  }

  bounds = bounds_of(spans)

  // A pass returns its refusal, since the prover can't follow one that fails.
  refusals: List<Problem?> = parallel.map_parts(edit events, bounds, (i, edit part) => {
    invariant events.size >= bounds[spans.size]
    invariant every k in 0..i {
      if is_block(spans[k].bytes) {
        events[bounds[k]..bounds[k + 1]] == meaning.block_events(spans[k].bytes)
      }
    }

    block.decode_into(spans[i].bytes, edit part) catch problem { return problem }
    none
  })

  prove every k, span in spans { (refusals[k] is none) == is_block(span.bytes) }
  for i, refusal in refusals {
    invariant every k in 0..i { is_block(spans[k].bytes) }
    invariant events[..bounds[i]] == events_of_all(blocks[..i])

    proof events_follow_blocks(blocks, i)
    if refusal is some(problem) { fail Damaged { offset: spans[i].offset, problem } }
  }

  bounds[spans.size]
}

proof fn events_follow_blocks(blocks: [[u8]], i: Int) {
  require 0 <= i < blocks.size
  claim events_of_all(blocks[..i + 1])
    == events_of_all(blocks[..i]) + meaning.block_events(blocks[i])
  claim events_of_all(blocks[..i + 1]).size <= events_of_all(blocks).size
}

// Returns where each block's events start among all of them, and then where the last one's end.
fn bounds_of(spans: [Span]) -> List<Int> {
  proved require spans.size <= max_held_blocks
  claim are_bounds(result, spans) and result[spans.size] == events_of_all(blocks_of(spans)).size

  var bounds: List<Int> = [0], total: Size = 0
  for i, span in spans {
    invariant are_bounds(bounds, spans[..i]) and bounds[i] == total <= i * max_block_events

    total += span.event_count
    bounds.push(total)
  }

  bounds
}

spec fn are_bounds(bounds: [Int], spans: [Span]) -> Bool {
  bounds.size == spans.size + 1
    and bounds[0] == 0
    and (every later, bound in bounds {
      every i in 0..=later { 0 <= bounds[i] <= bound }
    })
    and every i, span in spans { bounds[i + 1] == bounds[i] + span.event_count }
}

pub fn split(input: [u8]) -> List<[u8]> fails Damaged {
  claim succeeds == is_sealed(input, 0)

  // Each of a recording's blocks stands alone, and between them they have its events.
  claim if is_recording(input) {
    succeeds
      and (every bytes in result { is_block(bytes) })
      and result.flat_map(bytes => meaning.block_events(bytes)) == events_in(input)
  }

  proof meaning.a_recording_is_its_blocks(input, 0)
  var reader = Reader(), blocks = List<[u8]>()
  loop {
    spec rest = input[reader.offset..]

    invariant is_sealed(input, 0) == is_sealed(rest, reader.seal)
    invariant blocks_in(input) == blocks + blocks_in(rest)
    decreases input.size - reader.offset

    found = reader.next(input[reader.offset..]) else break
    blocks.push(input[found.offset..reader.offset])
  }

  reader.check_end(input)
  blocks
}
