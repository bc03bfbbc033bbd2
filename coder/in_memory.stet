// Encodes, decodes and splits a recording of events that's all in memory.

import parallel
import ./batches { max_held_blocks }
import ./block { Problem }
import ./block_reader { BlockReader }
import ./block_writer { BlockWriter }
import ./cutting { joined }
import ./events as counting { Event, max_block_events }
import ./meaning {
  are_all_blocks, blocks_in, events_in, events_of_all, is_block, is_recording, is_sealed,
  is_well_formed,
}
import ./recording { BlockEvents, end_size }
import ./refusals { Damaged, TooManyEvents }

pub fn encode(events: [Event], block_events: BlockEvents) -> List<u8> {
  claim is_recording(result) and events_in(result) == events

  var writer = BlockWriter()
  blocks = writer.blocks(cut_for_blocks(events, block_events))
  blocks + writer.end_mark()
}

// Returns the events of each block.
pub fn cut_for_blocks(events: [Event], block_events: BlockEvents) -> List<[Event]> {
  claim joined(result) == events and every list in result { list.size <= block_events }

  var lists = List<[Event]>(), start: Size = 0
  while start < events.size {
    end = min(start + block_events, events.size)
    lists.push(events[start..end])
    start = end
  }

  lists
}

// Reads the input twice, so that it needn't keep every block until it knows that all are sound.
pub fn decode(input: [u8], max_events: Size) -> List<Event> fails Damaged | TooManyEvents {
  claim succeeds == (is_recording(input) and events_in(input).size <= max_events)
  claim if succeeds { result == events_in(input) }

  proof meaning.a_recording_is_its_blocks(input, 0)
  var events = List.filled(count_events(input, max_events), Event.scatter)
  proof meaning.blocks_fill_the_recording(input, 0)
  var offset: Size = 0, done: Size = 0
  while offset + end_size < input.size {
    spec left = blocks_in(input[offset..])

    invariant is_recording(input) == are_all_blocks(left)
    invariant events_in(input) == events[..done] + events_of_all(left)
    decreases input.size - offset

    start = offset
    blocks = blocks_from(input, edit offset)
    done += decode_blocks(blocks, start, edit events[done..])
  }

  events
}

// Checks all but the bit streams, and keeps no block. Damage is refused whatever the limit is.
fn count_events(input: [u8], max_events: Size) -> Size fails Damaged | TooManyEvents {
  claim succeeds == (is_sealed(input, 0) and events_in(input).size <= max_events)
  claim if succeeds { result == events_in(input).size }

  var reader = BlockReader(), total: Size = 0, are_too_many = false
  loop {
    spec rest = input[reader.offset..]

    invariant is_sealed(input, 0) == is_sealed(rest, reader.seal) and total <= max_events
    invariant if are_too_many {
      events_in(input).size > max_events
    } else {
      events_in(input).size == total + events_in(rest).size
    }

    decreases input.size - reader.offset

    found = reader.next(input[reader.offset..]) else break
    count = found.block.event_count
    if count > max_events - total { are_too_many = true } else { total += count }
  }

  reader.check_end(input)
  if are_too_many { fail TooManyEvents { max_events } }
  total
}

spec fn are_blocks_and_mark(bytes: [u8]) -> Bool { joined(blocks_in(bytes)).size + 5 == bytes.size }

// Takes a recording that has been checked, and returns as many blocks as may be held from the
// offset on. Those aren't checked again until they're decoded, when that can be done on all cores.
fn blocks_from(input: [u8], edit offset: Size) -> List<[u8]> {
  proved require offset + 5 < input.size, are_blocks_and_mark(input[offset..])
  claim old offset < offset <= input.size and are_blocks_and_mark(input[offset..])
  claim result.size <= max_held_blocks <= 4096 and every bytes in result { is_well_formed(bytes) }
  claim blocks_in(input[old offset..]) == result + blocks_in(input[offset..])
  claim offset == old offset + joined(result).size

  var blocks = List<[u8]>()
  while blocks.size < max_held_blocks and offset + end_size < input.size {
    invariant old offset + blocks.size <= offset <= input.size
      and are_blocks_and_mark(input[offset..])

    // These are just the blocks that the offset has passed.
    invariant blocks_in(input[old offset..]) == blocks + blocks_in(input[offset..])
    decreases input.size - offset

    size = block.stated_size(input[offset..])
    blocks.push(input[offset..offset + size])
    offset += size
  }

  blocks
}

// Takes the blocks that start at an offset, and decodes them into the start of events, on all
// cores. Returns how many events they had.
fn decode_blocks(blocks: [[u8]], offset: Size, edit events: [Event]) -> Size fails Damaged {
  proved require blocks.size <= max_held_blocks, every bytes in blocks { is_well_formed(bytes) }
  proved require events_of_all(blocks).size <= events.size
  proved require offset + joined(blocks).size <= recording.max_size
  claim succeeds == are_all_blocks(blocks)
  claim if succeeds {
    result <= events.size and events[..result] == events_of_all(blocks)
  }

  starts = event_starts(blocks)

  // A pass returns its refusal, since the prover can't follow one that fails.
  problems: List<Problem?> = parallel.map_parts(edit events, starts, (i, edit of_block) => {
    invariant events.size >= starts[blocks.size]
    invariant every k in 0..i {
      if is_block(blocks[k]) {
        events[starts[k]..starts[k + 1]] == meaning.block_events(blocks[k])
      }
    }

    block.decode_into(blocks[i], edit of_block) catch problem { return problem }
    none
  })

  prove every k, bytes in blocks { (problems[k] is none) == is_block(bytes) }
  var at = offset
  for i, bytes in blocks {
    // The blocks so far were sound, and their events are in place.
    invariant every k in 0..i { is_block(blocks[k]) }
    invariant events[..starts[i]] == events_of_all(blocks[..i])

    proof one_more_block(blocks, i)
    if problems[i] is some(problem) { fail Damaged { offset: at, problem } }
    at += bytes.size
  }

  starts[blocks.size]
}

proof fn one_more_block(blocks: [[u8]], i: Int) {
  require 0 <= i < blocks.size
  claim events_of_all(blocks[..i + 1])
    == events_of_all(blocks[..i]) + meaning.block_events(blocks[i])
  claim events_of_all(blocks[..i + 1]).size <= events_of_all(blocks).size
  claim joined(blocks[..i]).size + blocks[i].size
    == joined(blocks[..i + 1]).size
    <= joined(blocks).size
}

// Returns where each block's events start among all of them, and then where the last one's end.
fn event_starts(blocks: [[u8]]) -> List<Int> {
  proved require blocks.size <= max_held_blocks, every bytes in blocks { is_well_formed(bytes) }
  claim are_event_starts(result, blocks) and result[blocks.size] == events_of_all(blocks).size

  var starts: List<Int> = [0], total: Size = 0
  for i, bytes in blocks {
    invariant are_event_starts(starts, blocks[..i]) and starts[i] == total <= i * max_block_events

    total += block.stated_event_count(bytes)
    starts.push(total)
  }

  starts
}

spec fn are_event_starts(starts: [Int], blocks: [[u8]]) -> Bool {
  starts.size == blocks.size + 1
    and starts[0] == 0
    and (every later, start in starts {
      every i in 0..=later { 0 <= starts[i] <= start }
    })
    and every i, bytes in blocks { starts[i + 1] == starts[i] + meaning.event_count_of(bytes) }
}

pub fn split(input: [u8]) -> List<[u8]> fails Damaged {
  claim succeeds == is_sealed(input, 0)

  // Each of a recording's blocks stands alone, and between them they have its events.
  claim if is_recording(input) {
    succeeds
      and (every bytes in result { is_block(bytes) })
      and result.flat_map(bytes => meaning.block_events(bytes)) == events_in(input)
  }

  proof meaning.a_recording_is_its_blocks(input, 0)
  var reader = BlockReader(), blocks = List<[u8]>()
  loop {
    spec rest = input[reader.offset..]

    invariant is_sealed(input, 0) == is_sealed(rest, reader.seal)
    invariant blocks_in(input) == blocks + blocks_in(rest)
    decreases input.size - reader.offset

    found = reader.next(input[reader.offset..]) else break
    blocks.push(input[found.offset..reader.offset])
  }

  reader.check_end(input)
  blocks
}
