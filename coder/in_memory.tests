import crc
import ./samples { no_limit }

test "a recording of nothing is just an end mark" {
  expect encode([], 10) == ['E', 0, 0, 0, 0]
  expect decode(['E', 0, 0, 0, 0], 0) == []
}

test "a recording is its blocks, and then the CRC of their checksums" {
  events = samples.foggy(150)
  first = block.encode(events[..100])
  second = block.encode(events[100..])
  seal = crc.crc32(0, concat([first.last_items(4), second.last_items(4)]))
  expect encode(events, 100) == concat([first, second, "E", seal.le_bytes()])
}

test "decoding undoes encoding" (events: List<Event>, block_events: BlockEvents) {
  expect decode(encode(events, block_events), no_limit) == events
}

test "an empty block may be anywhere in a recording" {
  var writer = BlockWriter()
  events = samples.foggy(90)
  blocks = writer.blocks([events[..0], events[..41], events[..0], events[41..], events[..0]])
  expect decode(blocks + writer.end_mark(), no_limit) == events
}

test "each block decodes with no other, in any order" {
  events = samples.foggy(1001)
  recording = encode(events, 250)
  blocks = split(recording)
  expect blocks.size == 5
  for i, bytes in reverse blocks { expect block.decode(bytes) == events.chunk_up_to(i, 250) }
}

test "a recording that's cut short is refused, even between blocks" {
  recording = encode(samples.foggy(300), 100)
  for size in 0..recording.size {
    expect decode(recording[..size], no_limit) fails Damaged { problem: :cut_short, .. }
  }
}

test "a recording with any bit flipped is refused" {
  recording = encode(samples.foggy(300), 100)
  for bit in 0..8 * recording.size {
    var damaged = copy recording
    damaged[bit / 8] ^= u8(1) << (bit % 8)
    expect decode(damaged, no_limit) fails Damaged { .. }
  }
}

test "blocks that are lost, repeated or swapped are refused" {
  recording = encode(samples.foggy(300), 100)
  blocks = split(recording)
  orders: List<List<Int>> = [[], [0, 1], [0, 2], [1, 2], [0, 1, 1, 2], [1, 0, 2], [0, 2, 1]]
  for order in orders {
    kept = order.flat_map(i => copy blocks[i])
    expect decode(concat([kept, recording.last_items(5)]), no_limit) fails Damaged {
      problem: :wrong_blocks,
      ..,
    }
  }
}

test "a refusal says where the problem is" {
  recording = encode(samples.foggy(300), 100)
  start = split(recording)[0].size
  var damaged = copy recording
  damaged[start + 15] = 0
  expect refusal(damaged) == "a block fails its checksum, at byte {start}"
  expect refusal(recording + [0]) == "there's more data after the end, at byte {recording.size}"
  expect refusal(samples.with_forged_block(split(recording), 1))
    == "a block's bit stream doesn't match its header, at byte {start}"
}

fn refusal(bytes: [u8]) -> Text {
  _ = decode(bytes, no_limit) catch e { return "{e}" }
  "accepted"
}

test "a caller can limit the events that it's given" {
  recording = encode(samples.foggy(300), 100)
  expect decode(recording, 300).size == 300
  expect decode(recording, 299) fails TooManyEvents { max_events: 299 }
}

test "recordings that end around the most blocks that are held" {
  events = samples.foggy(max_held_blocks + each(-1, 0, 1, max_held_blocks + 1))
  expect decode(encode(events, 1), events.size) == events
}

test "a forged block is refused after those that are held first" {
  (sound, mixed) = (block.encode([:scatter]), block.encode([:scatter, :absorb]))
  blocks = List.filled(max_held_blocks, sound[..]) + [mixed[..]]
  expect (decode(samples.with_forged_block(blocks, max_held_blocks), no_limit) fails Damaged(found))
    and found == Damaged { offset: max_held_blocks * sound.size, problem: :bad_bit_stream }
}

test "damage is refused as damage, whatever the limit" {
  var recording = encode(samples.foggy(300), 100)
  expect decode(recording[..recording.size - 1], 0) fails Damaged { problem: :cut_short, .. }
  recording[recording.size - 6] ^= 1
  expect decode(recording, 0) fails Damaged { problem: :bad_checksum, .. }
}
