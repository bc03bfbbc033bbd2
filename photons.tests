test "a block by itself" {
  events: List<Event> = [:scatter, :scatter, :reflect, :scatter, :absorb]
  bytes = encode_block(events)
  expect decode_block(bytes) == events
  expect decode_block(bytes[..bytes.size - 1]) fails :cut_short
}

test "a whole recording, and its blocks" {
  events: List<Event> = [:scatter, :scatter, :reflect, :scatter, :absorb]
  expect decode(encode(events)) == events
  expect decode(encode(events), max_events: 4) fails TooManyEvents { .. }
  bytes = encode(events, block_events: 3)
  expect split_blocks(bytes).map(decode_block) == [copy events[..3], copy events[3..]]
}
