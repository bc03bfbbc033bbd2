test "a block by itself" {
  events: List<Event> = [:scatter, :scatter, :reflect, :scatter, :absorb]
  bytes = encode_block(events)
  expect decode_block(bytes) == events
  expect decode_block(bytes[..bytes.size - 1]) fails :cut_short
}
