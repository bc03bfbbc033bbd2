import ./coder/samples

test "a block by itself" {
  events: List<Event> = [:scatter, :scatter, :reflect, :scatter, :absorb]
  bytes = encode_block(events)
  expect decode_block(bytes) == events
  expect decode_block(bytes[..bytes.size - 1]) fails :cut_short
}

test "a whole recording, and its blocks" {
  events: List<Event> = [:scatter, :scatter, :reflect, :scatter, :absorb]
  expect decode(encode(events)) == events
  expect decode(encode(events), max_events: 4) fails TooManyEvents { .. }
  bytes = encode(events, block_events: 3)
  expect split_blocks(bytes).map(decode_block) == [copy events[..3], copy events[3..]]
}

fn played(bytes: [u8]) -> List<Event> {
  var pieces = bytes.chunks(7), events = List<Event>()
  play(() => copy (try pieces.next()), visited => events.extend(visited))
  events
}

// No claim reaches the play that users call, so it's compared with decode, which is proved.
fn expect_same_refusal(bytes: [u8]) {
  var by_play: Damaged? = none, by_decode: Damaged? = none
  _ = played(bytes) catch damaged { by_play = damaged }
  _ = decode(bytes) catch Damaged(damaged) { by_decode = damaged }
  expect by_play is not none
  expect by_play == by_decode
}

test "play refuses a cut or changed recording just as decode does" {
  events = samples.foggy(120)
  bytes = encode(events, 40)
  expect played(bytes) == events
  for at in 0..bytes.size {
    var changed = copy bytes
    changed[at] ^= u8(1) << (at % 8)
    expect_same_refusal(changed)
    expect_same_refusal(bytes[..at])
  }
}

test "play refuses a lost block, a forged one and extra bytes just as decode does" {
  bytes = encode(samples.foggy(300), 100)
  blocks = split_blocks(bytes)
  expect_same_refusal(bytes[blocks[0].size..])
  expect_same_refusal(samples.with_forged_block(blocks, 1))
  expect_same_refusal(bytes + bytes)
}
