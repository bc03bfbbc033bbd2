// Why playing a batch at a time accepts just what reading the whole recording would.

part of player

// Whether the accepted bytes have the visited events and then the batch's, unless one of the
// batch's bit streams is about to be refused.
spec fn is_under_way(accepted: [u8], seal: u32, visited: [Event], batch: [Found]) -> Bool {
  if are_blocks(batch) {
    begins(accepted, seal, visited + events_of(batch))
  } else {
    is_hopeless(accepted)
  }
}

proof fn stays_hopeless(bytes: [u8], longer: [u8]) {
  require bytes.is_prefix_of(longer)
  claim if is_hopeless(bytes) { is_hopeless(longer) }
}

proof fn rest_is_hopeless(accepted: [u8], seal: u32, events: [Event], rest: [u8]) {
  require begins(accepted, seal, events)
  require every more: List<u8> {
    not (rest.is_prefix_of(more) and meaning.finishes(more, seal))
  }

  claim is_hopeless(accepted + rest)

  prove every whole: List<u8> {
    if (accepted + rest).is_prefix_of(whole) { not is_recording(whole) }
  } by {
    more = whole[accepted.size..]
    meaning.rest_follows(accepted, seal, events, more)
  }
}

proof fn block_is_accepted(
  accepted: [u8],
  seal: u32,
  visited: [Event],
  batch: [Found],
  found: Found,
) {
  spec bytes = found.block.bytes

  require is_under_way(accepted, seal, visited, batch)

  claim is_under_way(accepted + bytes, seal_after(seal, bytes), visited, batch + [found])

  if not are_blocks(batch) {} else if is_block(bytes) {
    meaning.block_follows(accepted, seal, visited + events_of(batch), bytes)
  } else {
    rest_is_hopeless(accepted, seal, visited + events_of(batch), bytes)
  }
}

// The Reader has refused the rest, and `bytes` are all that have come.
proof fn refusal_is_right(accepted: [u8], seal: u32, events: [Event], rest: [u8], bytes: [u8]) {
  require begins(accepted, seal, events), not recording.has_next(rest, seal)
  claim not is_recording(accepted + rest)
  claim if recording.never_has_next(rest, seal) { is_hopeless(accepted + rest) }
  claim if bytes.size > recording.max_size { is_hopeless(bytes) }

  meaning.rest_follows(accepted, seal, events, rest)
  if recording.never_has_next(rest, seal) { rest_is_hopeless(accepted, seal, events, rest) }
}

proof fn end_is_reached(accepted: [u8], seal: u32, events: [Event], bytes: [u8]) {
  spec mark = bytes[accepted.size..]

  require begins(accepted, seal, events), accepted.is_prefix_of(bytes)
  require mark.size == 5, meaning.starts_with_end_mark(mark, seal)

  claim is_recording(bytes) and events_in(bytes) == events

  meaning.rest_follows(accepted, seal, events, mark)
}

proof fn nothing_may_follow(accepted: [u8], seal: u32, events: [Event], bytes: [u8]) {
  spec rest = bytes[accepted.size..]

  require begins(accepted, seal, events), accepted.is_prefix_of(bytes)
  require meaning.starts_with_end_mark(rest, seal)

  claim if rest.size > 5 { is_hopeless(bytes) }

  if rest.size > 5 { rest_is_hopeless(accepted, seal, events, rest) }
}
