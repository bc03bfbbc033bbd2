// Why making just the stops gives the events that stepping through all of them would.

part of skipper

// A stop for a state's own event, without its place.
spec fn fields_of(steps: Decoding, state: State) -> Int {
  Int(steps.event[state]) * 65_536 + steps.base[state] * 16 + steps.width[state]
}

// Whether a state is its own stop, or else takes no bits and has its next state's.
spec fn has_skip(
  steps: Decoding,
  common: Event,
  skips: [Skip; table_size],
  stop_events: [Event; table_size],
  state: State,
) -> Bool {
  base = Int(steps.base[state])
  (skips[state] == one_round + fields_of(steps, state) and stop_events[state] == steps.event[state])
    or (steps.width[state] == 0
      and steps.event[state] == common
      and base < state
      and skips[state] == skips[base] + one_round
      and stop_events[state] == stop_events[base])
}

spec fn are_skips(
  steps: Decoding,
  common: Event,
  skips: [Skip; table_size],
  stop_events: [Event; table_size],
) -> Bool {
  opaque
  every state in 0..table_size { has_skip(steps, common, skips, stop_events, state) }
}

// Whether event i may be skipped.
spec fn is_quiet(stream: Stream, common: Event, i: Int) -> Bool {
  stream.width(i) == 0 and stream.event(i) == common and stream.state(i) > 0
}

spec fn place(stop: Stop) -> Int { Int(stop) / 262_144 }

// Whether it's the first stop of its lane from event `from` on, in a tile that starts at `origin`.
spec fn is_stop(stream: Stream, common: Event, origin: Int, from: Int, stop: Stop) -> Bool {
  i = origin + place(stop)
  from <= i
    and Int(stop) % 262_144 == fields_of(stream.steps, stream.state(i))
    and every k in from..i {
      if k % 4 == i % 4 { is_quiet(stream, common, k) }
    }
}

spec fn are_of_all_lanes(a: Stop, b: Stop, c: Stop, d: Stop) -> Bool {
  (p, q, r, s) = (place(a) % 4, place(b) % 4, place(c) % 4, place(d) % 4)
  p != q and p != r and p != s and q != r and q != s and r != s
}

spec fn are_stops(
  stream: Stream,
  common: Event,
  origin: Int,
  from: Int,
  next: Stop,
  later: [Stop; lanes],
) -> Bool {
  are_of_all_lanes(next, later[0], later[1], later[2])
    and is_stop(stream, common, origin, from, next)
    and is_stop(stream, common, origin, from, later[0])
    and is_stop(stream, common, origin, from, later[1])
    and is_stop(stream, common, origin, from, later[2])
}

// Whether a tile has its events up to the next stop and at each later one, and is otherwise common.
spec fn is_filled(
  stream: Stream,
  common: Event,
  origin: Int,
  tile: [Event],
  next: Stop,
  later: [Stop; lanes],
) -> Bool {
  every p in 0..tile.size {
    is_known =
      p <= place(next) or p == place(later[0]) or p == place(later[1]) or p == place(later[2])
    tile[p] == if is_known { stream.event(origin + p) } else { common }
  }
}

proof fn skip_reaches_its_stop(
  stream: Stream,
  common: Event,
  skips: [Skip; table_size],
  stop_events: [Event; table_size],
  i: Int,
) {
  spec skip = skips[stream.state(i)]
  spec end = i + place(skip) - 4

  require i >= 0, are_skips(stream.steps, common, skips, stop_events)
  decreases stream.state(i)

  claim place(skip) % 4 == 0 and Int(skip) % 262_144 == fields_of(stream.steps, stream.state(end))
  claim stop_events[stream.state(i)] == stream.event(end)
  claim every k in i..end {
    if k % 4 == i % 4 { is_quiet(stream, common, k) }
  }

  prove has_skip(stream.steps, common, skips, stop_events, stream.state(i))

  if skip != one_round + fields_of(stream.steps, stream.state(i))
      or stop_events[stream.state(i)] != stream.event(i) {
    prove stream.state(i + 4) == stream.steps.base[stream.state(i)]
    skip_reaches_its_stop(stream, common, skips, stop_events, i + 4)
  }
}

proof fn all_is_quiet_until_next(
  stream: Stream,
  common: Event,
  origin: Int,
  from: Int,
  to: Int,
  next: Stop,
  later: [Stop; lanes],
) {
  require 0 <= origin <= from <= to <= origin + place(next)
  require are_in_order(next, later), are_stops(stream, common, origin, from, next, later)
  claim every k in from..to { is_quiet(stream, common, k) }
  claim stream.position(to) == stream.position(from)
  claim are_stops(stream, common, origin, to, next, later)

  prove every k in from..to { is_quiet(stream, common, k) } by {
    some_stop_has_the_lane(origin, k, next, later[0], later[1], later[2])
  }
}

proof fn some_stop_has_the_lane(origin: Int, k: Int, a: Stop, b: Stop, c: Stop, d: Stop) {
  require origin >= 0, k >= 0, are_of_all_lanes(a, b, c, d)
  claim k % 4 == (origin + place(a)) % 4
    or k % 4 == (origin + place(b)) % 4
    or k % 4 == (origin + place(c)) % 4
    or k % 4 == (origin + place(d)) % 4

  // It's slow to prove without these, which say what remainder the stop's place needs.
  lane_is_shifted(origin, k, place(a))
  lane_is_shifted(origin, k, place(b))
  lane_is_shifted(origin, k, place(c))
  lane_is_shifted(origin, k, place(d))
}

proof fn lane_is_shifted(origin: Int, k: Int, offset: Int) {
  require origin >= 0, k >= 0, offset >= 0
  claim if offset % 4 == (k + 3 * origin) % 4 { k % 4 == (origin + offset) % 4 }
}

proof fn stop_has_its_fields(steps: Decoding, state: State, stop: Stop) {
  require Int(stop) % 262_144 == fields_of(steps, state)
  claim stop & 15 == steps.width[state] and (stop >> 4) & 4095 == steps.base[state]
  claim event_of(stop) == steps.event[state]
}

// Whether the stops after are those before, with `stop` in place of the first.
spec fn is_inserted(stop: Stop, before: [Stop; lanes], next: Stop, later: [Stop; lanes]) -> Bool {
  (next == stop and later[0] == before[0] and later[1] == before[1] and later[2] == before[2])
    or (next == before[0] and later[0] == stop and later[1] == before[1] and later[2] == before[2])
    or (next == before[0] and later[0] == before[1] and later[1] == stop and later[2] == before[2])
    or (next == before[0] and later[0] == before[1] and later[1] == before[2] and later[2] == stop)
}

// Whether a tile has been read as far as its next stop, which may be past its end.
spec fn is_read_up_to(
  stream: Stream,
  common: Event,
  origin: Int,
  tile: [Event],
  position: Int,
  next: Stop,
  later: [Stop; lanes],
) -> Bool {
  opaque
  from = origin + min(place(next), tile.size)
  position == stream.position(from)
    and are_stops(stream, common, origin, from, next, later)
    and is_filled(stream, common, origin, tile, next, later)
}

proof fn tile_is_begun(
  stream: Stream,
  common: Event,
  origin: Int,
  tile: [Event],
  next: Stop,
  later: [Stop; lanes],
) {
  require origin >= 0, are_in_order(next, later)
  require are_stops(stream, common, origin, origin, next, later)
  require every p in 0..tile.size {
    is_a_stop =
      p == place(next) or p == place(later[0]) or p == place(later[1]) or p == place(later[2])
    tile[p] == if is_a_stop { stream.event(origin + p) } else { common }
  }

  claim is_read_up_to(stream, common, origin, tile, stream.position(origin), next, later)

  all_is_quiet_until_next(
    stream,
    common,
    origin,
    origin,
    origin + min(place(next), tile.size),
    next,
    later,
  )
}

proof fn stop_takes_its_step(
  stream: Stream,
  common: Event,
  origin: Int,
  tile: [Event],
  position: Int,
  next: Stop,
  later: [Stop; lanes],
  word: u64,
  bits: Int,
) {
  spec i = origin + place(next)
  spec width = Int(next & 15)

  require origin >= 0, place(next) < tile.size
  require is_read_up_to(stream, common, origin, tile, position, next, later)
  require bits >= 12, word_matches(word, stream.bytes, position, 0, bits)

  claim position == stream.position(i)
    and stream.position(i + 1) == position + width
    and width <= 12
  claim stream.state(i + 4) == (u64(next >> 4) | (word & ((u64(1) << width) - 1))) & 4095
  claim word_matches(word >> width, stream.bytes, position + width, 0, bits - 12)

  stop_has_its_fields(stream.steps, stream.state(i), next)
  word_makes_the_step(stream, i, word, bits)
}

proof fn new_stop_follows(
  stream: Stream,
  common: Event,
  skips: [Skip; table_size],
  stop_events: [Event; table_size],
  origin: Int,
  made: Stop,
  stop: Stop,
) {
  spec i = origin + place(made)

  require origin >= 0, are_skips(stream.steps, common, skips, stop_events)
  require stop == 262_144 * place(made) + skips[stream.state(i + 4)]

  claim is_stop(stream, common, origin, i + 1, stop) and place(stop) % 4 == place(made) % 4
  claim stop > made and stop_events[stream.state(i + 4)] == stream.event(origin + place(stop))

  skip_reaches_its_stop(stream, common, skips, stop_events, i + 4)
}

proof fn stop_is_made(
  stream: Stream,
  common: Event,
  origin: Int,
  old_tile: [Event],
  made: Stop,
  before: [Stop; lanes],
  stop: Stop,
  tile: [Event],
  next: Stop,
  later: [Stop; lanes],
) {
  spec i = origin + place(made)

  require origin >= 0, place(made) < old_tile.size, tile.size == old_tile.size
  require are_in_order(made, before), are_in_order(next, later)
  require is_read_up_to(stream, common, origin, old_tile, stream.position(i), made, before)
  require is_stop(stream, common, origin, i + 1, stop), place(stop) % 4 == place(made) % 4
  require is_inserted(stop, before, next, later)
  require every p in 0..tile.size {
    tile[p] == if p == place(stop) { stream.event(origin + p) } else { old_tile[p] }
  }

  claim is_read_up_to(stream, common, origin, tile, stream.position(i + 1), next, later)

  all_is_quiet_until_next(
    stream,
    common,
    origin,
    i + 1,
    origin + min(place(next), tile.size),
    next,
    later,
  )
}

proof fn tile_is_finished(
  stream: Stream,
  common: Event,
  origin: Int,
  tile: [Event],
  position: Int,
  next: Stop,
  later: [Stop; lanes],
) {
  spec end = 262_144 * tile.size
  spec done = origin + tile.size

  require origin >= 0, next >= end, are_in_order(next, later)
  require is_read_up_to(stream, common, origin, tile, position, next, later)

  claim stream.has_events(origin, tile) and position == stream.position(done)
  claim are_stops(stream, common, done, done, u32(next - end), [
    u32(later[0] - end),
    u32(later[1] - end),
    u32(later[2] - end),
    filler,
  ])
}

proof fn stop_shows_a_zero(stream: Stream, shares: Shares, common: Event, origin: Int, stop: Stop) {
  spec lane = place(stop) % 4

  require origin >= 0, stream.steps.follows(shares), is_stop(stream, common, origin, origin, stop)

  claim (stream.state(origin + lane) == 0) == (stop == fields_of(stream.steps, 0) + 262_144 * lane)

  if place(stop) > lane {} else {
    if stream.state(origin + lane) > 0 {
      tables.steps_differ(stream.steps, shares, stream.state(origin + lane))
    }
  }
}
