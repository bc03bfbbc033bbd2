import ./decoder
import ./encoder
import ./events { Counts, Event, EventCount }
import ./packed { Packed }
import ./plain
import ./samples
import ./shares { Shares, normalise }

fn counts_of(events: [Event]) -> Counts { Packed.of(events).counts() }

// Every stream in these tests is made at both paces.
fn encoded(events: [Event], shares: Shares) -> List<u8> {
  stepped = encoder.encode(Packed.of(events), counts_of(events), shares, :stepping)
  skipped = encoder.encode(Packed.of(events), counts_of(events), shares, :skipping)
  expect skipped.stream() == stepped.stream()
  stepped.stream()
}

// And each is decoded at both, and by the plain decoder.
fn decoded(stream: [u8], shares: Shares, size: EventCount) -> List<Event>? {
  stepped = decoded_at(:stepping, stream, shares, size)
  expect decoded_at(:skipping, stream, shares, size) == stepped
  expect plain.decode(stream, shares.slots, size) == stepped
  stepped
}

fn decoded_at(pace: Pace, stream: [u8], shares: Shares, size: EventCount) -> List<Event>? {
  var events = List<Event>()
  if decoder.decode(padded(stream), shares, size, pace, (_, tile) => events.extend(tile)) {
    events
  } else {
    none
  }
}

fn check_with(events: [Event], shares: Shares) {
  stream = encoded(events, shares)
  expect stream == plain.encode(events, shares.slots)
  expect stream.size <= max_size(events.size)
  expect decoded(stream, shares, events.size) == copy events
}

fn check(events: [Event]) { check_with(events, normalise(counts_of(events))) }

test "a stream worked by hand" {
  // Scatter has the even slots and absorb the odd ones. From 0, absorb sheds a zero and moves to 1,
  // and scatter sheds a zero and stays. So the first states are 1, 0, 0 and 0. With the two zeros
  // and the one that ends the padding, that's 51 bits, so the padding has five zeros.
  expect encoded([:absorb, :scatter], normalise([1, 1, 0])) == [0b01_100000, 0, 0, 0, 0, 0, 0]
}

test "it matches the plain coder, and decodes to the same events" (events: List<Event>) {
  check(events)
}

test "any shares will do, as long as each kind has a slot" (events: List<Event>, counts: Counts) {
  check_with(events, normalise([max(counts[0], 1), max(counts[1], 1), max(counts[2], 1)]))
}

test "long runs with any skew" (size: u8, weights: [u8; 3], seed: u8) {
  check(samples.made_up(7 * Int(size), weights.map(weight => F64(weight) + 0.5), seed))
}

test "every size around a round and a group" {
  events = samples.made_up(35, [1.0, 1.0, 1.0])
  for size in 0..=35 { check(events[..size]) }
}

test "sizes around the edges of the tiles" {
  events = samples.made_up(16_400, each([1.0, 1.0, 1.0], [96.0, 3.0, 1.0]))
  check(events[..each(4095, 4096, 4097, 4099, 8191, 8192, 8193, 8198, 16_387)])
}

test "rare events at every distance from each other, whichever kind is common" {
  common = each(Event.all)
  var events = List<Event>()
  for gap in 0..260 {
    events.grow_by(gap, common)
    events.push(Event.all[(Int(common) + 1 + gap % 2) % 3])
  }

  check(events)
}

test "runs that are too long to skip in one go" {
  var events = List.filled(each(24_576, 30_001), Event.scatter)
  events[each(0, 8191, 8192, 24_575)] = :reflect
  check_with(events, normalise([4095, 0, 1]))
}

test "a long stream with a flipped bit or another size means the same to every decoder" (
  at: u16,
  size: u8,
) {
  events = samples.foggy(8300)
  shares = normalise(counts_of(events))
  var stream = encoded(events, shares)
  _ = decoded(stream, shares, 8150 + Int(size))
  stream[Int(at) / 8 % stream.size] ^= u8(1) << (at % 8)
  _ = decoded(stream, shares, 8300)
}

test "bursts of rare events that just fit in a word, and that don't" {
  // An absorb takes 12 bits here, and a reflect 9 or 10. The late reflects move the word's start.
  shares = normalise([4089, 1, 6])
  for burst in [4, 5, 6, 16, 40] {
    for reflects in 0..8 {
      var events = List.filled(80, Event.scatter)
      events[16 - reflects..16].fill(:reflect)
      events[32 - min(burst, 16)..32 - min(burst, 16) + burst].fill(:absorb)
      check_with(events, shares)
      events[31] = :reflect
      check_with(events, shares)
    }
  }
}

test "groups that take about a word, at every alignment" {
  // These shares suit the events so badly that a group takes 56 bits on average.
  check_with(samples.made_up(16_000, [11.0, 2.0, 3.0]), normalise([4090, 1, 5]))
}

test "a stream is refused if it's too short or too long for its events" {
  events = samples.made_up(50, [1.0, 1.0, 1.0])
  shares = normalise(counts_of(events))
  stream = encoded(events, shares)
  for size in 0..stream.size { expect decoded(stream[..size], shares, 50) is none }
  expect decoded(stream + [0], shares, 50) is none
  expect decoded([0] + stream, shares, 50) is none
  for size in [0, 49, 51, 5000] { expect decoded(stream, shares, size) is none }
}

test "a stream is refused if a state doesn't end at 0" {
  shares = normalise([1, 1, 1])
  expect decoded([0x80, 0, 0, 0, 0, 0, 0], shares, 0) is not none
  for at in 1..7 {
    var stream: List<u8> = [0x80, 0, 0, 0, 0, 0, 0]
    stream[at] = 0x10
    expect decoded(stream, shares, 0) is none
  }
}

test "junk is refused, unless it's what some events encode to" (
  junk: List<u8>,
  counts: Counts,
  size: u8,
) {
  shares = normalise(counts)
  events = decoded(junk, shares, size)
  expect events is none or (events is some(found) and encoded(found, shares) == junk)
}
