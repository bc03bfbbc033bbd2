// Decodes a lopsided stream by going straight from one event that takes bits to the next.
//
// Only the commonest kind can take no bits, and in a thin fog nine events in ten take none. So each
// state has a *stop*, which is the first of its coming events that does take some, and a table says
// how far off that is. The four states' stops are made in the order of their events, since that's
// the order of their bits in the stream. All the events between are filled in beforehand.

part proofs/skipper

import cursor/low_bits { word_matches }
import ./bit_stream { States, lanes, decoder_tile_events, word_at }
import ./events { Event, max_block_events }
import ./shares { Shares, table_size }
import ./stream { Stream, never_goes_back, word_makes_the_step }
import ./tables { Decoding, State }

// From its lowest bit, a stop has 4 bits for its width, 12 for its base, 2 for its event, and then
// that event's place in the tile. So stops sort by their places.
type Stop = u32
const event_shift = 16
const absorb_bit = 1 << event_shift
const reflect_bit = 2 << event_shift
const place_shift = 18
const one_round = lanes << place_shift

// A state's stop, with its place counted from the state's last event. That's less than a tile away.
type Skip = u32 where one_round <= it < decoder_tile_events << place_shift

inline fn place_of(stop: Stop) -> Int { Int(stop >> place_shift) }

fn event_of(stop: Stop) -> Event {
  if (stop & reflect_bit) != 0 {
    :reflect
  } else if (stop & absorb_bit) != 0 {
    :absorb
  } else {
    :scatter
  }
}

pub type Skipper {
  common: Event,
  skips: [Skip; table_size],
  stop_events: [Event; table_size],

  // How many bits have been read, and the four stops in order. The last of `later` is a filler.
  pub readonly position: Int,
  next: Stop,
  later: [Stop; lanes],

  // What it's reading, and how many events it has read.
  pub readonly stream: ProofOnly<Stream>,
  pub readonly done: ProofOnly<Size>,
  shares: ProofOnly<Shares>,
}
  claim are_in_order(@next, @later)
  claim @stream.steps.follows(@shares) and are_skips(@stream.steps, @common, @skips, @stop_events)

  // It's just where stepping through that many events would have left it.
  claim @position == @stream.position(@done)
  claim are_stops(@stream, @common, @done, @done, @next, @later)

const filler = u32.max_value()

spec fn are_in_order(next: Stop, later: [Stop; lanes]) -> Bool {
  next <= later[0] <= later[1] <= later[2] and later[3] == filler
}

// Each stop that's made is replaced by a later one, so this grows.
spec fn progress(next: Stop, later: [Stop; lanes]) -> Int {
  Int(next) + Int(later[0]) + Int(later[1]) + Int(later[2])
}

// A stop may be in the tile after this one.
pub type Tiles = [Event; 2 * decoder_tile_events]

pub fn Skipper.new(
  steps: Decoding,
  shares: Shares,
  position: Int,
  states: States,
  stream: ProofOnly<Stream>,
) -> Skipper {
  proved require steps.follows(shares), steps == stream.steps, position == stream.position(0)
  proved require every lane in 0..lanes { states[lane] == stream.state(lane) }
  claim result.stream == stream and result.done == 0

  common = shares.commonest()
  var skips: [Skip; table_size] = [one_round; table_size], stop_events = [common; table_size]
  for state in 0..table_size {
    invariant every earlier in 0..state { has_skip(steps, common, skips, stop_events, earlier) }

    // A step that takes no bits leads to an earlier state, unless one kind has every slot.
    proof tables.only_commonest_is_free(steps, shares, state)
    base = Int(steps.base[state])
    if steps.width[state] == 0 and base < state and Skip.of(skips[base] + one_round) is some(skip) {
      (skips[state], stop_events[state]) = (skip, stop_events[base])
    } else {
      event = steps.event[state]
      skips[state] =
        one_round + (u32(Int(event)) << event_shift) + (u32(base) << 4) + steps.width[state]
      stop_events[state] = event
    }
  }

  prove are_skips(steps, common, skips, stop_events)

  var stops = [u32(0); lanes]
  for lane, state in states {
    invariant every k in 0..lane {
      is_stop(stream, common, 0, 0, stops[k]) and place(stops[k]) % 4 == k
    }

    proof skip_reaches_its_stop(stream, common, skips, stop_events, lane)
    stops[lane] = first_stop(skips[state], lane)
  }

  [next, second, third, fourth] = in_order(stops)
  Skipper {
    common,
    skips,
    stop_events,
    position,
    next,
    later: [second, third, fourth, filler],
    stream,
    done: proof_only(0),
    shares: proof_only(shares),
  }
}

fn in_order(stops: [Stop; lanes]) -> [Stop; lanes] {
  claim result[0] <= result[1] <= result[2] <= result[3]
  claim every k in 0..lanes { stops.has(result[k]) and result.has(stops[k]) }
  claim if are_of_all_lanes(stops[0], stops[1], stops[2], stops[3]) {
    are_of_all_lanes(result[0], result[1], result[2], result[3])
  }

  var sorted = copy stops
  sorted.sort()
  prove sorted.has(stops[0])
    and sorted.has(stops[1])
    and sorted.has(stops[2])
    and sorted.has(stops[3])
  sorted
}

// Returns the stop of a state whose next event is at this place in the first round.
fn first_stop(skip: Skip, place: Int) -> Stop {
  require 0 <= place < lanes

  skip - one_round + (u32(place) << place_shift)
}

// Whether all four states are 0, which is a state that never skips.
pub fn Skipper.has_ended(self) -> Bool {
  claim result == every i in @done..@done + lanes { @stream.state(i) == 0 }

  prove has_skip(@stream.steps, @common, @skips, @stop_events, 0)

  // A lane's state is 0 just when its stop is state 0's, and is in the first round.
  proof {
    stop_shows_a_zero(@stream, @shares, @common, @done, @next)
    stop_shows_a_zero(@stream, @shares, @common, @done, @later[0])
    stop_shows_a_zero(@stream, @shares, @common, @done, @later[1])
    stop_shows_a_zero(@stream, @shares, @common, @done, @later[2])
  }

  [@next, @later[0], @later[1], @later[2]]
    == [0, 1, 2, 3].map(place => first_stop(@skips[0], place))
}

// Puts the next events at the start of tiles. Returns false if the stream runs out.
pub simd fn Skipper.read(edit self, padded: [u8], count: Int, edit tiles: Tiles) -> Bool {
  require 0 <= count <= decoder_tile_events
  proved require padded == @stream.bytes, @done <= max_block_events
  claim @stream == old @stream
  claim if result {
    @done == old @done + count and @stream.has_events(old @done, tiles[..count])
  } else {
    @stream.position(old @done + count) > @stream.end()
  }

  // The stops that were found during the last tile haven't been put in this one yet.
  tiles[..count].fill(@common)
  @put_stop(@next, edit tiles)
  @put_stop(@later[0], edit tiles)
  @put_stop(@later[1], edit tiles)
  @put_stop(@later[2], edit tiles)
  proof tile_is_begun(@stream, @common, @done, tiles[..count], @next, @later)

  var next = @next, later = copy @later, position = @position
  end = u32(count) << place_shift
  while next < end {
    // The tile has its events as far as the next stop, and the position is at that stop's bits.
    invariant are_in_order(next, later)
    invariant is_read_up_to(@stream, @common, @done, tiles[..count], position, next, later)
    decreases lanes * Int(filler) - progress(next, later)

    proof {
      prove position == @stream.position(@done + place(next))
      never_goes_back(@stream, @done + place(next), @done + count)
    }

    // A word has enough bits for any four stops. They're written out, since a loop isn't unrolled.
    var word = word_at(padded, position) else return false
    @make_stop(edit next, edit later, edit word, edit position, edit tiles, count, 48)
    if next >= end { break }
    @make_stop(edit next, edit later, edit word, edit position, edit tiles, count, 36)
    if next >= end { break }
    @make_stop(edit next, edit later, edit word, edit position, edit tiles, count, 24)
    if next >= end { break }
    @make_stop(edit next, edit later, edit word, edit position, edit tiles, count, 12)
  }

  proof tile_is_finished(@stream, @common, @done, tiles[..count], position, next, later)
  @position = position
  @next = next - end
  @later = [later[0] - end, later[1] - end, later[2] - end, filler]
  @done = proof_only(@done + count)
  true
}

inline fn Skipper.put_stop(self, stop: Stop, edit tiles: Tiles) {
  proved require is_stop(@stream, @common, @done, @done, stop)
  claim tiles == (old tiles).with_item_at(place(stop), @stream.event(@done + place(stop)))

  tiles[place_of(stop)] = event_of(stop)
}

// Takes the next stop's bits, and puts its state's new stop in order among the other three. The
// last two numbers are for the proof: the tile's size, and how many of the word's bits are good.
inline fn Skipper.make_stop(
  self,
  edit next: Stop,
  edit later: [Stop; lanes],
  edit word: u64,
  edit position: Int,
  edit tiles: Tiles,
  _count: Int,
  _bits: Int,
) {
  require next < decoder_tile_events << place_shift
  proved require place(next) < _count <= decoder_tile_events, are_in_order(next, later)
  proved require is_read_up_to(@stream, @common, @done, tiles[.._count], position, next, later)
  proved require _bits >= 12, word_matches(word, @stream.bytes, position, 0, _bits)
  claim are_in_order(next, later) and progress(next, later) > progress(old next, old later)
  claim is_read_up_to(@stream, @common, @done, tiles[.._count], position, next, later)
  claim word_matches(word, @stream.bytes, position, 0, _bits - 12)

  spec i = @done + place(next)
  proof stop_takes_its_step(
    @stream,
    @common,
    @done,
    tiles[.._count],
    position,
    next,
    later,
    word,
    _bits,
  )
  width = Int(next & 15)
  state = Int((u64(next >> 4) | (word & ((u64(1) << width) - 1))) & (table_size - 1))
  word >>= width
  position += width
  stop = (next & ~u32((1 << place_shift) - 1)) + @skips[state]
  proof new_stop_follows(@stream, @common, @skips, @stop_events, @done, next, stop)
  tiles[place_of(stop)] = @stop_events[state]
  insert(stop, edit next, edit later)
  proof stop_is_made(
    @stream,
    @common,
    @done,
    (old tiles)[.._count],
    old next,
    old later,
    stop,
    tiles[.._count],
    next,
    later,
  )
}

// This has no branch, since the order is random. The later stops are one vector.
inline fn insert(stop: Stop, edit next: Stop, edit later: [Stop; lanes]) {
  proved require are_in_order(next, later)
  claim are_in_order(next, later) and is_inserted(stop, old later, next, later)

  next = min(stop, later[0])
  shifted = [later[1], later[2], later[3], later[3]]
  for k in 0..lanes { later[k] = max(later[k], min(stop, shifted[k])) }
}
