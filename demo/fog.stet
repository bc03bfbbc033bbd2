// Makes up photons in a thin fog. Each has at least one event, and about two on average.

import parallel
import photons { Event, Photons }
import splitmix

// Chances are out of 65,536. So 96% of events are scatters, 3% absorbs and 1% reflects, and a
// photon that isn't absorbed leaves the fog half of the time.
const absorb_chance = 1966
const reflect_chance = 655
const leave_chance = 32_768

const burst_photons = 1 << 19
const bursts_at_once = 16

// The same number of photons always gives the same events, on any number of cores.
pub type Fog<Burst: Owned> {
  photons: Size,
  make_burst: fn(Size, u64) -> Burst,
  next_burst: Size,
  ready: List<Burst>,
}

// Gives the photons' events, without their ends.
pub fn events_of(photons: Size) -> Fog<List<Event>> {
  Fog { photons, make_burst: event_burst, next_burst: 0, ready: [] }
}

// Gives the same events as whole photons.
pub fn whole_photons(photons: Size) -> Fog<Photons> {
  Fog { photons, make_burst: photon_burst, next_burst: 0, ready: [] }
}

pub Fog<Burst> is Iterator {
  // Returns the next burst of photons. Several bursts are made at once, on all cores.
  fn next(edit self) -> Burst? {
    if @ready.is_empty() {
      (photons, first, make_burst) = (@photons, @next_burst, @make_burst)
      count = min(bursts_at_once, photons.ceil_div(burst_photons) - first)
      @ready = parallel.filled_by(count, i => {
        make_burst(min(burst_photons, photons - (first + i) * burst_photons), u64(first + i))
      })

      @ready.reverse()
      @next_burst += count
    }

    @ready.pop()
  }
}

fn event_burst(photons: Size, seed: u64) -> List<Event> {
  var state = splitmix.mix(seed), left = photons, events = List<Event>()
  events.reserve(2 * photons)
  while left > 0 {
    (event, is_last) = next_event(edit state)
    events.push(event)
    left -= Int(is_last)
  }

  events
}

fn photon_burst(count: Size, seed: u64) -> Photons {
  var state = splitmix.mix(seed), done = 0, events = List<Event>()
  var bounds = List<Size>.filled(count + 1, 0)
  events.reserve(2 * count)
  while done < count {
    // Each event moves its photon's end, so there's no branch to predict.
    (event, is_last) = next_event(edit state)
    events.push(event)
    bounds[done + 1] = events.size
    done += Int(is_last)
  }

  Photons.from_bounds(events, bounds)
}

// Returns an event, and whether its photon ends there.
inline fn next_event(edit state: u64) -> (Event, Bool) {
  random = splitmix.next(edit state)
  roll = random & 0xffff
  event = Event.all[Int(roll < absorb_chance + reflect_chance) + Int(roll < reflect_chance)]
  (event, (event == :absorb) | (random >> 48 < leave_chance))
}
