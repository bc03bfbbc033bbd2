// Makes up photons in a thin fog. Each has at least one event, and about two on average.

import parallel
import photons { Event }
import splitmix

// Chances are out of 65,536. So 96% of events are scatters, 3% absorbs and 1% reflects, and a
// photon that isn't absorbed leaves the fog half of the time.
const absorb_chance = 1966
const reflect_chance = 655
const leave_chance = 32_768

const burst_photons = 1 << 19
const bursts_at_once = 16

// The same number of photons always gives the same events, on any number of cores.
pub type Fog { photons: Size, next_burst: Size, ready: List<List<Event>> }

pub fn Fog.new(photons: Size) -> Fog { Fog { photons, next_burst: 0, ready: [] } }

pub Fog is Iterator {
  // Returns the events of the next burst of photons. Several bursts are made at once, on all cores.
  fn next(edit self) -> List<Event>? {
    if @ready.is_empty() {
      (photons, first) = (@photons, @next_burst)
      count = min(bursts_at_once, photons.ceil_div(burst_photons) - first)
      @ready = parallel.filled_by(count, i => {
        burst(min(burst_photons, photons - (first + i) * burst_photons), seed: u64(first + i))
      })

      @ready.reverse()
      @next_burst += count
    }

    @ready.pop()
  }
}

fn burst(photons: Size, seed: u64) -> List<Event> {
  var state = splitmix.mix(seed), left = photons, events = List<Event>()
  events.reserve(2 * photons)
  while left > 0 {
    random = splitmix.next(edit state)
    roll = random & 0xffff
    event = Event.all[Int(roll < absorb_chance + reflect_chance) + Int(roll < reflect_chance)]
    events.push(event)
    left -= Int((event == :absorb) | (random >> 48 < leave_chance))
  }

  events
}
