// Made-up events for tests.

import random
import ./events { Event }

// The weights are those of scatter, absorb and reflect.
pub fn made_up(size: Size, weights: [F64], seed: Int = 1) -> List<Event> {
  var rng = random.new(seed)
  List.filled_by(size, _ => Event.all[rng.weighted(weights) else panic("no weights")])
}

pub fn foggy(size: Size, seed: Int = 1) -> List<Event> { made_up(size, [96.0, 3.0, 1.0], seed) }
