// Reads millions of small blocks and two of the largest under a limit. Each call is stopped if it
// allocates too much.

import photons { Event, Photons, TooManyEvents }
import tasks
import ./helpers/pieces { Pieces }

type Call = events | all_photons | range(Size, Size) | range_in_pieces(Size, Size)

fn main() {
  scatters = repeated(photons.encode([:scatter]), 5_000_000, 95_000_005)
  check(scatters, :events, limit: 0, megabytes: 100, expected: none)
  check(scatters, :events, limit: 5_000_000, megabytes: 100, expected: 5_000_000)

  empty = repeated(Pieces(photons.encode_block([]), 19).rescue().written, 5_000_000, 95_000_005)
  check(empty, :events, limit: 0, megabytes: 100, expected: 0)

  small = repeated(recording_of_lone_scatters(1), 2_000_000, 82_000_005)
  for call in [Call.all_photons] + ranges(0, 2_000_000) + ranges(0, 1 << 56) {
    check(small, call, limit: 2_000_000, megabytes: 100, expected: 2_000_000)
  }

  large = repeated(recording_of_lone_scatters(photons.max_block_events), 2, 87)
  for call in ranges(1, 33_554_430) { check(large, call, limit: 10, megabytes: 20, expected: none) }
  for call in ranges(16_777_211, 10) + ranges(33_554_422, 1000) {
    check(large, call, limit: 10, megabytes: 350, expected: 10)
  }
}

fn ranges(first: Size, count: Size) -> List<Call> {
  [:range(first, count), :range_in_pieces(first, count)]
}

// Returns a recording of one block, which has so many photons of one scatter each.
fn recording_of_lone_scatters(count: photons.BlockEvents) -> List<u8> {
  bounds = List<Size>.filled_by(count + 1, at => at)
  photons.encode_photons(Photons.from_bounds(List.filled(count, Event.scatter), bounds), count)
}

fn repeated(recording: [u8], times: Size, size: Size) -> List<u8> {
  bytes = photons.join(List.filled(times, recording))
  if bytes.size != size { panic("the recording has {bytes.size} bytes") }
  bytes
}

// Expects so many scatters, each a photon by itself, or none if they should be too many.
fn check(bytes: [u8], call: Call, limit: Size, megabytes: Int, expected: Size?) {
  found = tasks.isolated(limits: tasks.Limits { memory: megabytes * 1_000_000 }, () => {
    count_scatters(bytes, call, limit)
  })

  // A call that's isolated runs on one core, so it's made again on all of them.
  if found != expected or count_scatters(bytes, call, limit) != expected {
    panic("{call} gave another answer under a limit of {limit}")
  }
}

fn count_scatters(bytes: [u8], call: Call, limit: Size) -> Size? {
  found = match call {
    :events => return photons.decode(bytes, limit).count(event => event == :scatter)
    :all_photons => photons.decode_photons(bytes, limit)
    :range(first, count) => photons.decode_range(bytes, first, count, limit).photons
    :range_in_pieces(first, count) => Pieces(bytes, 65_536).read_range(first, count, limit).photons
  } catch TooManyEvents(_) {
    return none
  }

  if found.count() != found.events.size { panic("photons were merged") }
  found.events.count(event => event == :scatter)
}
