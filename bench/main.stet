// Times a whole fog run: made-up photons are recorded to a file, and then played back from it.
//
//     stet build bench/main.stet -o tmp/bench
//     tmp/bench each 1000000000 tmp/run.photons
//     tmp/bench bulk 1000000000 tmp/run.photons
//     tmp/bench whole 1000000000 tmp/run.photons

import cli
import io
import photons { Event, Recorder }
import random
import splitmix

// Records made-up photons in a file, plays them back, and says how long that took.
type Command =
  | each(photons: Size, file: cli.File)   // hand in each photon's events as they happen
  | bulk(photons: Size, file: cli.File)   // hand in about a million events at a time
  | whole(photons: Size, file: cli.File)  // hand in each photon, and keep where it ends

Command is cli.Cli

// How many of a pool's events aren't scatters. A quarter of those are reflects.
table Fog | rare: Int {
  usual   | 655
  clear   | 16
  murky   | 3277
}

const pool_size = 1 << 14
const max_photon_events = 4

// The fog changes after this many photons, which is about ten blocks.
const stretch_photons = 5_000_000
const bulk_events = 1_000_000

fn main() -> u8 {
  command = cli.read<Command>("bench") catch e { return cli.report(e) }
  match command {
    :each(count, file) => time_run(file.path(), () => record_each(count, file.path()))
    :bulk(count, file) => time_run(file.path(), () => record_bulk(count, file.path()))
    :whole(count, file) => time_whole_run(count, file.path())
  }

  0
}

fn time_run(file: Path, record: fn() fails io.Error) {
  start = Clock.monotonic()
  record()
  recorded = Clock.monotonic()
  var reader = io.reader(file), counts = [0; 3]
  photons.play(() => reader.next(), events => tally(events, edit counts))
  report(start, recorded, counts)
}

fn time_whole_run(count: Size, file: Path) {
  start = Clock.monotonic()
  io.save_with(file, write => {
    photons.record_photons(write, recorder => {
      each_photon(count, (events, size) => recorder(:add(events[..size])))
    })
  })

  recorded = Clock.monotonic()
  var reader = io.reader(file), counts = [0; 3]
  photons.play_photons(() => reader.next(), block => tally(block.events, edit counts))
  report(start, recorded, counts)
}

fn report(start: MonotonicTime, recorded: MonotonicTime, counts: [Int; 3]) {
  Log.line("record {(recorded - start).ms()} ms, play {(Clock.monotonic() - recorded).ms()} ms")
  for kind in Event.all { Console.print("{kind.name} {counts[Int(kind)]}") }
}

fn record_each(count: Size, file: Path) {
  io.save_with(file, write => {
    photons.record(write, recorder => {
      each_photon(count, (events, size) => recorder(:add(events[..size])))
    })
  })
}

fn record_bulk(count: Size, file: Path) {
  io.save_with(file, write => {
    var recorder = Recorder(), adding = 0s
    var buffer = List.filled(bulk_events + max_photon_events, Event.scatter), filled = 0
    each_photon(count, (events, size) => {
      buffer[filled..filled + max_photon_events].copy_from(events)
      filled += size
      if filled >= bulk_events {
        start = Clock.monotonic()
        bytes = recorder.add(buffer[..filled])
        adding += Clock.monotonic() - start
        write(bytes)
        filled = 0
      }
    })

    write(recorder.add(buffer[..filled]))
    write(recorder.finish())
    Log.line("in add {adding.ms()} ms")
  })
}

// Calls visit with four events for each photon, and with how many of them it really has, which is
// two on average. They're from a random place in a shuffled pool, so that making them up takes
// little of the time. Of every ten stretches, one is clear and one is murky.
inline fn each_photon<E>(count: Size, visit: fn([Event], Int) fails E) fails E {
  var state: u64 = 1
  for stretch in 0..count.ceil_div(stretch_photons) {
    pool = shuffled_pool(
      match stretch % 10 {
        3 => :clear
        7 => :murky
        else => :usual
      },
      stretch,
    )
    for _ in 0..min(stretch_photons, count - stretch * stretch_photons) {
      roll = splitmix.next(edit state)
      at = Int(roll & (pool_size - 1))
      visit(pool[at..at + max_photon_events], [1, 1, 1, 2, 2, 2, 3, 4][Int(roll >> 61)])
    }
  }
}

fn shuffled_pool(fog: Fog, seed: Int) -> [Event; pool_size + max_photon_events] {
  var pool = [Event.scatter; pool_size + max_photon_events], rng = random.new(seed)
  pool[..fog.rare].fill(:absorb)
  pool[..fog.rare / 4].fill(:reflect)
  rng.shuffle(edit pool)
  pool
}

simd fn tally(events: [Event], edit counts: [Int; 3]) {
  absorbs = events.count(event => event == :absorb)
  reflects = events.count(event => event == :reflect)
  counts[0] += events.size - absorbs - reflects
  counts[1] += absorbs
  counts[2] += reflects
}
