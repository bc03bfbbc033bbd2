// A program that uses the package. Try `fog record 1000000 | fog play`.

import cli
import io
import photons { Event }
import ./fog { events_of, whole_photons }

// Records made-up photons, and plays them back.
type Command =
  | record(photons: Size)  // write a recording of this many photons to standard output
  | play  // count the events of the recording on standard input
  | check(photons: Size)  // compare the recording on standard input with this many photons
  | record_ends(photons: Size)  // the same as record, but keep where each photon ends
  | scatters  // count the absorbed photons on standard input by their number of scatters
  | range(first: Size, count: Size)  // print some photons of the recording on standard input

Command is cli.Cli

type Mismatch {}

Mismatch is Shown {
  fn text(self) -> Text { "the recording has other events than those photons did" }
}

fn main() -> u8 {
  command = cli.read<Command>("fog") catch e { return cli.report(e) }
  match command {
    :record(count) => record(count)
    :play => play()
    :check(count) => check(count)
    :record_ends(count) => record_ends(count)
    :scatters => print_scatters()
    :range(first, count) => print_range(first, count)
  }

  0
}

fn record(photon_count: Size) {
  photons.record(io.write_stdout, recorder => {
    for events in events_of(photon_count) { recorder(:add(events)) }
  })
}

fn play() {
  var counts = [0; 3]
  photons.play(
    () => io.read_stdin_chunk(),
    events => {
      for kind in Event.all { counts[Int(kind)] += events.count(event => event == kind) }
    },
  )

  for kind in Event.all {
    Console.print("{kind.name} {counts[Int(kind)].with_commas()}")
  }
}

// Runs the fog again beside the recording, so that neither has to fit in memory.
fn check(photon_count: Size) {
  var fog = events_of(photon_count), burst = List<Event>(), at = 0, total = 0
  photons.play(
    () => io.read_stdin_chunk(),
    events => {
      var done = 0
      while done < events.size {
        if at == burst.size {
          burst = fog.next() else fail Mismatch {}
          at = 0
        }

        size = min(events.size - done, burst.size - at)
        if events[done..done + size] != burst[at..at + size] { fail Mismatch {} }
        done += size
        at += size
      }

      total += events.size
    },
  )

  if at < burst.size or fog.next() is not none { fail Mismatch {} }
  Console.print("all {total.with_commas()} events match")
}

fn record_ends(photon_count: Size) {
  photons.record_photons(io.write_stdout, recorder => {
    for burst in whole_photons(photon_count) { recorder(:add_all(burst)) }
  })
}

fn print_scatters() {
  var absorbed_after = List<Int>()
  photons.play_photons(
    () => io.read_stdin_chunk(),
    block => {
      for number in 0..block.count() {
        photon = block.at(number)
        if photon.last() != Event.absorb { continue }
        scatters = photon.count(event => event == :scatter)
        absorbed_after.grow_to(scatters + 1, 0)
        absorbed_after[scatters] += 1
      }
    },
  )

  for scatters, count in absorbed_after {
    Console.print(
      "{count.with_commas()} absorbed after {scatters.with_noun("scatter", "scatters")}"
    )
  }
}

fn print_range(first: Size, count: Size) {
  range = photons.read_range(() => io.read_stdin_chunk(), first, count)
  for i in 0..range.photons.count() {
    names = range.photons.at(i).map(event => event.name)
    Console.print("{(first + i).with_commas()}: {names.join(" ")}")
  }

  Console.print(
    "of {range.total_photons.with_commas()} photons and {range.total_events.with_commas()} events"
  )
}
