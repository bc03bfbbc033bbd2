// A program that uses the package. Try `fog record 1000000 | fog play`.

import cli
import io
import photons { Event, Recorder }
import ./fog { Fog }

// Records made-up photons, and plays them back.
type Command =
  | record(photons: Size)  // write a recording of this many photons to standard output
  | play                   // count the events of the recording on standard input
  | check(photons: Size)   // compare the recording on standard input with this many photons

Command is cli.Cli

type Mismatch {}

Mismatch is Shown {
  fn text(self) -> Text { "the recording has other events than those photons did" }
}

fn main() -> u8 {
  command = cli.read<Command>("fog") catch e { return cli.report(e) }
  match command {
    :record(count) => record(count)
    :play => play()
    :check(count) => check(count)
  }

  0
}

fn record(photon_count: Size) {
  var recorder = Recorder()
  for events in Fog(photon_count) { io.write_stdout(recorder.add(events)) }
  io.write_stdout(recorder.finish())
}

fn play() {
  var counts = [0; 3]
  photons.play(
    () => io.read_stdin_chunk(),
    events => {
      for kind in Event.all { counts[Int(kind)] += events.count(event => event == kind) }
    },
  )

  for kind in Event.all {
    Console.print("{kind.name} {counts[Int(kind)].with_commas()}")
  }
}

// Runs the fog again beside the recording, so that neither has to fit in memory.
fn check(photon_count: Size) {
  var fog = Fog(photon_count), burst = List<Event>(), at = 0, total = 0
  photons.play(
    () => io.read_stdin_chunk(),
    events => {
      var done = 0
      while done < events.size {
        if at == burst.size {
          burst = fog.next() else fail Mismatch {}
          at = 0
        }

        size = min(events.size - done, burst.size - at)
        if events[done..done + size] != burst[at..at + size] { fail Mismatch {} }
        done += size
        at += size
      }

      total += events.size
    },
  )

  if at < burst.size or fog.next() is not none { fail Mismatch {} }
  Console.print("all {total.with_commas()} events match")
}
