# photons
A Stet package that records a fog simulation's scatter, absorb and reflect events compactly, and plays them back exactly. If 96% of the events are scatters, each takes about 0.275 bits.

It's a table-driven asymmetric numeral system (tANS) coder. It counts each block's events, normalises the counts to fill a table of 4,096 slots, and codes the events with four states that take turns over one bit stream. Blocks stand alone, and are coded on all cores.

## Using it
Add the package to your program with `stet add PATH/TO/THIS/FOLDER fog/photons`. It needs no permissions. This example writes a file, so it needs `may edit run.photons` among the limits in your package.stet.

```stet
import io
import fog/photons { Event, Recorder }

fn main() {
  // Hand a Recorder events as they happen, and write out whatever it returns.
  io.save_with("run.photons", write => {
    var recorder = Recorder()
    for _ in 0..1_000_000 { write(recorder.add([:scatter, :scatter, :absorb])) }
    write(recorder.finish())
  })

  // Play them back a block at a time. This fails if the file is damaged or cut short.
  var file = io.reader("run.photons"), absorbed = 0
  photons.play(() => file.next(), events => {
    absorbed += events.count(event => event == Event.absorb)
  })

  Console.print("{absorbed} photons were absorbed")
}
```

| For | Write with | Read with |
|-|-|-|
| A recording of any length, in fixed memory | `Recorder` | `play` |
| A recording that fits in memory | `encode` | `decode`, or `split_blocks` to get at its blocks |
| One block of up to 16,777,216 events, to store or share among threads in your own way | `encode_block` | `decode_block` |

photons.stet describes each of them. If you don't trust a recording, use `play` or give `decode` a `max_events`, since a 19-byte block can stand for 16 million events. The checksums catch accidents, and not forgery.

The format is described at the top of block.stet, bit_stream.stet, tables.stet and recording.stet, in coder/.

## The demo
It makes up photons, with about two events each.

    stet build demo/main.stet -o tmp/fog
    tmp/fog record 1000000000 > tmp/billion.photons
    tmp/fog play < tmp/billion.photons
    tmp/fog check 1000000000 < tmp/billion.photons

That's 1.94 billion events in 66.7 MB, which is within 0.1% of their entropy. `record` makes up the events and encodes them, `play` decodes them and counts each kind, and `check` makes them up again and compares each one. A kind that occurs takes at least one slot, so a block that has all three costs at least 0.0007 bits an event, however lopsided it is.

## Speed and memory
bench/main.stet records a billion photons to a file and plays them back, counting every event. That's two billion events, mostly at 96% scatters, with a tenth of them at 99.9% and a tenth at 80%. These are the best times on a shared four-core Xeon, where some runs took half as long again:

| Events are handed in | Recording | Playing | Peak memory |
|-|-|-|-|
| A photon at a time | 4.6 s | 0.55 s | 13 MB |
| A million at a time | 2.7 s | 0.55 s | 14 MB |

About 2.1 s of each recording is the benchmark making up its photons. One core takes this long over a block of the default size:

| Scatters | Encoding | Decoding |
|-|-|-|
| 99.9% | 0.43 ms | 0.07 ms |
| 96% | 0.61 ms | 0.55 ms |
| 80% | 0.94 ms | 1.0 ms |

Events wait in two bits each (packed.stet). In a large block where one kind has more than about 92% of them, both directions skip over its runs (runs.stet and skipper.stet). Otherwise they step through every event, and the bytes are the same either way.

## What's proved
- The normalised counts always fill the table exactly.
- Normalising gives a slot to every kind of event that was counted, and each kind's share is within two slots of its exact proportion. That the events are counted exactly, and that the table is then laid out by those shares, is only tested.
- `decode_block` accepts only bytes that have the size and the CRC-32 that they state. If it accepts a block, it refuses that block cut short anywhere, or with any one byte changed.
- `decode_block` always ends, and no bytes can make it panic, short of running out of memory.
- `decode` never returns more than `max_events` events.
- Between calls, a Recorder's waiting blocks have at most 16,777,216 events, and it has at most 8,192 others.

## What's only tested
- **That decoding returns precisely the events that were recorded.** The tests cover generated events, every block of up to five, blocks that are empty or of one kind, one rare event among millions, blocks of the largest size, and a billion photons. Stepping and skipping are both compared with a plain textbook coder: they write the same bytes as it does, and accept the same streams.
- That a recording is refused if it's cut short, has a flipped bit, or has blocks missing, repeated or out of order, and that `play` delivers the blocks before the damage.
- That a billion photons give the same bytes as they did before the package was tuned, so older recordings still play.
- That blocks decode by themselves, and that one core writes the same bytes as several.
- How well it compresses. Time and memory were measured by hand.

Indexes and sums in the encoder, and in the code that goes from block to block, are checked at run time.
