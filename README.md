# photons
This Stet package records a fog simulation's scatter, absorb and reflect events compactly, and plays them back exactly. If 96% of the events are scatters, each takes about 0.275 bits, and a billion photons stream through in seconds. It can also keep where each photon ends, read photons by their numbers, join recordings, and rescue what a dead run left.

## Record a run and play it back
Make a program, and add the package to it.

    stet new . tool empty
    stet add PATH/TO/THIS/FOLDER fog/photons

Put this in src/main.stet.

```stet
import io
import fog/photons { Event }

fn main() {
  // Hand in events as they happen. The recording is finished for you when your code returns.
  io.save_with("run.photons", write => {
    photons.record(write, recorder => {
      for _ in 0..1_000_000 { recorder(:add([:scatter, :scatter, :absorb])) }
    })
  })

  // Play them back a block at a time. This fails if the file is damaged or cut short.
  var file = io.reader("run.photons"), absorbed = 0
  photons.play(() => file.next(), events => {
    absorbed += events.count(event => event == Event.absorb)
  })

  Console.print("{absorbed} photons were absorbed")
}
```

Let the program use its file, and run it. It prints "1000000 photons were absorbed". The later examples run in the same way.

    stet needs src/main.stet --fix
    stet run

`play` reads from a source, which is a closure that returns the recording's next piece. **An empty piece doesn't end a source, and only none does.** So a source that ends by returning empty pieces is asked forever.

## What is proved
These hold for every input. The claims about several calls together are in proved.stet.

- **You get back what you recorded.** Decoding gives precisely the events or photons that were encoded or handed to a recorder, in order, at any block size and wherever you flushed. After a flush, the bytes so far hold all that you've recorded.
- **Playing gives the same.** If `play` or `play_photons` succeeds, it has visited precisely the events or photons of a whole recording, however that was cut into pieces. Neither refuses a sound recording of its kind.
- **Each block decodes with no other,** and a recording's blocks have all its events between them.
- **The table is right.** The normalised counts fill it exactly, each is within two slots of its true proportion, and any event that occurs gets a slot.
- **Damage is refused.** A reader only accepts a recording if its headers, checksums and end mark are right and nothing follows, whichever range you ask for. A block or a recording that's cut anywhere is refused, and so is a block with any one byte changed.
- **A range of a sound photon recording has just the photons with those numbers,** and the right totals. It's never refused as damaged, and `decode_range` succeeds wherever `decode_photons` does.
- **A join has just its parts' blocks,** in order and byte for byte, from memory or from pieces. It refuses no sound part, and never makes a damaged one look sound.
- **A rescue keeps just the blocks before the first damage,** and counts their events. It reports a cut, and leaves a sound recording unchanged. That's for inputs of up to 2^56 bytes. If a rescue or `join_pieces` fails, what it wrote isn't a whole recording.
- **No bytes crash a reader.** No index goes out of range, and the calls that take no closure always end without a panic, given valid arguments and enough memory.
- **What's held doesn't grow with the recording.** The blocks that wait in a player, or in a recorder between calls, have at most 16,777,216 events, besides the one that's being filled. A source buffers less than 25.2 MB besides its latest piece. The calls that take a `max_events` hold at most 4,096 undecoded blocks, and never return more events than that limit.

The proofs rely on the compiler and on the claims of Stet's libraries, and take a parallel loop to give what a plain one would. Calls that take your closures aren't proved to end. Their claims are about a log of what they read, visited and wrote, which exists only for the proof.

## What is only tested
- It's only tested that those calls log every use of a closure, use your arguments as you gave them, and pass on their result or your closure's failure.
- `record` and `record_photons` are only tested, though the recorders that they call are proved.
- Tests show that a recording is refused if it has a flipped bit, or blocks that are missing, repeated or out of order. The last three rest on a CRC, so they can't hold for every recording.
- Which problem and offset a refusal names is tested, as is what a player has visited by then. So is a rescue's handling of a wrong end mark, and its name for any damage but a cut.
- Tests show which events and photons go in which block, and that the blocks from `split_blocks` have all of a recording's photons. They show too that the bytes are those of a textbook coder with evenly spread slots, and don't depend on the cores or on how you handed events in. A billion photons' bytes are pinned, so older recordings still play.
- It's only tested that a range decodes just the blocks that it needs, and that `read_range` accepts one that's within its limit.
- Compression and total memory are tested, and not proved. Speed is measured by hand.

## Choosing a call
photons.stet describes each of these.

| What you have | Write it with | Read it with |
|-|-|-|
| Any number of events, in fixed memory | `record` | `play` |
| Events that fit in memory | `encode` | `decode`, or `split_blocks` for its blocks |
| One block, to share among threads yourself | `encode_block` | `decode_block` |
| Any number of photons, in fixed memory | `record_photons` | `play_photons` or `read_range` |
| Photons that fit in memory | `encode_photons` | `decode_photons`, `decode_range` or `decode_photon_block` |

If you need to keep a recorder in your own state, a `Recorder` or a `PhotonRecorder` returns the same bytes for you to write. Nothing warns you if you forget to `finish` one.

## Whole photons
A photon recording also keeps where each photon ends, and never splits one between blocks. The readers of events accept it too, but a recording of events is refused if you ask it for photons.

```stet
import io
import fog/photons { Event }

fn main() {
  // Hand in one photon at a time, or many with :add_all.
  io.save_with("run.photons", write => {
    photons.record_photons(write, recorder => {
      for _ in 0..1_000_000 { recorder(:add([:scatter, :scatter, :absorb])) }
    })
  })

  // Play them back a block at a time.
  var file = io.reader("run.photons"), absorbed = 0
  photons.play_photons(() => file.next(), block => {
    for number in 0..block.count() { absorbed += Int(block.at(number).last() == Event.absorb) }
  })

  // Or ask for ten from number 700,000, which only decodes the block that has them.
  file = io.reader("run.photons")
  range = photons.read_range(() => file.next(), 700_000, 10)
  Console.print("{absorbed} of {range.total_photons} photons were absorbed")
  Console.print("photon 700,000 had {range.photons.at(0).size} events")
}
```

Ends cost their entropy given each event's kind, and from 22 to 43 bytes a block. They're nearly free if every absorb and reflect ends a photon. The demo's photons end by a coin toss, so a billion of them take 302 MB with their ends and 67 MB without.

## Joining recordings
Files that are just put end to end are refused, so they have to be joined. This joins any number of them, which are in the folder runs/.

```stet
import io
import fog/photons

fn main() {
  parts = io.list_names("runs").map(name => io.read("runs/{name}"))
  io.save("joined.photons", photons.join(parts.map(part => part[..])))
}
```

`join_pieces` writes the same bytes in fixed memory.

```stet
import io
import fog/photons

fn main() {
  var files = io.list_names("runs").map(name => io.reader("runs/{name}"))
  io.save_with("joined.photons", write => {
    photons.join_pieces(files.size, part => files[part].next(), write)
  })
}
```

The parts may have different block sizes, and their photons are numbered straight through. If any part has no ends, the result has events but no photons. Nothing is decoded, but a part with a bad header, checksum or end mark is refused by its number.

## If a run dies
A recorder holds back up to 16 blocks, so that it can encode them on all cores. **A run that dies or fails loses what's held,** and gets no end mark. That's up to 16,777,216 events at the default block size, and up to 33,554,431 with larger blocks or very long photons. `:flush` writes all that's held, and starts a new block. `io.save_with` only keeps a file once it's whole, so this example writes straight to a new one.

```stet
import io
import fog/photons

fn main() {
  file = io.create_new("run.photons", replacing: none)
  io.sync_parent("run.photons")
  photons.record_photons(bytes => file.add(bytes), recorder => {
    for _ in 0..10 {
      for _ in 0..1_000_000 { recorder(:add([:scatter, :absorb])) }
      recorder(:flush)
      file.sync()  // A flush survives the program dying, and this the machine.
    }
  })

  file.sync()
}
```

Every reader refuses a recording that has no end mark, though a player visits its whole blocks first. `rescue` copies the blocks before the first damage, in fixed memory, and gives them an end mark.

```stet
import io
import fog/photons

fn main() {
  var file = io.reader("run.photons")
  io.save_with("rescued.photons", write => {
    rescued = photons.rescue(() => file.next(), write)
    Console.print("{rescued.event_count} events were kept")
    if rescued.damage is some(damage) { Console.print("{damage}") }
  })
}
```

Only the end mark shows that whole blocks were lost or moved. So a player only tells you that at the end, and a rescue refuses a wrong mark. If the mark is gone, nothing can tell.

## Limits
- **Very small blocks are slow and compress badly,** whether they come from a small block size or from flushing often. Events that take 0.28 bits each in the default blocks of 1,048,576 take 0.48 in blocks of 1,000, and 2.3 in blocks of 100. Leave a few hundred thousand events between flushes if you can.
- Each kind that occurs takes a slot, so a block with all three costs at least about 0.0007 bits an event. A kind that ends only some of its photons adds at least about 0.0004.
- **A 19-byte block can stand for 16 million events.** If you don't trust a recording, give `decode`, `decode_photons`, `decode_range` or `read_range` a `max_events`. The players have none, so fail from your visitor once it has had too many.
- **Under a limit, a call takes at most 350 MB, and 20 bytes for each event of the limit,** besides your input. That was worked out from the code, and measured on the worst recordings that we could make. Playing the largest photon blocks takes about 220 MB.
- A range that has more photons than its limit allows events is refused with no block decoded. But `read_range` can't look ahead, so it starts to decode once it holds 4,096 of the range's blocks, and may then still refuse it.
- **The checksums catch accidents, and not forgery.** A range believes the headers of the blocks that it skips, so a forged one can give it the wrong photons and totals. `decode_photons` and `play_photons` check every count.

## What can panic
A wrong argument panics. A block size or a photon's length has to be from 1 to 16,777,216, and `encode_block` takes at most that many events. `max_events`, `first`, `count` and `part_count` are from 0 to 2^56. A `Photons` has to have the photons that you ask it for, and the bounds that you make one from have to run from 0 to its number of events.

`stet add` reports four calls of `panic` and two unproved guards. Only the first of these can happen.

- The `panic` in steps.stet is for a photon of the wrong length, given to `record_photons`.
- Those in coded.stet and places.stet are proved never to be reached. They're there because `stet add` can't show without them that the next line is safe.
- The fourth isn't in the package's code. Stet counts one for a closure that takes a closure, as your code does in `record` and `record_photons`.
- One guard is the overflow check in Stet's own `round_up`, which is only given counts of up to 16,777,216.
- The other is on the count of events in source.stet. That's an i128, and the most bytes that can be read stand for at most 2^80 events.

It also reports loops that may not end. Those that ask your source for pieces go on for as long as it does, and the others are proved to end.

## Speed
These are the best times on one shared four-core Xeon, where some runs took half as long again. bench/main.stet makes up a billion photons, which have two billion events, records them to a file and plays them back. The recording times include making them up.

| What is handed in | Recording | Playing | Peak memory |
|-|-|-|-|
| Each photon's events, without its end | 4.8 s | 1.0 s | 13 MB |
| A million events at a time | 3.8 s | 1.0 s | 14 MB |
| Each photon, with its end | 15 s | 6.9 s | 46 MB |

Reading ten of the demo's billion photons takes 0.13 s and 10 MB. Joining three files of them, which have 907 MB in all, takes 0.7 s and under 2 MB, where `cat` takes 0.5 s. Encoding photons takes about 10 times as long in blocks of 1,000 events as in the default ones, and 90 times as long in blocks of 100.

## The demo
The demo makes up photons, with about two events each. `tmp/fog --help` lists its commands.

    stet build demo/main.stet -o tmp/fog
    tmp/fog record-ends 1000000000 > tmp/billion.photons
    tmp/fog play < tmp/billion.photons
    tmp/fog range 700000000 10 < tmp/billion.photons

## Changing the package
This is a table-driven asymmetric numeral system (tANS) coder. It counts each block's events, normalises the counts to fill a table of 4,096 slots, and codes the events with four states that take turns over one bit stream. The code is in coder/, and the format is described at the top of recording.stet, block.stet, ends.stet, bit_stream.stet and tables.stet. NOTES.md has the finer rules.

The claims rest on a second description of the format, in meaning.stet, stream.stet, marking.stet and cutting.stet. Keep those and the tests' plain models apart from the code that they check, however alike they look.

`.ci/run` proves and tests the package. Two checks are run by hand: `slow/installs.sh` releases the examples above in a new program, and `bench/memory.sh` compares the peak memory of a small run and a large one.
