# photons
A Stet package that records a fog simulation's scatter, absorb and reflect events compactly, and plays them back exactly. If 96% of the events are scatters, each takes about 0.275 bits. It can also keep where each photon ends, read any photons back by their numbers, join recordings into one, and rescue what a dead run left.

It's a table-driven asymmetric numeral system (tANS) coder. It counts each block's events, normalises the counts to fill a table of 4,096 slots, and codes the events with four states that take turns over one bit stream. Blocks stand alone, and are coded on all cores.

## Using it
Add the package to your program with `stet add PATH/TO/THIS/FOLDER fog/photons`. It needs no permissions. This example writes a file, so it needs `may edit run.photons` among the limits in your package.stet.

```stet
import io
import fog/photons { Event }

fn main() {
  // Hand in events as they happen. The recording is finished for you when your code returns.
  io.save_with("run.photons", write => {
    photons.record(write, recorder => {
      for _ in 0..1_000_000 { recorder(:add([:scatter, :scatter, :absorb])) }
    })
  })

  // Play them back a block at a time. This fails if the file is damaged or cut short.
  var file = io.reader("run.photons"), absorbed = 0
  photons.play(() => file.next(), events => {
    absorbed += events.count(event => event == Event.absorb)
  })

  Console.print("{absorbed} photons were absorbed")
}
```

If your code or a write fails, so does `record`, and no end mark is written. `io.save_with` only puts the file in place once it's whole, so to keep what a run recorded before it died, see "If a run dies".

| For | Write with | Read with |
|-|-|-|
| A recording of any length, in fixed memory | `record` | `play` |
| A recording that fits in memory | `encode` | `decode`, or `split_blocks` to get at its blocks |
| One block of up to 16,777,216 events, to store or share among threads in your own way | `encode_block` | `decode_block` |

photons.stet describes each of them. If you need to keep a recorder in your own state, a `Recorder` or a `PhotonRecorder` returns the same bytes for you to write. Nothing warns you if you forget to `finish` one.

## Whole photons
A photon recording also keeps where each photon ends. A photon has from 1 to 16,777,216 events, and is never split between blocks.

```stet
import io
import fog/photons { Event }

fn main() {
  // Hand in one photon at a time, or many with :add_all.
  io.save_with("run.photons", write => {
    photons.record_photons(write, recorder => {
      for _ in 0..1_000_000 { recorder(:add([:scatter, :scatter, :absorb])) }
    })
  })

  // Play them back a block at a time.
  var file = io.reader("run.photons"), absorbed = 0
  photons.play_photons(() => file.next(), block => {
    for number in 0..block.count() { absorbed += Int(block.at(number).last() == Event.absorb) }
  })

  // Or ask for ten from number 700,000, which only decodes the block that has them.
  file = io.reader("run.photons")
  range = photons.read_range(() => file.next(), 700_000, 10)
  Console.print("{absorbed} of {range.total_photons} photons were absorbed")
  Console.print("photon 700,000 had {range.photons.at(0).size} events")
}
```

| For | Write with | Read with |
|-|-|-|
| Any number of photons, in fixed memory | `record_photons` | `play_photons`, or `read_range` for some of them |
| A recording that fits in memory | `encode_photons` | `decode_photons`, or `decode_range` for some of them |
| One of the blocks that `split_blocks` gives | | `decode_photon_block` |

Photons go in and come out as a `Photons`, which keeps their events end to end. `play`, `decode` and `decode_block` take a photon recording or its blocks too, and give just the events. Asking for the photons of a block without ends is refused as `no_photon_ends`.

**Ends cost their entropy, given each event's kind,** and from 22 to 43 bytes a block. That can be far more than the events do:

| Photons | Without ends | With ends |
|-|-|-|
| A million that end at their first absorb or reflect | 858,780 bytes | 859,309 bytes |
| The demo's billion, which end by a coin toss, at about a bit an event | 66.7 MB | 302.2 MB |

As with a rare event, a rare end takes at least one slot. So a kind that ends some of its photons and not others costs at least about 0.0004 bits an event.

The format is described at the top of block.stet, ends.stet, bit_stream.stet, tables.stet and recording.stet, in coder/.

## Joining recordings
Files that are just put end to end are refused. Joining copies every block of each part, in order and byte for byte, and then writes one end mark for them all. Photons are numbered straight through. This example needs `may read first.photons, second.photons` and `may edit joined.photons`.

```stet
import io
import fog/photons

fn main() {
  var files = [io.reader("first.photons"), io.reader("second.photons")]

  // It asks for all the pieces of part 0, and then for those of part 1.
  io.save_with("joined.photons", write => {
    photons.join_pieces(files.size, part => files[part].next(), write)
  })
}
```

`join_pieces` takes any number of parts, in fixed memory. For recordings that are in memory, `photons.join([first, second])` returns the same bytes.

The parts may have different block sizes, and may be joined recordings themselves. If some have no ends, the result gives all of their events, but asking it for photons is refused at its first block without ends.

Nothing is decoded, but each part's headers, checksums and end mark are checked. A damaged part is refused as a `DamagedPart`, which has its number and the problem. If `join_pieces` is refused or a read or a write fails, what it had written has no end mark, so it can't be taken for the whole run.

## If a run dies
A recorder holds back up to 16 blocks, so that it can encode them on all cores. **A run that dies loses what's held,** even if each piece is written straight out. That's up to 16,777,216 events at the default block size, so a shorter run can leave nothing. Larger blocks, or photons that are longer than a block, can raise it to 33,554,431.

`:flush` writes all that's held as whole blocks, and recording carries on in a new block. Then a run can only lose what it has recorded since its last flush. This example needs `may edit run.photons`, and won't replace a file that's there.

```stet
import io
import fog/photons

fn main() {
  file = io.create_new("run.photons", replacing: none)
  io.sync_parent("run.photons")
  photons.record_photons(bytes => file.add(bytes), recorder => {
    for _ in 0..10 {
      for _ in 0..1_000_000 { recorder(:add([:scatter, :absorb])) }
      recorder(:flush)
      file.sync()  // A flush survives the program dying, and this the machine.
    }
  })

  file.sync()
}
```

The finished bytes are those of joining a separate recording of each stretch between flushes. A `Recorder` and a `PhotonRecorder` have a `flush` too.

**Very small blocks are slow and compress badly,** whether they come from a small block size or from flushing often. In blocks of 100, events that would take 0.28 bits each take 2.3, and encoding photons takes about 100 times as long. In blocks of 1,000 they take 0.48 bits, and it's over 15 times as long. So leave a few hundred thousand events between flushes if you can.

What a dead run leaves has no end mark. `play` visits its whole blocks and then fails, and every other reader and a join refuse it. `rescue` copies each block before the first damage, byte for byte, and then writes an end mark for them. This example needs `may read run.photons` and `may edit rescued.photons`.

```stet
import io
import fog/photons

fn main() {
  var file = io.reader("run.photons")
  io.save_with("rescued.photons", write => {
    rescued = photons.rescue(() => file.next(), write)
    Console.print("{rescued.event_count} events were kept")
    if rescued.damage is some(damage) { Console.print("{damage}") }
  })
}
```

It takes fixed memory, checks blocks as joining does, and decodes nothing. A sound recording comes back unchanged. A wrong end mark is still refused, since blocks may be lost or moved anywhere before it, and if the mark is gone then nothing can show that. After a refusal or a failure to read or write, what it had written has no end mark.

## Recordings that you don't trust
A 19-byte block can stand for 16 million events. So give `decode`, `decode_photons`, `decode_range` or `read_range` a `max_events`, or play the recording and fail from your visitor once it has had too many. The checksums catch accidents, and not forgery.

**Under a limit, a call takes at most 350 MB, and 20 bytes for each event of the limit,** besides your input. That's the memory that it fills, whether it succeeds or is refused, and however many blocks there are. Most of the 350 MB is for a range that starts or ends inside a block of the largest size. These were measured:

| Recording | Call | Limit | Memory |
|-|-|-|-|
| Five million blocks of one event | `decode`, refused | 0 | 1 MB |
| The same | `decode` | 5,000,000 | 8 MB |
| Two million blocks of one photon | All the photons, whole or as a range | 2,000,000 | 25 MB |
| Two blocks of 16,777,216 photons | A range of 33 million, refused | 10 | 1 MB |
| The same | A range of ten from both blocks | 10 | 186 MB |
| Eight such blocks | All the photons | 134,217,728 | 1.4 GB |

A cut or a failed checksum is refused as damage, whatever the limit. A range that would have more photons than its limit allows events is refused with no block decoded. The one exception is that `read_range` can't look ahead, so it starts to decode once it holds 4,096 of the range's blocks, and may then still refuse it.

## The demo
It makes up photons, with about two events each.

    stet build demo/main.stet -o tmp/fog
    tmp/fog record 1000000000 > tmp/billion.photons
    tmp/fog play < tmp/billion.photons
    tmp/fog check 1000000000 < tmp/billion.photons

That's 1.94 billion events in 66.7 MB, which is within 0.1% of their entropy. `record` makes up the events and encodes them, `play` decodes them and counts each kind, and `check` makes them up again and compares each one. A kind that occurs takes at least one slot, so a block that has all three costs about 0.0007 bits an event at the least, however lopsided it is.

These keep the photons' ends, print how many absorbed photons had each number of scatters, and print ten photons. A photon counts as absorbed if its last event is an absorb.

    tmp/fog record-ends 1000000000 > tmp/whole.photons
    tmp/fog scatters < tmp/whole.photons
    tmp/fog range 700000000 10 < tmp/whole.photons

## Speed and memory
bench/main.stet records a billion photons to a file and plays them back, counting every event. That's two billion events, mostly at 96% scatters, with a tenth of them at 99.9% and a tenth at 80%. These are the best times on a shared four-core Xeon, where some runs took half as long again:

| Events are handed in | Recording | Playing | Peak memory |
|-|-|-|-|
| A photon at a time | 4.6 s | 0.55 s | 13 MB |
| A million at a time | 2.7 s | 0.55 s | 14 MB |

About 2.1 s of each recording is the benchmark making up its photons. One core takes this long over a block of the default size:

| Scatters | Encoding | Decoding |
|-|-|-|
| 99.9% | 0.43 ms | 0.07 ms |
| 96% | 0.61 ms | 0.55 ms |
| 80% | 0.94 ms | 1.0 ms |

Events wait in two bits each (packed.stet). In a large block where one kind has more than about 92% of them, both directions skip over its runs (runs.stet and skipper.stet). Otherwise they step through every event, and the bytes are the same either way.

Ends take more time than events do. These are for a billion photons on a slower machine, where the first table's first row took 6.2 s and 0.84 s:

| With ends | Time | Peak memory |
|-|-|-|
| The benchmark records them a photon at a time | 14 s | under 50 MB |
| The benchmark plays them | 5.1 s | under 50 MB |
| The demo makes them up, and records them half a million at a time | 9.8 s | 124 MB, mostly its made-up photons |
| The demo plays them, and counts their scatters | 8.5 s | 42 MB |
| The demo reads ten of them | 0.11 s | 10 MB |

Joining three copies of the demo's billion photons with their ends, which is 907 MB, takes 0.38 s in memory, where copying them takes 0.24 s. From files to a file it takes 0.55 s and under 2 MB, where `cat` takes 0.33 s. Each block also takes about 80 ns, so blocks of a hundred events take ten times as long as a copy.

## What's proved
These hold for every input, with the limits that are under "Where the proofs stop". The claims about several calls together are in proved.stet. They rest on a description of the format, which is in meaning.stet, stream.stet, marking.stet and cutting.stet, in coder/.

**You get back what you recorded.**
- `decode_block` returns precisely the events that `encode_block` was given, in order, and `decode` those that `encode` was given, at any block size.
- So does `decode` for the bytes that a Recorder returned, however the events were handed in or flushed.
- After a flush, the bytes that either recorder has returned are whole blocks, with precisely the events or photons that it has been given.
- If `play` succeeds, it has read a whole recording and visited precisely its events, in order, however the bytes were cut into pieces. It only refuses bytes that aren't a recording.
- Each block that `split_blocks` gives for a recording decodes with no other, and between them they have its events. That they have its photons too is only tested.
- Skipping over runs of a common event changes only the speed. The encoder writes the same bits as it would without, and the decoder accepts the same streams and finds the same events.

**You get back the photons that you recorded.**
- `decode_photons` returns precisely the photons that `encode_photons` or a PhotonRecorder was given, in order, each with its own events, at any block size and however they were handed in or flushed. The readers of events give just their events.
- If `play_photons` succeeds, it has read a whole photon recording and visited precisely its photons, in order. It only refuses bytes that aren't a photon recording.
- `decode_photon_block` gives a block's photons with no other block.
- Wherever `decode_photons` succeeds, so does `decode_range` under the same limit. It gives precisely the photons that have those numbers, and the right totals.
- If `read_range` succeeds on a sound photon recording, it gives those same photons and totals. It never refuses one as damaged.

**A join has just what its parts had.**
- `join` returns every block of each part, in order and byte for byte, and then the right end mark. It refuses just the parts that `split_blocks` would, and names the first of them.
- Decoding a join of recordings gives precisely their events, in order, and precisely their photons if they all have ends.
- Joining hides no damage. If `decode` accepts a join, each part was a sound recording. If `decode_photons` does, each part's ends were sound too.
- If `join_pieces` succeeds, it has read each part to its end and written the very bytes that `join` returns, however the parts were cut into pieces. It only refuses a part that isn't a recording.
- If `join_pieces` fails for any reason, the writes that succeeded don't make a whole recording.

**A rescue keeps just the whole blocks.** These are for inputs of up to 2^56 bytes.
- If `rescue` succeeds, it has written every block before the first damage, byte for byte, and then the right end mark. That has precisely those blocks' events and photons, and the count of events is right.
- Given a recording that was cut anywhere, it reads to the cut, keeps every block that fits before it, and tells you that it was cut short after those. Given a sound one, it writes it unchanged and tells you of no damage. It refuses neither.
- If it tells you of no damage, it has read a whole recording whose headers, checksums and end mark are right. If it fails for any reason, the writes that succeeded don't make a whole recording.

**The table is right.**
- A block's events are counted exactly, and the normalised counts fill the table exactly.
- Any event that occurs gets a slot in its block's table, and each kind has just its share of the slots.
- Normalising puts each share within two slots of its exact proportion.
- The decoder undoes each of the encoder's moves, and no move sheds more than 12 bits.

**Damage is refused.**
- `decode_block` accepts only bytes that have a possible header, the size and the CRC-32 that they state, and a bit stream that ends exactly with its last event. `decode` accepts only such blocks, followed by the right end mark and nothing else. `split_blocks` checks all of that but the bit streams. None of those decodes the bit streams of a photon block's ends.
- Every reader of a recording's photons succeeds only if each block has ends, a possible header and the right checksum, the end mark is right and nothing follows. That goes for a range too, whichever photons it asks for.
- If a block is accepted, then it's refused when it's cut short anywhere, or has any one byte changed. A recording is refused when it's cut short anywhere.
- `decode`, `decode_photons`, `decode_range` and `read_range` never return more than `max_events` events.

**Nothing crashes, short of running out of memory.**
- `decode_block`, `decode`, `split_blocks` and `join` end without a panic on any bytes. So do `encode` and a Recorder on any events, and `encode_block` on up to 16,777,216.
- `decode_photon_block`, `decode_photons` and `decode_range` end without a panic on any bytes too, as do `encode_photons` and a PhotonRecorder on any photons.
- No index in the package's code goes out of range, and no sum overflows. That includes the code of `record`, `record_photons`, `play`, `play_photons`, `read_range`, `join_pieces` and `rescue`.

**What's held doesn't grow with the recording.**
- Between calls, a Recorder's waiting blocks have at most 16,777,216 events, and it has at most 8,192 others.
- A PhotonRecorder's full blocks have fewer than 16,777,216 events between calls, and the one that it's filling has at most that many.
- `play`, `play_photons`, `read_range`, `join_pieces` and `rescue` keep less than 25.2 MB in their input buffer, besides the latest piece.
- At most 16 blocks wait to be played, with at most 16,777,216 events between them.
- At most 4,096 blocks wait to be decoded by `decode`, `decode_photons`, `decode_range` or `read_range`.

### Where the proofs stop
- `play`, `play_photons`, `read_range`, `join_pieces` and `rescue` call your closures, so they aren't proved to end, and a panic in one of those is yours. Their claims are about a log of what they read, visited and wrote, which exists only for the proof (`Source` and `History` in the code). It's only tested that they log every call of a closure, that they use your arguments as you gave them, and that they pass their result or refusal on to you.
- A range doesn't decode the blocks that it skips, and believes their headers. If one was forged with a checksum to match, a range can give the wrong photons and totals without failing. `decode_photons` and `play_photons` check each count.
- Total memory isn't proved, only the sizes that are listed above. Those leave out the block that's being visited, the size of the blocks that wait to be decoded, and the events or photons that you asked for. Playing the largest photon blocks took about 220 MB, and a range of 100 million photons 1.1 GB. `bench/memory.sh`, which is run by hand, compares the real peaks for a small run and a large one.
- The proofs rely on the compiler and on the claims of Stet's libraries, such as its CRC-32. They take a parallel loop to give what a plain one would.

## What's only tested
- That a recording is refused if it has a flipped bit, or has blocks missing, repeated or out of order. The last three rest on a CRC, so they can't hold for every recording.
- Which problem and offset a refusal names.
- What `play` or `play_photons` has visited when it refuses a block: every block before that one, and no other. Blocks that are missing, repeated or out of order only show at the end mark, after all that are there have been visited.
- That a Recorder writes the very bytes that `encode` does, that each block but the last has the size that was asked for, and that one core writes the same bytes as several.
- Which photons go in which block, and that the bytes don't depend on how they were handed in.
- That a range decodes only the blocks that hold its photons, and that `read_range` doesn't refuse one that's within its `max_events`.
- That `join_pieces` asks for each part by its number, writes each block before it reads on, and passes on a failure to read or write at once.
- That `record` and `record_photons` write what a recorder would, finish the recording, and write no end mark after a failure. The recorders that they call are proved.
- That flushing gives the bytes of a join of the stretches between flushes.
- That `rescue` refuses a wrong end mark, names any damage other than a cut, and passes on a failure to read or write at once.
- That memory under a limit doesn't grow with the number of blocks, that damage is refused as damage whatever the limit, and that too long a range is refused before its blocks are decoded. The 350 MB and the 20 bytes were worked out from the code, and checked by hand on the worst recordings that we could make.
- That the slots are spread evenly, and that the bytes are those of a plain textbook coder.
- That a billion photons give the same bytes as they did before the package was tuned, so older recordings still play.
- That another program can add the package and release the examples above. That's `slow/installs.sh`, which is run by hand.
- How well it compresses, and what ends cost. Time and memory were measured by hand.

The only checks that can panic at run time are on your arguments. `encode_block` takes at most 16,777,216 events, a block size or a photon's length is from 1 to 16,777,216, and `max_events`, `first`, `count` and `part_count` are from 0 to 2^56. A `Photons` has to have the photons that you ask it for, and the bounds that you make one from have to run from 0 to its number of events.
