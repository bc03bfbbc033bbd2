# Reviews

## 2027-01-07, after joining was added
**No bug was found.** The package was added to a new program with `stet add`, and tried through that and the demo.

### What was tried
- 550 random joins of up to five parts, with and without ends, on one core and on four. They mixed skews from one kind only to even, blocks of 1 to 16,777,216 events, and pieces of 1 byte to a whole part. Every reader, and ranges under their exact `max_events`, gave what was recorded. One join was also compared with bytes that were put together in Python.
- A part with each bit flipped, cut at each byte, or with its blocks lost, repeated or reversed, between two good parts. All 2,285 were refused by the part's number, and the file that was being replaced was left as it was.
- Joining a file onto itself, through a link, from a named pipe and from a folder, and a `write` that fails with a `Damaged` of its own.
- 3,000 blocks with random changes and a checksum to match. None caused a panic.
- The longest photon, the largest block a byte at a time, a million parts, and three copies of the demo's billion. None was slow.
- What ends cost, from one in a million events to nearly every event. It was as README.md says.

### For the owner to decide
These all look deliberate, but could hurt a user. The likeliest is first.
1. **A run that dies loses more than README.md suggests.** It says to write each piece straight out "to keep what a run recorded before it died". But a PhotonRecorder at the default size returned no bytes for its first 8,388,608 photons of two events. So a shorter run that dies leaves an empty file, and there's no call to flush. Only NOTES.md says that 16 blocks are held back.
2. **What a dead machine left can't be joined.** Sixteen whole blocks with no end mark are refused as cut short, by a join and by a range. To keep them, you have to play them and record them again.
3. **A range believes the photon counts of the blocks that it skips.** In the recording from `fog record-ends 1000000`, I raised the first block's count from 539,844 by one, and mended its checksum and the end mark. `fog range 900000 4` then succeeded with a total of 1,000,001, and gave photon 900,000 as three scatters, where it's one. A join accepts that file too, though `fog scatters` refuses it. This takes forgery or a faulty writer.
4. **A tiny file can take much memory or time,** since there's no limit by default. `decode_photons` took 3.2 GB for a file of 825 bytes. Playing one of 19 KB visited 16.8 billion events in 8.5 s.
5. **Small blocks join more slowly than "not much longer than copying".** Blocks of 1 or 100 events took about four times as long as a copy here, and blocks of 1,000 about twice.

## 2027-01-07, a second look at what the first left out
**No bug was found.** The package was tried through the demo, and through programs that add it with `stet add`.

### What was tried
- A separate encoder in Python, for events, ends and joins. The package wrote the same bytes for 600 inputs, and every reader of whole recordings or blocks read them back. The inputs were periodic, sorted, clumped, random or rare in one lane only, with each kind as the commonest, and with sizes near a group, a tile and where skipping starts.
- Those inputs in a plain, a development, a `--min`, a release, a JavaScript and a Wasm build. Node itself crashed now and then under its own WASI module, on inputs that passed when run again. With a small stand-in for that module, 1,500 inputs passed in Wasm. No ARM machine was at hand.
- 64 callers at once, in a parallel loop and in tasks whose closures wait. Calls in a canceled task, and after one that a CPU limit had stopped.
- Runs far past a billion. 9.7 billion events were compared one by one, and the demo held about 120 MB over 20 billion photons. With very long photons in a changing fog, a PhotonRecorder's program crept from 52 MB to 80 MB in 43 s, and was at 82 MB after five minutes.
- The sizes of about 700 periodic, sorted and random blocks. None was more than 0.001 bits an event over its entropy.
- The demo with a pipe that stalls for 100 s on either side, a full disk, no photons, and a run that's interrupted or killed.
- Empty ranges, ranges past the end, and a `next_piece` that fails with a `Damaged` of its own during a join. `slow/installs.sh` passes too.

### For the owner to decide
These are besides the five above, and none breaks a stated rule. The likeliest is first.
1. **Forgetting `finish` loses the run with no warning.** I left that line out of the recording part of README.md's first two examples. The program was released with no warning about it, exited with 0, and left empty files, one of them in place of an existing file. The loss only shows when the file is played. Stet can refuse to compile a program that drops a type marked `must finish`.
2. **A source that ends with empty pieces hangs.** Many read calls return no bytes at the end, and a closure that never returns none still compiles. Given one, `play` visited a sound recording's events, and then kept a core busy until I stopped it after 10 s. NOTES.md says so, but README.md doesn't, and photons.stet only says that it asks until it gets none.
3. **Small blocks are very slow, and lose the compression.** At a block size of 100, 50 million events with their ends took 13 s to encode, against 0.12 s at the default size. That's over eight minutes for a billion photons. Without ends they took 2.3 bits each, against 0.28. At 1,000 it was 2.1 s and 0.48 bits. photons.stet says that each block has a cost, but suggests no least size.
4. **`max_events` limits the answer, and not the memory.** README.md advises it for a recording that you don't trust. With a limit of 0, `decode` took 1.3 GB before it refused a 95 MB file of one-event blocks. With a limit of 10, `decode_range` took 460 MB before it refused an 87-byte file of two full blocks, when asked for all but the first and last photon.
5. **A failed read can hide every sound block.** When the source failed just before the end mark, `play` had visited none of the 15 whole blocks that it had read. photons.stet gives the way around this.
6. **`join` doesn't take a `List<List<u8>>`,** which is what reading any number of files gives. It's a type error that suggests no fix. `photons.join(parts.map(part => part[..]))` works, but README.md only shows a list that's written out.
