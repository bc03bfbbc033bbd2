# Reviews

## 2027-01-07, after joining was added
**No bug was found.** The package was added to a new program with `stet add`, and tried through that and the demo.

### What was tried
- 550 random joins of up to five parts, with and without ends, on one core and on four. They mixed skews from one kind only to even, blocks of 1 to 16,777,216 events, and pieces of 1 byte to a whole part. Every reader, and ranges under their exact `max_events`, gave what was recorded. One join was also compared with bytes that were put together in Python.
- A part with each bit flipped, cut at each byte, or with its blocks lost, repeated or reversed, between two good parts. All 2,285 were refused by the part's number, and the file that was being replaced was left as it was.
- Joining a file onto itself, through a link, from a named pipe and from a folder, and a `write` that fails with a `Damaged` of its own.
- 3,000 blocks with random changes and a checksum to match. None caused a panic.
- The longest photon, the largest block a byte at a time, a million parts, and three copies of the demo's billion. None was slow.
- What ends cost, from one in a million events to nearly every event. It was as README.md says.

### For the owner to decide
These all look deliberate, but could hurt a user. The likeliest is first.
1. **A run that dies loses more than README.md suggests.** It says to write each piece straight out "to keep what a run recorded before it died". But a PhotonRecorder at the default size returned no bytes for its first 8,388,608 photons of two events. So a shorter run that dies leaves an empty file, and there's no call to flush. Only NOTES.md says that 16 blocks are held back.
2. **What a dead machine left can't be joined.** Sixteen whole blocks with no end mark are refused as cut short, by a join and by a range. To keep them, you have to play them and record them again.
3. **A range believes the photon counts of the blocks that it skips.** In the recording from `fog record-ends 1000000`, I raised the first block's count from 539,844 by one, and mended its checksum and the end mark. `fog range 900000 4` then succeeded with a total of 1,000,001, and gave photon 900,000 as three scatters, where it's one. A join accepts that file too, though `fog scatters` refuses it. This takes forgery or a faulty writer.
4. **A tiny file can take much memory or time,** since there's no limit by default. `decode_photons` took 3.2 GB for a file of 825 bytes. Playing one of 19 KB visited 16.8 billion events in 8.5 s.
5. **Small blocks join more slowly than "not much longer than copying".** Blocks of 1 or 100 events took about four times as long as a copy here, and blocks of 1,000 about twice.
