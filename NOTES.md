# Notes

## Open questions about the spec
- The spec refuses a block that's cut short, but doesn't say what happens when a series of blocks is cut between two of them, as it would be if the simulation died. Here that's refused too: a recording ends with a mark that vouches for all of its blocks. A block by itself needs no mark.
- An empty block has no counts to normalise. So that the table is always full, scatter gets all of it.
- Should `play` visit the sound blocks that it has read ahead when its source fails, as on a disk error? Here it passes the failure on at once, so up to 16 blocks go unvisited that a recording cut at the same byte would give. Visiting them would salvage more, but would delay a cancel, and a failure in the visitor could hide the first one.
- Should `play` notice a missing, repeated or moved block before it visits the next? Here it only fails at the end mark, since a block stands alone and doesn't know its place. Numbering the blocks would change the format.
- Should `play` take a `max_events`, as `decode` does? Here its memory is limited but its time isn't: 95 KB of blocks can stand for 84 billion events. A caller can stop it by failing from the visitor.

## Rules that must always hold
1. I get back precisely the events that I recorded, in order, even if a block is empty, holds one kind of event or doesn't divide by four.
2. The normalised counts fill the table exactly.
3. Any event that occurs gets a slot, however rare it is.
4. A block that's cut short or fails its checksum is refused, and no bytes crash the decoder.
5. A block can be decoded with no other block, on any thread.
6. A lopsided record takes well under a bit an event.
7. A billion photons stream through in seconds, and memory doesn't grow with their number.

## Other rules
- Blocks are cut by their number of events, so one photon's events may be in two blocks. Where a photon ends isn't recorded.
- A recording's bytes depend only on its events and its block size, and not on how the events were handed in.
- A block that's empty or has one kind of event takes 19 bytes. A recording of no events is just its five-byte end mark.
- Bytes after a block or a recording are refused, so two recordings can't just be joined.
- A block with a good checksum is still refused if its header is impossible, or its bit stream doesn't end exactly with its last event.
- Giving `encode_block` more than 16,777,216 events is the caller's mistake, and panics.
- A Recorder holds back up to 16 blocks until it has a batch or is finished, so those are lost if the program dies.
- `play` reads at most 2^56 bytes, which is 72 petabytes. A longer recording is refused as cut short.
- An empty piece isn't the end of `play`'s input. Only none is, so a source that ends with empty pieces is asked forever.
