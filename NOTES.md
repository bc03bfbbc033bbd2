# Notes

## Open questions about the spec
- The spec refuses a block that's cut short, but doesn't say what happens when a series of blocks is cut between two of them, as it would be if the simulation died. Here that's refused too: a recording ends with a mark that vouches for all of its blocks. A block by itself needs no mark.
- An empty block has no counts to normalise. So that the table is always full, scatter gets all of it.

## Rules that must always hold
1. I get back precisely the events that I recorded, in order, even if a block is empty, holds one kind of event or doesn't divide by four.
2. The normalised counts fill the table exactly.
3. Any event that occurs gets a slot, however rare it is.
4. A block that's cut short or fails its checksum is refused, and no bytes crash the decoder.
5. A block can be decoded with no other block, on any thread.
6. A lopsided record takes well under a bit an event.
7. A billion photons stream through in seconds, and memory doesn't grow with their number.
