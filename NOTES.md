# Notes

## Open questions about the spec
**Should a range that's read from pieces ever decode a block before it's refused for having more photons than its limit?** The owner wants no block decoded, and also wants memory that doesn't grow with the number of blocks. From pieces those clash, since a range that asks for too many photons is still allowed if the recording ends in time. Memory comes first. So `read_range` holds up to 4,096 of the range's blocks undecoded, and decodes them if it needs another. That only costs time, since the refusal is the same. `decode_range` and `decode_photons` never decode a block first.

## Rules that must always hold
1. I get back precisely the events that I recorded, in order, even if a block is empty, holds one kind of event or doesn't divide by four.
2. The normalised counts fill the table exactly.
3. Any event that occurs gets a slot, however rare it is.
4. A block that's cut short or fails its checksum is refused, and no bytes crash the decoder.
5. A block can be decoded with no other block, on any thread.
6. A lopsided record's events take well under a bit each. Its photons' ends take little more than their entropy, given each event's kind.
7. A billion photons stream through in seconds, with or without their ends, and memory doesn't grow with their number.
8. I get back precisely the photons that I recorded, in order, each with its own events, and none merged or split.
9. A range gives precisely the photons that have those numbers when I read the whole recording.
10. A photon recording that's cut short or fails a checksum is refused by every reader, and no bytes crash one.
11. A joined recording gives precisely its parts' events, in order, and precisely their photons if they all have ends.
12. The joined bytes are the same whether the parts were in memory or came in pieces of any size.
13. Joining never makes a damaged recording look sound.
14. After a flush, the bytes so far hold precisely all that I've recorded, and the finished recording does too.
15. Rescuing a recording that was cut anywhere gives precisely the events and photons of its whole blocks, and tells me that it was cut.
16. Memory under a limit doesn't grow with the number of blocks.

## Other rules
- A recording of events is cut into blocks by their number, so one photon's events may be in two blocks. Only a photon recording says where a photon ends.
- A recording's bytes depend only on its events or photons, its block size and where it was flushed, and not on how they were handed in. They're those of joining a separate recording of each stretch between flushes. A joined recording's depend only on its parts' blocks, so a short block may be anywhere in it.
- A recording that's cut between two blocks is refused, since it has no end mark. A block by itself needs no mark.
- An empty block has no counts to normalise, so scatter gets the whole table.
- A block without ends that's empty or has one kind of event takes 19 bytes. A recording of no events, or of no photons, is just its five-byte end mark.
- Bytes after a block or a recording are refused, so two recordings can't just be put end to end. They have to be joined.
- A block with a good checksum is still refused if its header is impossible, or its bit stream doesn't end exactly with its last event.
- A photon block has at least one photon. Its photons are refused as a bad bit stream if they aren't as many as its header says, or its last event doesn't end one.
- The readers of events check a photon block's header and checksum, but don't decode its ends. So ends that were forged, with a checksum to match, are only refused by a call that wants that block's photons.
- A damaged block is refused for its damage, and a sound one without ends as having no photon ends, even if it's empty or outside the range that was asked for.
- A range takes a `max_events` too, which only counts the events of the photons that it gives.
- A cut, a failed checksum or any other damage that shows without decoding is refused as damage, whatever the limit. Next comes a limit that the headers show to be passed, as when a range has more photons than its limit allows events. A bad bit stream comes after both.
- Giving `encode_block` more than 16,777,216 events is the caller's mistake, and panics.
- Either kind of recorder holds back up to 16 blocks until it has a batch or is flushed or finished, so those are lost if the program dies. Flushing one that holds nothing gives no bytes, and no empty block.
- Recording with no line that finishes writes the end mark when the caller's code returns. If that code fails, nothing more is written, so what wasn't flushed is lost. Once a write has failed, nothing more is written and the recording fails, even if the caller's code catches the failure.
- If a source of pieces fails, as on a disk error, the failure is passed on at once, and up to 16 blocks that were read ahead go unvisited.
- A missing, repeated or moved block is only noticed at the end mark, after the others have been played.
- Playing has no `max_events`, so its memory is limited but its time isn't. A caller can stop it by failing from the visitor.
- At most 2^56 bytes are read from pieces, which is 72 petabytes. A longer recording is refused as cut short. A range counts at most 2^56 events, and refuses more as too many.
- An empty piece isn't the end of the input. Only none is, so a source that ends with empty pieces is asked forever.
- Joining checks each part's headers, checksums and end mark, and that nothing follows. It refuses the first part that fails, by its number from 0 and an offset within that part. No bytes at all are a part that's cut short.
- Joining decodes nothing, so a bit stream that was forged with a checksum to match is copied, and is refused when the joined recording is read.
- Joining from pieces hands over each block once it's checked, and the end mark once every part is. So what a failed join handed over is refused as cut short.
- A rescue keeps the blocks before the first damage, and reads no further. Bytes that were never a recording are rescued as an empty one, with damage at byte 0.
- A rescue refuses any five bytes that start with E where a block could, unless they're the right end mark. Fewer than five are a cut.
- A rescue decodes nothing, so it keeps a forged bit stream as joining does. If the end mark is gone, it can't tell whether blocks were lost or moved before the damage.
