# Notes

## Rules that must always hold
1. I get back precisely the events that I recorded, in order, even if a block is empty, holds one kind of event or doesn't divide by four. From a photon recording I get back precisely my photons too, with none merged or split. That goes for the bytes so far after a flush, and for the finished recording.
2. The normalised counts fill the table exactly, and any event that occurs gets a slot, however rare it is.
3. Every reader refuses a block or a recording that's cut short or fails a checksum, and no bytes crash one.
4. A block can be decoded with no other block, on any thread.
5. A lopsided record's events take well under a bit each. Its photons' ends take little more than their entropy, given each event's kind.
6. A billion photons stream through in seconds, with or without their ends, and memory doesn't grow with their number. Under a limit, it doesn't grow with the number of blocks either, even where that means decoding blocks of a range that's then refused.
7. A range gives precisely the photons that have those numbers when I read the whole recording.
8. A join gives precisely its parts' events, in order, and precisely their photons if they all have ends. Its bytes are the same from memory or from pieces of any size, and it never makes a damaged recording look sound.
9. Rescuing a recording that was cut anywhere gives precisely the events and photons of its whole blocks, and tells me that it was cut.

## Other rules
### Recording
- A recording of events is cut into blocks by their number, so one photon's events may be in two blocks. A photon block has at least one photon, and takes more until the next wouldn't fit.
- A recording's bytes depend only on its events or photons, its block size and where it was flushed. They're those of joining a separate recording of each stretch between flushes. A join's depend only on its parts' blocks, so a short block may be anywhere in it.
- A block without ends that's empty or has one kind of event takes 19 bytes, and in an empty one scatter has the whole table. A recording of no events, or of no photons, is just its five-byte end mark.
- Flushing a recorder that holds nothing gives no bytes, and no empty block.
- Once a write has failed, `record` and `record_photons` write nothing more and fail, even if the caller's code catches the failure.

### Reading
- If a source of pieces fails, as on a disk error, the failure is passed on at once, and up to 16 blocks that were read ahead go unvisited.
- A range's `max_events` only counts the events of the photons that it gives.
- At most 2^56 bytes are read from pieces, and a longer recording is refused as cut short. A range counts at most 2^56 events, and refuses more as too many.

### Damage
- A good checksum isn't enough. A block is still refused if its header is impossible or bytes follow it where none should. It's refused as a bad bit stream if that doesn't end exactly with its last event, its photons aren't as many as its header says, or its last event doesn't end one.
- A forged bit stream, with a checksum to match, is only refused by a call that decodes it. So a join or a rescue copies it, and the readers of events accept forged ends.
- Damage that shows without decoding is refused first, whatever the limit. Next comes a limit that the headers show to be passed, and a bad bit stream comes after both.
- When photons are asked for, a damaged block is refused for its damage, and a sound one without ends as having no photon ends, even if it's empty or outside the range.
- A join refuses the first damaged part, by its number from 0 and an offset within that part. No bytes at all are a part that's cut short. From pieces, it writes each block once that's checked and the end mark once every part is, so what a failed join wrote is cut short too.
- A rescue reads no further than the first damage, so bytes that were never a recording are rescued as an empty one, with damage at byte 0. But it refuses any five bytes that start with E where a block could, unless they're the right end mark. Fewer than five are a cut.
