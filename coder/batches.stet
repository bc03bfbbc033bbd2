// How many blocks are held, so that they can be coded together on all cores.

// A stream is coded a batch at a time, which is this many blocks, or fewer if they're large.
pub const batch_blocks = 16
pub const max_batch_events = 1 << 24

// A reader that returns all that it decodes holds up to this many blocks, and decodes them
// together. Each may take several hundred bytes, however few events it has.
pub const max_held_blocks = 4096
