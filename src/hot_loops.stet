// What the hot loops of the replays and the layouts share.

// How many items a loop takes through each of its steps together, with an array for each step. A
// power of two would put the arrays 4 KB apart, where a store to one delays a load from another.
pub const batch_size = 368

// A count of bits that a u32 can be shifted by with no guard.
pub type Shift = Int where 0 <= it < 32
