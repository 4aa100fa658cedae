// How a removed panel comes back.

// A panel's wait doubles with each removal, up to this many times the first.
pub const max_wait_factor = 8
