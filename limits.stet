// The package's limits. Each comes from a number that's kept in a u32. The claims of
// `Pronouncer.train` give them as numbers of their own, so that a slip here can't change both.

// The most that training can count or number, of examples, training letters, sounds or votes.
pub const max_count: u32 = 0xffff_ffff

// The letters and word edges of all the examples. Their positions are numbered, and there are more
// of them than of anything else that's counted, so this one limit keeps every count in range.
pub const max_symbols = max_count

// The bytes of the packed entries and the packed ways together, which are found by their offsets.
pub const max_packed_bytes: u32 = 0xffff_ffff
