// What the parts of a pronouncer take in memory, which can be many times the bytes that they hold.
// The numbers are for a native build, and bench/memory.stet checks them against a real process.

// What a Pronouncer's own fields take.
pub const record_bytes = 192

// A bucket of the flat table is its start and its filter.
pub const bucket_bytes = 8

// A span of the way table is where its word starts and ends.
pub const span_bytes = 8

// A capitonym has this for each letter: a verdict's three numbers, and whether there is one.
pub const verdict_bytes = 16

// A Text or a List is a pointer, a size and a capacity, wherever its contents are.
pub const handle_bytes = 24

// A Map's hash table takes about this much for each entry, besides its key and value.
pub const map_slot_bytes = 32

// The allocator rounds a small block up to 16 bytes, and a larger one by an eighth on average.
pub fn block_bytes(size: Int) -> i128 {
  if size <= 128 { (size + 15) / 16 * 16 } else { size + size / 8 }
}

pub fn text_bytes(text: Str) -> i128 { handle_bytes + block_bytes(text.size) }
