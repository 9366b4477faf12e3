// Reads back the varints that the package's tables are packed with.

import leb128

// `written` is the number that was put at `at`, so the read can't fail.
pub inline fn read_number(bytes: [u8], edit at: Int, written: ProofOnly<Int>) -> u64 {
  proved require written >= 0 and lies_at(bytes, number(written), at)
  claim result == written and at == old at + number(written).size

  // The varint reader undoes the writer.
  proof leb128.reads_back(bytes[at..], u64(written))
  first = bytes[at]
  if first < 0x80 {
    at += 1
    return first
  }

  leb128.read(bytes, edit at) else never
}

pub spec fn number(n: Int) -> [u8] {
  opaque

  claim result.size > 0

  leb128.encoding(max(n, 0))
}

pub spec fn lies_at(bytes: [u8], part: [u8], at: Int) -> Bool {
  opaque

  claim if result { 0 <= at and at + part.size <= bytes.size }

  0 <= at and at + part.size <= bytes.size and bytes[at..at + part.size] == part
}
