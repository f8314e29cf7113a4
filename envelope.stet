// The outside of a save, which tells one that's damaged from one that's in another format.
//
// A save is `mark`, the number of its format in 4 bytes, its contents, and a CRC-64 of all those in
// 8 bytes. Numbers are little-endian. Later formats have to keep this much, or this version would
// call their saves damaged.

import crc

const mark = "restarts"
const header_size = mark.size + 4
const checksum_size = 8

// This has to change if a save's contents do (saves.stet), or what an instruction means.
const format: u32 = 1

// Why a save wasn't restored. `unknown_format` has the number of the format that it's in.
pub type RestoreError = damaged | unknown_format(u32) | other_program

RestoreError is Shown {
  fn text(self) -> Text {
    match self {
      :damaged => "the save is damaged"
      :unknown_format(number) => "the save is in format {number}, which this version doesn't know"
      :other_program => "the save is from another program"
    }
  }
}

internal fn seal(contents: [u8]) -> List<u8> {
  claim is_sealed(result) and result[header_size..result.size - checksum_size] == contents

  var save = concat([mark, format.le_bytes(), contents])
  save.put_le64(crc.crc64(0, save))
  save
}

// Returns the contents that were sealed.
internal fn open(save: [u8]) -> [u8] fails RestoreError {
  claim never panics
  claim succeeds == is_sealed(save)
  claim if succeeds { result == save[header_size..save.size - checksum_size] }

  end = save.size - checksum_size
  if end < header_size or not save.starts_with(mark) { fail :damaged }
  if save.le64(end) != crc.crc64(0, save[..end]) { fail :damaged }
  if save.le32(mark.size) is some(number) and number != format { fail :unknown_format(number) }
  save[header_size..end]
}

spec fn is_sealed(save: [u8]) -> Bool {
  end = save.size - checksum_size
  end >= header_size
    and mark.bytes.is_prefix_of(save)
    and little_endian(save[mark.size..header_size]) == format
    and little_endian(save[end..]) == crc.crc64_of(0, save[..end])
}
