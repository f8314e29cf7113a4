fn with_checksum(start: [u8]) -> List<u8> { concat([start, crc.crc64(0, start).le_bytes()]) }

test "what's sealed can be opened" (contents: List<u8>) {
  save = seal(contents)
  expect open(save) == contents
}

test "a save with any one byte changed is damaged, even in the number of its format" {
  save = seal("some contents")
  for at in 0..save.size {
    for change in 1..=255 {
      var changed = copy save
      changed[at] ^= u8(change)
      expect open(changed) fails :damaged
    }
  }
}

test "bytes that never were a save are damaged, even if they end with their checksum" (
  other: List<u8>,
) {
  expect open(other) fails :damaged
  if not other.starts_with(mark) { expect open(with_checksum(other)) fails :damaged }
  expect open(with_checksum(concat([mark, other.first_items(3)]))) fails :damaged
}

test "a whole save in another format says which" {
  number = each(u32(0), 2, u32.max_value())
  save = with_checksum(concat([mark, number.le_bytes(), each("", "later contents")]))
  expect open(save) fails :unknown_format(number)
}

expect "{RestoreError.unknown_format(2)}"
  == "the save is in format 2, which this version doesn't know"
