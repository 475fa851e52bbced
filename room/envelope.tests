test "what's sealed opens" (contents: [u8]) { expect open(seal(contents)) == contents }

test "a refusal says what's wrong" {
  var save = seal("contents")
  expect open("some other file, which is long enough") fails :not_a_save
  expect open(save[..save.size - 1]) fails :damaged
  expect open(mark) fails :damaged
  expect open(save + [0]) fails :damaged

  // A later version's save is refused even though its checksum is right.
  save.truncate(save.size - 8)
  save[mark.size] = 2
  save.put_le64(crc.crc64(0, save))
  expect open(save) fails :unknown_format
}
