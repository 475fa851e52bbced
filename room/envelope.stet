// Wraps a save's contents, to tell them from damaged ones and from anything else. The bytes are the
// mark, one byte for the format, the contents, and a CRC-64 of all that, lowest byte first.

import crc

const mark = "waiting room save"

// This has to change if the contents do in a way that an earlier version would misread.
//
// Format 1 has had two layouts, which saved/ records. The second added `Snapshot.lowering_to`, and
// this version reads both. The number stayed because nothing can be misread. The contents list
// their fields, so a version that lacks that one refuses every newer save as `damaged`.
const format: u8 = 1

// Why some bytes can't be restored.
pub type BadSave = not_a_save | unknown_format | damaged

pub BadSave is Shown {
  fn text(self) -> Text {
    match self {
      :not_a_save => "this isn't a save of a waiting room"
      :unknown_format => "the save is in a format that this version doesn't know"
      :damaged => "the save is damaged or incomplete"
    }
  }
}

pub fn seal(contents: [u8]) -> List<u8> {
  var save = concat([mark, [format], contents])
  save.put_le64(crc.crc64(0, save))
  save
}

// The checksum catches accidents. Someone who can write a save can make it match.
pub fn open(save: [u8]) -> [u8] fails BadSave {
  if not save.starts_with(mark) { fail :not_a_save }
  start = mark.size + 1
  end = save.size - 8
  if save.get(mark.size) is some(found) and found != format { fail :unknown_format }
  if end < start or save.le64(end) != crc.crc64(0, save[..end]) { fail :damaged }
  save[start..end]
}
