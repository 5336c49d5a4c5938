// What goes around a save's contents, so that damage and a newer format can be told apart:
//
//     "PlyQ", the format (4 bytes), the contents' size (8), the contents, a CRC-32 of all that (4)
//
// Numbers are little-endian. Every later format has to keep this layout, or this version would take
// its saves for damaged ones.

import crc

const magic = "PlyQ"
const header_size = 16
const checksum_size = 4

pub const latest_format: u32 = 1

// Why a save can't be restored.
pub type BadSave = damaged | newer_format(Int) | wrong_items

BadSave is Shown {
  fn text(self) -> Text {
    match self {
      :damaged => "the save is damaged, or isn't a saved queue"
      :newer_format(format) => "the save is in format {format}, which needs a newer version"
      :wrong_items => "the save's items can't be read as the kind that was asked for"
    }
  }
}

pub fn wrap(contents: [u8], format: u32 = latest_format) -> List<u8> {
  var save = copy magic.bytes
  save.put_le32(format)
  save.put_le64(u64(contents.size))
  save.extend(contents)
  save.put_le32(crc.crc32(0, save))
  save
}

// Returns a save's contents.
pub fn unwrap(save: [u8]) -> [u8] fails BadSave {
  if not is_intact(save) { fail :damaged }
  format = save.load_le32(4)
  if format > latest_format { fail :newer_format(format) }
  if format == 0 { fail :damaged }
  save[header_size..save.size - checksum_size]
}

// The size catches any bytes that were cut off or added, and the checksum any one that was changed.
fn is_intact(save: [u8]) -> Bool {
  end = save.size - checksum_size
  end >= header_size
    and save.starts_with(magic)
    and save.load_le64(8) == u64(end - header_size)
    and save.load_le32(end) == crc.crc32(0, save[..end])
}
