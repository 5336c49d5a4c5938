// What goes around a save's contents, so that damage and a newer format can be told apart:
//
//     "PlyQ", the format (4 bytes), the contents' size (8), the contents, a CRC-32 of all that (4)
//
// Numbers are little-endian. Every later format has to keep this layout, or this version would take
// its saves for damaged ones.

import crc

const magic = "PlyQ"
const header_size = 16
const checksum_size = 4

pub const latest_format: u32 = 3

// Why a save can't be restored.
pub type BadSave = damaged | newer_format(Int) | wrong_items

BadSave is Shown {
  fn text(self) -> Text {
    match self {
      :damaged => "the save is damaged, or isn't a saved queue"
      :newer_format(format) => "the save is in format {format}, which needs a newer version"
      :wrong_items => "the save's items can't be read as the kind that was asked for"
    }
  }
}

pub fn wrap(contents: [u8], format: u32 = latest_format) -> List<u8> {
  claim is_sealed(result) and result.load_le32(4) == format
  claim contents_of(result) == contents

  var save = copy magic.bytes
  save.put_le32(format)
  save.put_le64(u64(contents.size))
  save.extend(contents)
  save.put_le32(crc.crc32(0, save))
  save
}

// Returns a save's contents.
pub fn unwrap(save: [u8]) -> [u8] fails BadSave {
  claim if not is_sealed(save) { fails :damaged }
  claim if is_sealed(save) and save.load_le32(4) > latest_format { fails :newer_format(_) }
  claim if is_sealed(save) and save.load_le32(4) == latest_format {
    succeeds and result == contents_of(save)
  }

  if not is_intact(save) { fail :damaged }
  format = format_of(save)
  if format > latest_format { fail :newer_format(format) }
  if format == 0 { fail :damaged }
  save[header_size..save.size - checksum_size]
}

pub fn format_of(save: [u8]) -> u32 {
  require save.size >= header_size

  save.load_le32(4)
}

// The size catches any bytes that were cut off or added, and the checksum any one that was changed.
fn is_intact(save: [u8]) -> Bool {
  end = save.size - checksum_size
  end >= header_size
    and save.starts_with(magic)
    and save.load_le64(8) == u64(end - header_size)
    and save.load_le32(end) == crc.crc32(0, save[..end])
}

pub spec fn is_sealed(save: [u8]) -> Bool {
  save.size >= 20
    and save[..4] == magic.bytes
    and save.load_le64(8) == save.size - 20
    and save.load_le32(save.size - 4) == crc.crc32_of(0, save[..save.size - 4])
}

pub spec fn contents_of(save: [u8]) -> [u8] {
  require save.size >= 20

  save[16..save.size - 4]
}

// Whether these bytes are a save that's been cut short, added to, or changed in one byte.
pub spec fn is_damaged_copy(found: [u8], save: [u8]) -> Bool {
  if found.size < save.size { return found.is_prefix_of(save) }
  if found.size > save.size { return save.is_prefix_of(found) }
  any at in 0..save.size {
    found[at] != save[at] and found == save.with_item_at(at, found[at])
  }
}

pub proof fn damage_breaks_seal(save: [u8], found: [u8]) {
  require is_sealed(save), is_damaged_copy(found, save)

  claim not is_sealed(found)

  if found.size == save.size {
    prove every at in 0..save.size {
      found[at] == save[at] or not is_sealed(save.with_item_at(at, found[at]))
    } by {
      change_breaks_seal(save, at, found[at])
    }
  }
}

proof fn change_breaks_seal(save: [u8], at: Int, byte: u8) {
  require is_sealed(save), 0 <= at < save.size

  claim byte == save[at] or not is_sealed(save.with_item_at(at, byte))

  if at < save.size - 4 { crc.crc32_shows_change(0, save[..save.size - 4], at, byte) }
}
