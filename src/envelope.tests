test "the contents come back" (contents: List<u8>) {
  save = wrap(contents)
  expect unwrap(save) == contents
}

test "a save that's cut short, added to or changed is damaged" (contents: List<u8>, byte: u8) {
  save = wrap(contents, each(latest_format, latest_format + 1))
  expect unwrap(save + [byte]) fails :damaged
  for at in 0..save.size {
    expect unwrap(save[..at]) fails :damaged
    var changed = copy save
    changed[at] = byte
    if changed != save { expect unwrap(changed) fails :damaged }
  }
}

test "an intact save in a later format is newer" {
  next_format = latest_format + 1
  expect unwrap(wrap("anything", next_format)) fails :newer_format(number) and number == next_format
}

test "there never was a format 0" { expect unwrap(wrap("anything", format: 0)) fails :damaged }

expect "{BadSave.newer_format(2)}" == "the save is in format 2, which needs a newer version"
