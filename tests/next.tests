import ./helpers/letters { picture, playing, spelled }

test "Next walks through the source, and stays on its last entry" {
  var queue = playing("abc", 0)
  expect picture(queue) == "[]abc"
  for expected in ["[a]bc", "a[b]c", "ab[c]"] {
    expect queue.next()
    expect picture(queue) == expected
  }

  expect not queue.next()
  expect picture(queue) == "ab[c]"
}

test "an empty source has nothing to play" {
  var queue = playing("", 0)
  expect not queue.next()
  expect picture(queue) == "[]"
}

test "the upcoming list is no longer than was asked for" {
  queue = playing("abcd")
  expect spelled(queue.upcoming(0)) == ""
  expect spelled(queue.upcoming(2)) == "bc"
  expect spelled(queue.upcoming(1 << 56)) == "bcd"
}

test "equal items are different entries" {
  queue = playing("aa")
  expect queue.source_entries()[0].id != queue.source_entries()[1].id
}
