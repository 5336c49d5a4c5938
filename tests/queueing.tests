import ./helpers/letters { picture, playing, press_next, spelled }

test "hand-queued items play first, and the source then carries on" {
  var queue = playing("abc")
  queue.add_to_queue('X')
  queue.add_to_queue('Y')
  queue.play_next('Z')
  expect picture(queue) == "[a]ZXYbc"
  expect press_next(edit queue, 9) == "ZXYbc"
  expect spelled(queue.source_entries()) == "abc"
}

test "queueing an item of the source doesn't use up its turn" {
  var queue = playing("abc")
  queue.play_next('c')
  expect picture(queue) == "[a]cbc"
  rows = queue.upcoming(3)
  expect rows[0].origin == :queued and rows[2].origin == :source and rows[0].id != rows[2].id
}

test "an item can be queued after the source has run out" {
  var queue = playing("a", 2)
  queue.add_to_queue('X')
  expect queue.next()
  expect picture(queue) == "a[X]"
}
