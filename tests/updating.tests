// Which entries `update_source` recognizes in a new version of the list. J is a jingle, and a
// landmark is an item that's in each version exactly once.
import playqueue { PlayQueue }
import random
import ./helpers/letters { Letters, lap_ids, picture, playing, press_next, source_ids, spelled }

fn update(edit queue: Letters, version: Str) { queue.update_source(version.char_list()) }

test "a new version of the list keeps the place, even among duplicates" {
  (version, expected) = each(
    ("abacad", "ab[a]cad"),
    ("bacad", "ab[a]cad"),
    ("abcad", "ab[a]cad"),
    ("axabacd", "ab[a]cd"),
    ("dabaxca", "ab[a]xca"),
    ("", "ab[a]"),
  )

  var queue = playing("abacad", 3)
  queue.update_source(version.char_list())
  expect spelled(queue.source_entries()) == version
  expect picture(queue) == expected
}

test "a new version that only adds items reorders no row, even among duplicates" (seed: u64) {
  var queue = playing("abacabca", 2), rng = random.new(seed)
  match each("listed", "in a gap", "dragged", "shuffled") {
    "in a gap" => queue.remove_source(1)
    "dragged" => queue.drag(4, 1)
    "shuffled" => queue.shuffle(seed)
    else => {}
  }

  before = queue.upcoming(queue.remaining())
  var version = spelled(queue.source_entries()).char_list()
  for _ in 0..rng.below(9) {
    version.insert(rng.below(version.size + 1), "abc".char_list()[rng.below(3)])
  }

  queue.update_source(version)
  expect queue.upcoming(queue.remaining()).filter(entry => before.has(entry)) == before
}

test "equal items that move together keep their order, so playback stays on the same one" {
  (presses, expected) = each((1, "[a]ae"), (2, "a[a]e"))
  var queue = playing("aabcde", presses)
  before = copy queue.source_entries()
  queue.update_source("bcdaae".char_list())
  expect queue.source_entries() == before[2..5] + before[..2] + before[5..]
  expect picture(queue) == expected
}

test "an update to an empty list forgets the lap" {
  var queue = playing("abcdef", 0)
  queue.shuffle(1)
  expect press_next(edit queue, 4) == "adfb"
  update(edit queue, "")
  update(edit queue, "abcdef")
  expect queue.current() is some(entry) and entry.item == 'b' and entry.id == 1
  expect source_ids(queue) == [6, 7, 8, 9, 10, 11]
  expect queue.upcoming(9).map(entry => entry.id).sorted() == source_ids(queue)
}

test "deleting much of a long list with repeats doesn't move playback" {
  // Each song is in the list three times. The new version lacks a stretch of it and both its ends.
  songs = List.filled_by(3000, position => position % 1000)
  appended = songs[5..5 + each(0, 1)]
  var queue = PlayQueue<Int>.new(songs)
  queue.play_source(2700)
  queue.update_source(songs[1..100] + songs[600..2999] + appended)
  expect queue.upcoming(3000).map(entry => entry.item) == songs[2701..2999] + appended
}

test "dropping what has played and appending more skips no song" {
  var queue = playing("aJbJcJdJe", 8)
  update(edit queue, "dJeJfJgJh")
  expect picture(queue) == "aJbJcJd[J]eJfJgJh" and queue.current() == queue.source_entries()[1]
  expect source_ids(queue) == [6, 7, 8, 9, 10, 11, 12, 13, 14]
}

test "after a whole shuffled lap, that update leaves just the appended entries" (seed: u64) {
  var queue = playing("aJbJcJdJe", 0)
  queue.shuffle(seed)
  press_next(edit queue, 9)
  update(edit queue, "dJeJfJgJh")
  expect lap_ids(queue).sorted() == source_ids(queue)[3..]
}

test "a jingle that's dropped from the start isn't the one that's appended" {
  var queue = playing("JaJbJc")
  update(edit queue, "aJbJcJ")
  expect picture(queue) == "[J]aJbJcJ" and queue.current()?.id == 0
  expect source_ids(queue) == [1, 2, 3, 4, 5, 6]
}

test "only copies that go from before every landmark to after them all are taken for new ones" {
  (before, after, ids) = each(
    ("aabcd", "bcdaa", "2 3 4 5 6"),
    ("bcdaa", "aabcd", "3 4 0 1 2"),
    ("aabac", "bcaa", "2 4 3 5"),
    ("aabc", "baca", "2 0 3 4"),
  )

  var queue = playing(before)
  update(edit queue, after)
  expect source_ids(queue).map(id => "{id}").join(" ") == ids
}

test "the jingle that's kept is the one beside its landmark, so it keeps its turn" {
  var queue = playing("aJbJc", 3)
  update(edit queue, "Jc")
  expect picture(queue) == "aJ[b]Jc" and lap_ids(queue) == [3, 4]
}

test "the jingle that's kept doesn't get a second turn in a shuffled lap" {
  var queue = playing("aJbJc", 0)
  queue.shuffle(29)
  expect press_next(edit queue, 2) == "Jc" and queue.history()[0].id == 3
  update(edit queue, "Jc")
  expect picture(queue) == "J[c]"
}

test "playback doesn't jump back to a new copy of its song" {
  var queue = playing("abc")
  update(edit queue, "XaYabc")
  expect picture(queue) == "[a]bc" and queue.current() == queue.source_entries()[3]
}

test "if landmarks change their order, as few items as can be have moved" {
  var queue = playing("JaJbJ")
  update(edit queue, "JbJaJ")
  expect source_ids(queue) == [0, 3, 4, 1, 2] and spelled(queue.upcoming(9)) == "bJaJ"
}

test "dropping a played start and appending more loses no waiting entry, and repeats none" (
  seed: u64,
) {
  var rng = random.new(seed)
  for _ in 0..50 {
    dropped = songs(edit rng, 100)
    kept = songs(edit rng, 200)
    appended = songs(edit rng, 300)
    before = dropped + kept
    after = kept + appended
    landmarks = before.filter(item => is_in_once(before, item) and is_in_once(after, item))
    if landmarks.is_empty() or not landmarks.all(item => kept.has(item)) { continue }

    var queue = PlayQueue<Int>.new(before)
    for _ in 0..dropped.size + rng.below(kept.size) { queue.next() }
    if rng.chance(0.3) {
      queue.shuffle(rng.next())
      for _ in 0..rng.below(before.size) { queue.next() }
    }

    // An entry's id is its first position, and the appended ones take the next ids.
    waiting = queue.upcoming(before.size).filter(entry => entry.id >= dropped.size)
    queue.update_source(after)
    expect queue.source_entries().map(entry => entry.id)
      == List.filled_by(after.size, position => dropped.size + position)

    rows = queue.upcoming(after.size)
    expect rows.filter(entry => entry.id < before.size) == waiting
    expect rows.size == waiting.size + appended.size
  }
}

// Returns some of three jingles, mixed with songs that are numbered from `first`.
fn songs(edit rng: random.Rng, first: Int) -> List<Int> {
  List.filled_by(rng.below(10), at => if rng.chance(0.3) { first + at } else { rng.below(3) })
}

fn is_in_once(items: [Int], item: Int) -> Bool { items.count(other => other == item) == 1 }
