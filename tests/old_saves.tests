// Saves that earlier versions wrote, each named for its format. Players have saves like these, so
// never write one again, or change the rows that it opens with. Add samples for each new format.
//
// What's expected was taken from the queues that were saved, and not from restored ones.
import bytes { Bytes }
import crc
import playqueue { Entry, PlayQueue }
import ./helpers/saves { restored }

const shuffled_texts: [u8] = embed "saves/1-shuffled-texts.save"
const dragged_records: [u8] = embed "saves/1-dragged-records.save"
const chosen_numbers: [u8] = embed "saves/1-chosen-numbers.save"
const missed_texts: [u8] = embed "saves/2-missed-texts.save"
const chosen_texts: [u8] = embed "saves/2-chosen-texts.save"
const unplayed_texts: [u8] = embed "saves/2-unplayed-texts.save"
const removed_texts: [u8] = embed "saves/3-removed-texts.save"

data Song is Bytes { title: Text, length: Duration }

test "format 1: texts on repeat, after a shuffle, a skip, a lap's end, a choice and a removal" {
  queue = PlayQueue<Text>.restore(shuffled_texts)
  expect queue.is_shuffled() and queue.repeat is :all
  expect story(queue, "X", text => text) == """
    a:0 c:2 a:3 é:4 f:5
    a:0 é:4 P*6 f:5 c:2 b:1 b:1
    Q*7 a:3 é:4 c:2 f:5 a:0 f:5 é:4 a:3 c:2 f:5 a:0 c:2 é:4 a:3 a:0 f:5 é:4 c:2 a:3
    [a:0] Q*7 a:3 é:4 X:8 c:2 f:5 a:0 f:5 é:4
    [b:1] Q*7 a:0 a:3 é:4 X:8 c:2 f:5 a:0 f:5
    [b:1] Q*7 a:0 c:2 f:5 a:3 é:4 X:8 a:0 a:3
    [c:2] Q*7 X:8 a:0 c:2 f:5 a:3 X:8 é:4 a:0
    [f:5] Q*7 c:2 X:8 a:0 c:2 f:5 a:3 X:8 é:4
    [P*6] Q*7 f:5 c:2 X:8 a:0 c:2 f:5 a:3 X:8
    [é:4] P*6 Q*7 f:5 c:2 X:8 a:0 c:2 f:5 a:3
    [a:0] P*6 Q*7 a:3 é:4 f:5 c:2 X:8 a:0 c:2
    """
}

test "format 1: a row that a shuffled lap skipped is taken to have played" {
  var queue = PlayQueue<Text>.restore(shuffled_texts)
  while queue.history().size > 1 { queue.previous() }
  for _ in 0..2 { queue.remove(0) }

  // The first a has played, and the second was skipped.
  expect brought_up(queue) == "a*8 c:2 a*8 f:5"
}

test "format 1: records, with a dragged lap on each side of a choice" {
  queue = PlayQueue<Song>.restore(dragged_records)
  added = Song { title: "X", length: 9m }
  expect not queue.is_shuffled() and queue.repeat is :one
  expect story(queue, added, song => "{song.title}{song.length}") == """
    a60s:0 b120s:1 c180s:2 d240s:3 e300s:4 f360s:5
    a60s:0 f360s:5
    b120s:1 f360s:5 d240s:3 e300s:4
    [a60s:0] b120s:1 f360s:5 d240s:3 e300s:4 X540s:6
    [f360s:5] b120s:1 c180s:2 d240s:3 e300s:4 X540s:6
    [a60s:0] f360s:5 b120s:1 c180s:2 d240s:3 e300s:4 X540s:6
    """
}

test "format 1: numbers, after eleven choices and with a limited history" {
  queue = PlayQueue<Int>.restore(chosen_numbers)
  expect not queue.is_shuffled() and queue.repeat is :off
  expect story(queue, 9, number => "{number}") == """
    -5:0 0:1 70000:2 300:3
    70000:2 -5:0 0:1 70000:2 -5:0 0:1 70000:2 -5:0 0:1 70000:2 -5:0
    70000:2 300:3
    [0:1] 70000:2 300:3 9:4
    [-5:0] 0:1 70000:2 300:3 9:4
    [70000:2] 300:3 9:4
    [0:1] 70000:2 300:3 9:4
    [-5:0] 0:1 70000:2 300:3 9:4
    [70000:2] 300:3 9:4
    [0:1] 70000:2 300:3 9:4
    [-5:0] 0:1 70000:2 300:3 9:4
    [70000:2] 300:3 9:4
    [0:1] 70000:2 300:3 9:4
    [-5:0] 0:1 70000:2 300:3 9:4
    [70000:2] 300:3 9:4
    """
}

test "format 2: texts, with rows that a shuffled lap missed on each side of a choice" {
  var queue = PlayQueue<Text>.restore(missed_texts)
  for (rows, tops) in [
    ("d:3 e:4", "a*6 b:1 c:2 d:3 e:4"),
    ("b:1 c:2 f:5 d:3 e:4", "b:1 c:2 d:3 e:4 f:5"),
    ("c:2 e:4", "a*6 b:1 c:2 d:3 e:4"),
  ] {
    expect labels(queue.upcoming(9), text => text) == rows and brought_up(queue) == tops
    queue.previous()
  }
}

test "format 2: texts, with two rows removed from the shuffled lap that a choice ended" {
  var queue = PlayQueue<Text>.restore(chosen_texts)
  queue.previous()
  queue = restored(queue)
  expect queue.current()?.item == "a" and labels(queue.upcoming(9), text => text) == "b:1 c:2 e:4"
}

test "format 2: that save is damaged if it says that the lap missed one entry twice" {
  var altered = copy chosen_texts[..160]
  expect chosen_texts.size == 164 and altered[112] == 3
  altered[112] = 5
  altered.put_le32(crc.crc32(0, altered))
  expect PlayQueue<Text>.restore(altered) fails :damaged
}

test "format 2: texts, with Q queued and nothing played, are at the start of the list" {
  var queue = PlayQueue<Text>.restore(unplayed_texts)
  queue.next()
  expect after_insert_behind(queue) == "X:4 a:0 b:1 c:2"
}

test "format 3: texts, with the first entry playing and removed, aren't at the start" {
  var queue = PlayQueue<Text>.restore(removed_texts)
  expect queue.current()?.item == "a" and after_insert_behind(queue) == "b:1 c:2"

  // Before that, Q played while no entry of the list had.
  queue.insert_source(0, ["Y"])
  queue.previous()
  expect queue.current()?.item == "Q" and labels(queue.upcoming(9), text => text) == "Y:4 b:1 c:2"
}

test "format 3: a restored queue saves as the same bytes" {
  expect removed_texts.size == 114
  expect PlayQueue<Text>.restore(removed_texts).save() == removed_texts
}

test "a queue from format 2 saves in format 3, as the same bytes as one that was never saved" {
  save = PlayQueue<Text>.restore(chosen_texts).save()
  expect save.size == 164 and save.le32(4) == 3 and save[160..] == [0x1b, 0xa6, 0x55, 0xa4]

  var queue = PlayQueue<Text>.new(["a", "b", "c", "d", "e", "f"])
  queue.next()
  queue.shuffle(1)
  for _ in 0..2 { queue.remove(0) }
  queue.play_source(1)
  expect queue.save() == save
}

// Lists the upcoming rows after Next, an insert at the start of the source, and Previous.
fn after_insert_behind(take queue: PlayQueue<Text>) -> Text {
  queue.next()
  queue.insert_source(0, ["X"])
  queue.previous()
  labels(queue.upcoming(9), text => text)
}

// Lists the top row that bringing up each entry would give, if it's not refused.
fn brought_up(queue: PlayQueue<Text>) -> Text {
  var tops = List<Entry<Text>>()
  for position in 0..queue.source_entries().size {
    var trial = copy queue
    trial.bring_up(position) catch :latest_to_play(_) { continue }
    tops.extend(trial.upcoming(1))
  }

  labels(tops, text => text)
}

// Lists the source, the history and the upcoming rows. It then appends an item, and lists what's
// current and upcoming at each press of Previous.
fn story<Item: Owned + Copy>(
  take queue: PlayQueue<Item>,
  added: Item,
  name: fn(Item) -> Text,
) -> Text {
  var lines: List<Text> = [
    labels(queue.source_entries(), name),
    labels(queue.history(), name),
    labels(queue.upcoming(20), name),
  ]

  queue.insert_source(queue.source_entries().size, [added])
  while queue.current() is some(current) {
    lines.push("[{labels([current], name)}] {labels(queue.upcoming(9), name)}")
    if not queue.previous() { break }
  }

  lines.join("\n")
}

// Shows each item and its id, with a star between them if it was queued by hand.
fn labels<Item: Owned + Copy>(entries: [Entry<Item>], name: fn(Item) -> Text) -> Text {
  entries
    .map(entry => {
      mark = if entry.origin is :queued { "*" } else { ":" }
      "{name(entry.item)}{mark}{entry.id}"
    })
    .join(" ")
}
