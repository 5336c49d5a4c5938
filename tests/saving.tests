// Saving a queue, and going on with the one that's restored.
import bytes { Bytes }
import playqueue { PlayQueue }
import ../src/envelope
import ./helpers/letters { chosen_after_drag, drag_and_choose, picture, playing }
import ./helpers/saves { restored }

data Song is Bytes { title: Text, length: Duration }

test "a shuffled lap carries on where it was, and so do the later ones" (seed: u64) {
  var live = PlayQueue<Text>.new(List.filled_by(50, number => "song {number}"))
  live.set_repeat(:all)
  live.shuffle(seed)
  for _ in 0..40 { live.next() }
  live.add_to_queue("Q")

  var queue = restored(live)
  expect queue.history().size == 39 and queue.history() == live.history()
  expect queue.current() == live.current()
  expect queue.remaining() == 11 and queue.upcoming(1)[0].item == "Q"
  expect queue.upcoming(120) == live.upcoming(120)

  queue.insert_source(7, ["X"])
  live.insert_source(7, ["X"])
  expect queue.source_entries() == live.source_entries()
  expect queue.upcoming(120) == live.upcoming(120)
}

test "Previous brings back a dragged lap that a choice ended before the save" {
  var queue = restored(chosen_after_drag())
  queue.previous()
  expect picture(queue) == "a[f]bcde"
  queue.previous()
  expect picture(queue) == "[a]fbcde"
  queue.insert_source(6, ['X'])
  expect picture(queue) == "[a]fbcdeX"
}

test "a removed entry is still current, and a removed row's id isn't used again" {
  var live = playing("abcdef", 2)
  live.add_to_queue('Q')
  removed = live.upcoming(1)[0]
  live.remove(0)
  live.remove_source(1)

  var queue = restored(live)
  expect picture(queue) == "a[b]cdef"
  queue.add_to_queue('R')
  live.add_to_queue('R')
  expect queue.upcoming(1) == live.upcoming(1) and queue.upcoming(1)[0].id != removed.id
}

test "a list that changed while the player was closed is updated as usual" {
  var queue = playing("abcdef", 3)
  queue.add_to_queue('Q')
  queue = restored(queue)
  queue.update_source("aXcefY".char_list())
  expect picture(queue) == "ab[c]QefY"
}

test "a queue that's empty, or hasn't begun, is restored that way" {
  expect picture(restored(playing("", 0))) == "[]"

  var queue = restored(playing("abcdef", 0))
  expect picture(queue) == "[]abcdef"
  queue.next()
  expect picture(queue) == "[a]bcdef"
}

test "repeat-one is still on" {
  var queue = playing("abcdef", 2)
  queue.set_repeat(:one)
  queue = restored(queue)
  expect queue.finish()
  expect picture(queue) == "a[b]cdef"
}

test "any text can be an item" {
  queue = PlayQueue<Text>.new(["", "say \"hi\"\nagain", "é🎵", "é🎵"])
  expect restored(queue).source_entries() == queue.source_entries()
}

test "any whole number can be an item" (items: List<Int>) {
  queue = PlayQueue<Int>.new(items)
  expect restored(queue).source_entries() == queue.source_entries()
}

test "a caller's record can be an item" {
  queue = PlayQueue<Song>.new([
    Song { title: "Dawn", length: 3m },
    Song { title: "Rain", length: 200s },
    Song { title: "Tide", length: 1h },
    Song { title: "Rain", length: 200s },
  ])

  expect restored(queue).source_entries() == queue.source_entries()
}

test "a save is no smaller than the items that it restores, however often one has played" {
  var queue = PlayQueue<Text>.new(["x".repeat(1000)])
  queue.set_repeat(:all)
  for _ in 0..100 { queue.next() }
  expect queue.save().size >= restored(queue).history().sum(entry => entry.item.size)
}

// A stored function can't be saved.
type Slide { caption: fn(Int) -> Text }

fn numbered(number: Int) -> Text { "slide {number}" }

test "a queue of items that can't be saved still plays" {
  var queue = PlayQueue<Slide>.new([Slide { caption: numbered }])
  expect queue.next() and queue.current()?.id == 0
}

fn save_of_texts() -> List<u8> {
  var queue = PlayQueue<Text>.new(["a", "b", "c", "d", "e", "f"])
  drag_and_choose(edit queue)
  queue.save()
}

test "a save that's cut short, added to or changed in any one byte is damaged" {
  save = save_of_texts()
  expect PlayQueue<Text>.restore("hello") fails :damaged
  for at in 0..save.size { expect PlayQueue<Text>.restore(save[..at]) fails :damaged }
  for number in 0..256 {
    byte = u8(number)
    expect PlayQueue<Text>.restore(save + [byte]) fails :damaged
    for at in 0..save.size {
      var changed = copy save
      changed[at] = byte
      if changed != save { expect PlayQueue<Text>.restore(changed) fails :damaged }
    }
  }
}

test "a save of another kind of item is refused for its items" {
  expect PlayQueue<Int>.restore(save_of_texts()) fails :wrong_items
  expect PlayQueue<Song>.restore(save_of_texts()) fails :wrong_items
  expect PlayQueue<Text>.restore(PlayQueue<Int>.new([each(97, -1, 1000)]).save()) fails :wrong_items
}

data RatedSong is Bytes { title: Text, length: Duration, stars: Int = 0 }

test "a save opens as any kind of item that can read its items" {
  expect PlayQueue<Int>.restore(playing("a").save()).current()?.item == 97

  save = PlayQueue<Song>.new([Song { title: "Dawn", length: 3m }]).save()
  expect PlayQueue<RatedSong>.restore(save).source_entries()[0].item
    == RatedSong { title: "Dawn", length: 3m }
}

test "a save with no items opens as any kind" {
  expect PlayQueue<Text>.restore(PlayQueue<Int>.new([]).save()).remaining() == 0
}

test "an intact save that's marked with the next format is newer, whatever its items" {
  next_format = envelope.latest_format + 1
  save = envelope.wrap(envelope.unwrap(save_of_texts()), next_format)
  expect PlayQueue<Text>.restore(save) fails :newer_format(number) and number == next_format
  expect PlayQueue<Int>.restore(save) fails :newer_format(number) and number == next_format
}
