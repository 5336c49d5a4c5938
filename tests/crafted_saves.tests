// Saves that were tampered with, and then given the right size and checksum.
import bytes { Bytes }
import playqueue { Entry, Origin, Repeat }
import random
import ../src/envelope
import ./helpers/checks { are_distinct, check_choices_undo, check_same, check_upcoming_plays }
import ./helpers/letters { Letters, lap_ids, playing, press_next, source_ids }
import ./helpers/listener { random_session }
import ./helpers/random_calls { disturb_lap, edit_source }
import ./helpers/saves { restored }

// Format 3, with none of its rules.
data Save is Bytes { entries: Ids, items: List<u8>, source: Source, next_id: Int, repeat: Repeat }

data Ids { source: List<Int>, played: List<Play>, queued: List<Int> }
data Play { id: Int, origin: Origin }

data Source {
  waiting: List<Int>,
  place: Place,
  order: Order,
  steps: List<Step>,
  steps_since_restart: Int,
  missed: List<Int> = [],
}

data Step {
  on: Int?,
  following: Int?,
  was_at_start: Bool,
  taken: List<Int>,
  ended: Lap?,
  is_choice: Bool,
}

data Lap { order: Order, newest: Int, missed: List<Int> = [] }
type Place = start | on(Int) | before(Int)
type Order = listed | rearranged(dragged: Set<Int>) | shuffled(seed: u64)

fn crafted(queue: Letters, tamper: fn(edit Save)) -> List<u8> {
  genuine = queue.save()
  var save = bytes.try_decode<Save>(envelope.unwrap(genuine)) else panic("a save is in format 3")
  tamper(edit save)
  envelope.wrap(bytes.encode(save))
}

fn is_refused(queue: Letters, tamper: fn(edit Save)) -> Bool {
  save = crafted(queue, tamper)
  _ = Letters.restore(save) catch :damaged { return true }
  false
}

// Has played a, Q, b and c, and has R queued. The ids are 0 to 5 for a to f, 6 for Q and 7 for R.
fn unshuffled() -> Letters {
  var queue = playing("abcdef")
  queue.add_to_queue('Q')
  press_next(edit queue, 3)
  queue.add_to_queue('R')
  queue
}

// Has played a, and then been shuffled. Its step `n` is for the press of Next after `n` others.
fn shuffled(presses: Size) -> Letters {
  var queue = playing("abcdef")
  queue.set_repeat(:all)
  queue.shuffle(1)
  press_next(edit queue, presses)
  queue
}

fn chosen(choices: Size) -> Letters {
  var queue = playing("abcdef")
  for _ in 0..choices { queue.play_source(0) }
  queue
}

test "a save that isn't tampered with comes through unchanged" {
  queue = [unshuffled(), shuffled(8), chosen(11)][each(0..3)]
  expect crafted(queue, (edit _save) => {}) == queue.save()
  expect not is_refused(queue, (edit _save) => {})
}

test "every entry has one item and an id of its own" {
  letters = each("abcdefaQbcR", "abcdefaQbc", "abcdefaQbcRR", "abcdefaQXcR")
  expect is_refused(unshuffled(), (edit save) => { save.items = bytes.encode(letters.char_list()) })
    == (letters != "abcdefaQbcR")
  expect is_refused(unshuffled(), (edit save) => { save.entries.queued = [] })
  expect is_refused(unshuffled(), (edit save) => { save.entries.source[5] = 4 })
  expect is_refused(unshuffled(), (edit save) => { save.entries.queued = [each(0, 6, -1)] })
}

test "no id will be given out again, and they won't run out" {
  expect is_refused(unshuffled(), (edit save) => { save.next_id = each(7, Int.max_value()) })
  expect is_refused(playing("", 0), (edit save) => { save.next_id = -1 })
  expect is_refused(unshuffled(), (edit save) => { save.source.steps[0].following = 8 })
  expect is_refused(unshuffled(), (edit save) => save.source.steps[0].taken.insert(0, 8))
  expect is_refused(unshuffled(), (edit save) => { save.source.order = :rearranged(Set.of([8])) })
  expect is_refused(chosen(1), (edit save) => {
    save.source.steps[0].ended = Lap { order: :listed, newest: 6 }
  })

  expect is_refused(chosen(1), (edit save) => {
    save.source.steps[0].ended = Lap { order: :rearranged(Set.of([6])), newest: 5 }
  })
}

test "a hand-queued entry plays once" {
  expect is_refused(unshuffled(), (edit save) => {
    save.entries.played.push(Play { id: each(0, 5, 6, 7, 8), origin: :queued })
    save.items = bytes.encode("abcdefaQbcQR".char_list())
  })
}

test "no entry waits twice, or while it's playing, or outside the source" {
  expect is_refused(shuffled(0), (edit save) => save.source.waiting.push(each(-1, 0, 1, 6)))
  expect is_refused(unshuffled(), (edit save) => { save.source.waiting = [5, 4, 3] })
  expect is_refused(unshuffled(), (edit save) => {
    save.source.place = each(:on(6), :on(1 << 56), :before(7))
  })
}

test "playback is on the latest source entry to play" {
  expect is_refused(unshuffled(), (edit save) => {
    save.source.place = each(:start, :on(1), :before(2))
  })

  expect is_refused(playing("abc", 0), (edit save) => {
    save.source.place = each(:on(0), :before(0), :before(1))
  })
}

test "Previous can go back through all of the history" {
  expect is_refused(unshuffled(), (edit save) => save.source.steps.insert(0, save.source.steps[0]))
  expect is_refused(unshuffled(), (edit save) => {
    save.source.steps.remove(0)
    save.source.steps_since_restart = 1
  })

  expect is_refused(unshuffled(), (edit save) => { save.source.steps_since_restart = each(-1, 3) })
  expect is_refused(unshuffled(), (edit save) => { save.source.steps[1].on = each(none, some(4)) })
  expect is_refused(unshuffled(), (edit save) => { save.source.steps[1].was_at_start = true })
  expect is_refused(unshuffled(), (edit save) => { save.source.steps[1].taken = [4] })
  expect is_refused(unshuffled(), (edit save) => save.source.steps[1].taken.insert(0, each(1, 2)))
}

test "no entry gets a second turn in a shuffled lap, or in one that Previous reopens" {
  expect is_refused(shuffled(3), (edit save) => {
    save.source.waiting.push(save.entries.played[each(0..3)].id)
  })

  expect is_refused(shuffled(8), (edit save) => {
    save.source.steps[5].taken.push(save.entries.played[each(0..5)].id)
  })

  expect is_refused(shuffled(8), (edit save) => {
    save.source.steps[5].ended = Lap { order: :shuffled(1), newest: 4 }
  })
}

test "an entry that a shuffled lap missed is in the source, and hasn't played or got a row" {
  expect is_refused(shuffled(3), (edit save) => { save.source.missed = [each(-1..7)] })
  expect is_refused(unshuffled(), (edit save) => { save.source.missed = [4] })
  expect is_refused(chosen(1), (edit save) => {
    save.source.steps[0].ended = Lap { order: :listed, newest: 5, missed: [4] }
  })

  expect is_refused(shuffled(8), (edit save) => {
    missed = save.entries.played[each(0..6)].id
    save.source.steps[5].ended = Lap { order: :shuffled(1), newest: 5, missed: [missed] }
  })
}

test "in a long shuffled lap too, no other entry can stand in for one that it missed" {
  var queue = playing("abcdefghijklmnopqrstuvwxyzABCDEFGHIJKLMN")
  queue.shuffle(1)
  for _ in 0..12 { queue.skip_to(1) }
  id = each(0..40)
  var missed = 0
  refused = is_refused(queue, (edit save) => { missed = replace(edit save.source.missed[0], id) })
  expect refused == (id != missed)
}

test "Previous can't turn shuffle on or off" {
  expect is_refused(shuffled(8), (edit save) => {
    save.source.steps[5].ended = Lap { order: :listed, newest: 5 }
  })

  expect is_refused(chosen(1), (edit save) => {
    save.source.steps[0].ended = Lap { order: :shuffled(1), newest: 5 }
  })
}

test "just the latest ten choices keep a lap" {
  expect is_refused(chosen(11), (edit save) => { save.source.steps[0].taken = [1] })
  expect is_refused(unshuffled(), (edit save) => { save.source.steps[0].is_choice = true })
  expect is_refused(chosen(11), (edit save) => {
    save.source.steps[0] = save.source.steps[1]
    save.source.steps_since_restart = 11
  })
}

test "a list that claims to be huge is refused before room is made for it" {
  // These begin a list, a table of records and packed numbers, with 2^40 of each.
  starts: List<List<u8>> = [[125], [189], [235, 29]]
  huge = starts[each(0..3)] + [0, 0, 0, 0, 0, 1, 0]
  with_huge_items = crafted(unshuffled(), (edit save) => { save.items = huge })
  expect Letters.restore(with_huge_items) fails :wrong_items

  genuine = unshuffled().save()
  contents = envelope.unwrap(genuine)
  for at in 0..contents.size {
    expect Letters.restore(envelope.wrap(contents[..at] + huge)) fails _
  }
}

test "whatever is restored from altered bytes keeps the rules" (seed: u64) {
  var rng = random.new(seed)
  genuine = random_session(edit rng).save()
  for _ in 0..100 {
    // Small numbers are the likeliest to pass for an id or a position.
    var contents = copy envelope.unwrap(genuine)
    for _ in 0..=rng.below(2) {
      contents[rng.below(contents.size)] = u8(rng.below(if rng.chance(0.8) { 10 } else { 256 }))
    }

    var queue = Letters.restore(envelope.wrap(contents)) catch _ { continue }
    check_choices_undo(queue, edit rng)
    loop {
      if rng.below(4) == 0 { _ = edit_source(edit queue, edit rng) }
      check_rules(queue)
      history = copy queue.history()
      was_shuffled = queue.is_shuffled()
      expect queue.previous() == not history.is_empty()
      if history.is_empty() { break }
      expect queue.current() == history.last() and queue.is_shuffled() == was_shuffled
    }
  }
}

fn check_rules(queue: Letters) {
  check_upcoming_plays(queue)
  check_same(restored(queue), queue)

  var played = copy queue.history()
  if queue.current() is some(entry) { played.push(entry) }
  expect are_distinct(lap_ids(queue))
  if played.last_where(entry => entry.origin is :source) is some(latest) {
    expect not lap_ids(queue).has(latest.id)
  }

  for position in 0..queue.source_entries().size {
    var brought = copy queue
    brought.bring_up(position) catch :latest_to_play(_) { continue }
    check_same(restored(brought), brought)
  }

  var trial = copy queue
  trial.add_to_queue('N')
  entries = played + trial.upcoming(trial.remaining()) + queue.source_entries()
  by_hand = entries.filter(entry => entry.origin is :queued).map(entry => entry.id)
  expect are_distinct(by_hand + source_ids(queue))

  var by_id = Map<Int, Entry<Char>>()
  for entry in entries { expect by_id.get_or_insert(entry.id, entry) == entry }
}

test "whatever save opens, that queue's later saves open too" (seed: u64) {
  var rng = random.new(seed), genuine = playing("aabcde", 0)
  if rng.chance(0.7) { genuine.shuffle(rng.next()) }
  for _ in 0..rng.below(25) { call_anything(edit genuine, edit rng) }
  for _ in 0..40 {
    altered = crafted(genuine, (edit save) => {
      for _ in 0..=rng.below(2) { save.alter(edit rng) }
    })

    var queue = Letters.restore(altered) catch :damaged { continue }
    for _ in 0..rng.below(8) {
      call_anything(edit queue, edit rng)
      check_saves_open(queue, edit rng)
    }

    // A flaw in the way back only shows once Previous has reached it.
    while queue.previous() {
      var trial = copy queue
      check_saves_open(trial, edit rng)
      call_anything(edit trial, edit rng)
      check_saves_open(trial, edit rng)
    }
  }
}

fn check_saves_open(queue: Letters, edit rng: random.Rng) {
  expect restored(queue) succeeds
  expect restored(queue, max_history: rng.below(4)) succeeds
}

// This favors the calls that leave something in a lap, or keep a lap for Previous.
fn call_anything(edit queue: Letters, edit rng: random.Rng) {
  position = rng.below(queue.source_entries().size + 1)
  match rng.below(20) {
    0..=5 => disturb_lap(edit queue, edit rng)
    6..=8 => queue.next()
    9 | 10 => queue.previous()
    11 | 12 => queue.play_source(position) catch :no_such_position(_) {}
    13 => queue.bring_up(position) catch :no_such_position(_) | :latest_to_play(_) {}
    14 | 15 => _ = edit_source(edit queue, edit rng)
    16 => queue.add_to_queue('Q')
    17 => queue.set_repeat(if queue.repeat is :all { :off } else { :all })
    18 => if rng.chance(0.5) { queue.shuffle(rng.next()) } else { queue.unshuffle() }
    else => queue.trim_history(rng.below(9))
  }
}

// Changes one field. A random byte seldom leaves a save that can be read, but this always does.
fn Save.alter(edit self, edit rng: random.Rng) {
  number = rng.below(@next_id + 2) - 1
  if not @source.steps.is_empty() and rng.chance(0.6) {
    return @source.steps[rng.below(@source.steps.size)].alter(number, edit rng)
  }

  match rng.below(9) {
    0 => replace_one(edit @entries.source, number, edit rng)
    1 => replace_one(edit @entries.queued, number, edit rng)
    2 => if not @entries.played.is_empty() {
      @entries.played[rng.below(@entries.played.size)].id = number
    }
    3 => @next_id += rng.below(3)
    4 => alter_list(edit @source.waiting, number, edit rng)
    5 => alter_list(edit @source.missed, number, edit rng)
    6 => @source.place = [Place.start, :on(number), :before(number)][rng.below(3)]
    7 => @source.order = random_order(number, edit rng)
    else => @source.steps_since_restart = rng.below(@source.steps.size + 1)
  }
}

fn Step.alter(edit self, number: Int, edit rng: random.Rng) {
  if edit @ended is some(lap) and rng.chance(0.6) {
    match rng.below(4) {
      0 => lap.order = random_order(number, edit rng)
      1 => lap.newest = number
      else => alter_list(edit lap.missed, number, edit rng)
    }

    return
  }

  id = if rng.chance(0.7) { some(number) } else { none }
  match rng.below(6) {
    0 => @on = id
    1 => @following = id
    2 => @was_at_start = not @was_at_start
    3 => @is_choice = not @is_choice
    4 => alter_list(edit @taken, number, edit rng)
    else => @ended = id.map(newest => Lap { order: random_order(number, edit rng), newest })
  }
}

fn alter_list(edit list: List<Int>, number: Int, edit rng: random.Rng) {
  if not list.is_empty() and rng.chance(0.6) { list.remove(rng.below(list.size)) }
  if rng.chance(0.7) { list.insert(rng.below(list.size + 1), number) }
}

fn replace_one(edit list: [Int], number: Int, edit rng: random.Rng) {
  if not list.is_empty() { list[rng.below(list.size)] = number }
}

fn random_order(dragged: Int, edit rng: random.Rng) -> Order {
  match rng.below(3) {
    0 => :listed
    1 => :rearranged(Set.of([dragged]))
    else => :shuffled(rng.next())
  }
}
