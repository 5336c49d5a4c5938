// Random listening sessions that mix every call, checked after each against the Listener model.
import random
import ./helpers/checks { check_choices_undo, check_same, check_upcoming_plays }
import ./helpers/letters { Letters, playing }
import ./helpers/listener { Listener, random_action }
import ./helpers/saves { restored }

test "every rule holds throughout a session" (seed: u64) {
  var rng = random.new(seed), listener = Listener.new()
  var queue = playing(each("", "ab", "aabcde"), 0)
  for _ in 0..150 {
    listener.act(edit queue, random_action(edit rng), edit rng)
    listener.check(queue)
    check_upcoming_plays(queue)
    if rng.below(5) == 0 { check_choices_undo(queue, edit rng) }
  }
}

test "a player that keeps closing has the same session as one that stays open" (seed: u64) {
  var rng = random.new(seed), listener = Listener.new()
  var open = playing(each("", "ab", "aabcde"), 0)
  var closing = copy open
  interval = each(1, 9)
  for turn in 0..150 {
    action = random_action(edit rng)
    var twin = copy listener, twin_rng = copy rng
    listener.act(edit open, action, edit rng)
    twin.act(edit closing, action, edit twin_rng)
    if turn % interval == 0 { closing = restored(closing) }
    expect closing.save() == open.save()
    check_same(closing, open)
  }

  while open.previous() {
    expect closing.previous()
    check_same(closing, open)
  }
}

test "a save with a limit goes on as a queue whose history was trimmed" (seed: u64) {
  var rng = random.new(seed), listener = Listener.new()
  var open = playing(each("ab", "aabcde"), 0)
  var closing = copy open

  // Half of the sessions stay unshuffled, and do more dragging and editing.
  has_shuffles = each(true, false)
  for _ in 0..150 {
    var action = random_action(edit rng)
    if not has_shuffles and action is :shuffle | :unshuffle | :play_next { action = :drag }
    if not has_shuffles and action is :trim_history | :add_to_queue { action = :edit_source }
    var twin = copy listener, twin_rng = copy rng
    listener.act(edit open, action, edit rng)
    twin.act(edit closing, action, edit twin_rng)
    if rng.below(4) == 0 {
      count = rng.below(15)
      save = closing.save(max_history: count)
      closing = Letters.restore(save)
      listener.trim(edit open, count)
      expect open.save() == save and closing.save() == save
    }

    check_same(closing, open)
  }
}
