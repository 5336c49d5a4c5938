// Calls with random arguments, for the tests that make up sessions.
import random
import ./letters { Letters, items, lap_ids }

pub type Edit = insert | remove | move | update | switch

pub fn edit_source(edit queue: Letters, edit rng: random.Rng) -> Edit {
  var expected = items(queue.source_entries())
  position = rng.below(expected.size + 1)
  letters = List.filled_by(rng.below(7), _ => random_letter(edit rng))
  kind = Edit.all[rng.below(Edit.all.size)]
  match kind {
    :insert => {
      expected.replace_range(position, position, copy letters.first_items(2))
      queue.insert_source(position, letters.first_items(2))
    }
    :remove => if position < expected.size {
      expected.remove(position)
      queue.remove_source(position)
    }
    :move => if position < expected.size {
      to = rng.below(expected.size)
      moved = expected.remove(position)
      expected.insert(to, moved)
      queue.move_source(position, to)
    }
    :update => {
      expected = letters
      queue.update_source(letters)
    }
    :switch => {
      expected = letters
      queue.switch_source(letters)
    }
  }

  expect items(queue.source_entries()) == expected
  kind
}

// Drags, removes or skips to a source row, if it's one that's there.
pub fn disturb_lap(edit queue: Letters, edit rng: random.Rng) {
  waiting = lap_ids(queue).size
  first = queue.remaining() - waiting
  row = first + rng.below(waiting + 2)
  match rng.below(3) {
    0 if row < queue.remaining() => queue.drag(row, first + rng.below(waiting))
    1 if row < queue.remaining() => queue.remove(row)
    else => if row < queue.upcoming(row + 1).size { queue.skip_to(row) }
  }
}

pub fn random_letter(edit rng: random.Rng) -> Char { "abcde".char_list()[rng.below(5)] }
