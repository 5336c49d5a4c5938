// A restart begins a lap, and gives up all the laps before it, so that Previous can't reopen them.
// A change of shuffle is one, and so is a switch of lists. A choice becomes one afterwards, when an
// eleventh is made and it's the oldest.
//
// Only the latest restart is recorded, by `steps_since_restart`. The steps before it remain, so
// Previous still goes back through their plays. But it then stays in the lap that the restart
// began, and makes that lap begin earlier.

part of source

// Restarts now, with a lap that begins from where playback is.
pub fn Source.restart(edit self, order: Order) {
  proved require order is not :rearranged(_)

  claim @order == order and @has_restarted()
  claim @place == old @place and @steps.size == old @steps.size and @has_kept_steps(old @steps)

  while @choices_since_restart > 0 {
    decreases @choices_since_restart
    invariant @steps.size == old @steps.size and @has_kept_steps(old @steps)

    @restart_at_oldest_choice()
  }

  @steps_since_restart = 0
  @begin_lap(@place, order)
}

// Moves the latest restart up to the first choice since, and frees the lap that the choice ended.
fn Source.restart_at_oldest_choice(edit self) {
  proved require @choices_since_restart > 0

  claim identical(self, Source {
    ..old self,
    steps: @steps,
    steps_since_restart: @steps_since_restart,
    choices_since_restart: old @choices_since_restart - 1,
  })

  claim @steps.size == old @steps.size and @has_kept_steps(old @steps)
  claim @steps_since_restart < old @steps_since_restart
    and @steps[@steps_before_restart() - 1].is_choice

  first = @steps_before_restart()
  offset = @steps[first..].find_where(step => step.is_choice) else panic("each choice has a step")
  @steps[first + offset].taken = []
  @steps_since_restart -= offset + 1
  @choices_since_restart -= 1
}

// Returns how many of the oldest steps began in laps that Previous can't reopen. If the latest
// restart is a choice, that's the last of them.
fn Source.steps_before_restart(self) -> Size { @steps.size - @steps_since_restart }

// Whether a lap has just begun, and Previous can't reopen any before it.
pub spec fn Source.has_restarted(self) -> Bool { @steps_since_restart == 0 and @has_begun_lap() }

// Whether the steps begin with these, except that a choice before the restart keeps no lap.
spec fn Source.has_kept_steps(self, steps: [Step]) -> Bool {
  @steps.size >= steps.size and every at, step in steps {
    if step.is_choice and at < @steps_before_restart() {
      identical(@steps[at], Step { ..step, taken: [] })
    } else {
      identical(@steps[at], step)
    }
  }
}
