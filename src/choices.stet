// Choosing an entry of the list. That ends the lap, and its step keeps all that was left of it, so
// that Previous can reopen it. That takes a lap's worth of memory, so only the latest choices do.

part of source

const max_choices = 10

// Plays the entry at a position, and begins a lap from there.
pub fn Source.play_position(edit self, position: Size) -> Entry<Item> {
  require position < @entries.size

  claim @has_chosen(old self) and @playing_id() == @entries[position].id

  if @choices_since_restart == max_choices { @abandon_oldest_choice() }
  @record_step(taken: @waiting.size, ends_lap: true, is_choice: true)
  @begin_lap(:on(position), @order.next())
  @entries[position]
}

// Makes a restart of the oldest choice that can still be undone, and frees the lap that it ended.
fn Source.abandon_oldest_choice(edit self) {
  proved require @choices_since_restart > 0

  claim identical(self, Source {
    ..old self,
    steps: @steps,
    steps_since_restart: @steps_since_restart,
    choices_since_restart: old @choices_since_restart - 1,
  })

  claim @steps.size == old @steps.size and @has_kept_steps(old @steps)
  claim @steps_since_restart < old @steps_since_restart and @steps[@abandoned_steps() - 1].is_choice

  first = @abandoned_steps()
  offset = @steps[first..].find_where(step => step.is_choice) else panic("each choice has a step")
  @steps[first + offset].taken = []
  @steps_since_restart -= offset + 1
  @choices_since_restart -= 1
}

// Returns how many of the oldest steps were in laps that Previous can't reopen.
fn Source.abandoned_steps(self) -> Size { @steps.size - @steps_since_restart }

// Whether this is `before` with a new lap, and a step that says how to get back to the old one. No
// lap is abandoned unless that makes eleven choices, and then only those before the first of them.
pub spec fn Source.has_chosen(self, before: Source<Item>) -> Bool {
  step = @steps.last() else return false
  identical(@entries, before.entries)
    and @has_begun_lap()
    and @steps.size == before.steps.size + 1
    and @has_kept_steps(before.steps)
    and step.is_choice
    and step.leads_back_to(before, before.waiting.size, ends_lap: true)
    and @choices_since_restart == min(before.choices_since_restart + 1, 10)
    and if before.choices_since_restart < 10 {
      @steps_since_restart == before.steps_since_restart + 1
    } else {
      0 < @steps_since_restart <= before.steps_since_restart
        and @steps[@abandoned_steps() - 1].is_choice
    }
}

// Whether the steps begin with these, apart from the laps that abandoned choices no longer keep.
spec fn Source.has_kept_steps(self, steps: [Step]) -> Bool {
  @steps.size >= steps.size and every at, step in steps {
    if step.is_choice and at < @abandoned_steps() {
      identical(@steps[at], Step { ..step, taken: [] })
    } else {
      identical(@steps[at], step)
    }
  }
}
