// Choosing an entry of the list. That ends the lap, and its step keeps all that was left of it, so
// that Previous can reopen it. That takes a lap's worth of memory, so only the latest choices do.

part of source

const max_choices = 10

// Plays the entry at a position, and begins a lap from there.
pub fn Source.play_position(edit self, position: Size) -> Entry<Item> {
  require position < @entries.size

  claim @has_chosen(old self) and @playing_id() == @entries[position].id

  if @choices_since_restart == max_choices { @restart_at_oldest_choice() }
  @record_step(taken: @waiting.size, ends_lap: true, is_choice: true)
  @begin_lap(:on(position), @order.next())
  @entries[position]
}

// Whether this is `before` with a new lap, and a step that says how to get back to the old one. The
// restart stays where it was unless that makes eleven choices, and then it's the first of them.
pub spec fn Source.has_chosen(self, before: Source<Item>) -> Bool {
  step = @steps.last() else return false
  identical(@entries, before.entries)
    and @has_begun_lap()
    and @steps.size == before.steps.size + 1
    and @has_kept_steps(before.steps)
    and step.is_choice
    and step.leads_back_to(before, before.waiting.size, ends_lap: true)
    and @choices_since_restart == min(before.choices_since_restart + 1, 10)
    and if before.choices_since_restart < 10 {
      @steps_since_restart == before.steps_since_restart + 1
    } else {
      0 < @steps_since_restart <= before.steps_since_restart
        and @steps[@steps_before_restart() - 1].is_choice
    }
}
