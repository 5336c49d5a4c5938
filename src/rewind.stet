// Going back. Each play of a source entry leaves a Step that says how to undo it. Steps name
// entries by id, since the list may be edited before they're undone.
//
// A step began in this lap, in one that it ended, or before a restart. Each of those cases has one
// function, which asks `Step.place_to_carry_on` where playback goes, and then fills in the lap.

part of source

type Step {
  // The entry that playback was on, and the one that came next in the list.
  on: Id?,
  following: Id?,
  was_at_start: Bool,
  // The entries that this step took from the lap that it began in. A choice keeps all that were
  // waiting, until a restart gives up that lap.
  taken: List<Id>,
  // That lap, if the step ran past the end of it or was a choice.
  ended: EndedLap?,
  is_choice: Bool,
}
  claim @taken.all_distinct(id => id)
  claim if @on is some(id) { not @was_at_start and not @taken.has(id) }
  claim if @ended is some(lap) {
    (@on else lap.newest) <= lap.newest and every id in @taken { id <= lap.newest }
  }

// Any entry whose id is above `newest` was added after the lap ended.
type EndedLap { order: Order, newest: Id, missed: List<Id> = [] }

// Records a step that's about to take this lap's first `taken` rows.
fn Source.record_step(edit self, taken: Size, ends_lap: Bool, is_choice: Bool = false) {
  proved require not is_choice or @choices_since_restart < max_choices

  claim @has_recorded_step(old self, taken, ends_lap, is_choice)

  step = Step {
    on: @place.position().map(position => @entries[position].id),
    following: @entries.get(@place.following())?.id,
    was_at_start: @place is :start,
    taken: List.filled_by(taken, row => @entries[@waiting[row]].id),
    ended: if ends_lap {
      @ids().max().map(newest => EndedLap { order: @order, newest, missed: @missed })
    } else {
      none
    },
    is_choice,
  }

  @steps.push(step)
  @steps_since_restart += 1
  if is_choice { @choices_since_restart += 1 }
}

// Undoes the latest play of a source entry.
pub fn Source.rewind(edit self) {
  proved require @step_count() > 0

  claim @has_rewound(old self)
  claim @has_lost_no_turn(old self)
  claim @has_passed_nothing(old self)

  step = @steps.pop() else panic("each source entry that played has a step")
  position_of = positions_by_id(@entries)
  taken = step.taken.filter_map(id => position_of.get(id))
  proof locating_keeps_ids(step.taken, position_of, @id_list())
  prove every position, each in @entries { step.taken.has(each.id) == taken.has(position) }
  if @steps_since_restart == 0 {
    @rewind_past_restart(step, taken, position_of)
  } else {
    @steps_since_restart -= 1
    if step.is_choice { @choices_since_restart -= 1 }
    match step.ended {
      some(lap) => @reopen(lap, step, taken, position_of)
      none => @rewind_within_lap(step, taken, position_of)
    }
  }

  prove @playing_id() is not none or @is_in_gap_of(step, old self)
  @recheck_missed(position_of)
}

// Returns where playback carries on once this step is undone. That's where it was, if it was at the
// start or on an entry that's still in the list. Otherwise it's in the gap before the entry that
// followed, or at `fallback` if that has gone too. Edits may have put an entry that's owed a turn
// behind that gap, so a gap comes no later than `first_owed()`, which may search the lap.
fn Step.place_to_carry_on(
  self,
  position_of: Map<Id, Size>,
  fallback: Place,
  first_owed: fn() -> Size?,
) -> Place {
  if @was_at_start { return :start }
  if @on is some(id) and position_of.get(id) is some(position) { return :on(position) }
  place = if @following is some(id) and position_of.get(id) is some(position) {
    Place.before(position)
  } else {
    fallback
  }

  if place is :before(gap) { :before(min(gap, first_owed() else gap)) } else { place }
}

// Undoes a step that stayed in this lap. What it took goes back to the lap's front.
fn Source.rewind_within_lap(edit self, step: Step, taken: [Size], position_of: Map<Id, Size>) {
  proved require @has_located(step, taken, position_of)

  // A listed lap is only what follows its place. Any other has rows of its own, wherever that is.
  place = step.place_to_carry_on(position_of, :before(@place.gap()), () => {
    if @order is :listed { @place.first_ahead(taken) } else { none }
  })

  @put_back(taken, place)
}

// Undoes a step that ended a lap. All that's left of that lap is what the step took, and then the
// entries that would have joined it since.
fn Source.reopen(edit self, lap: EndedLap, step: Step, taken: [Size], position_of: Map<Id, Size>) {
  proved require @has_located(step, taken, position_of), identical(step.ended, some(lap))
  proved require lap.order.is_shuffled() == @order.is_shuffled()

  claim @has_reopened(lap, ids_at(taken, @id_list()))
  claim every position in taken { @has_kept_turn(position) }

  last_known = @entries.find_last_where(each => each.id <= lap.newest)
  end_of_lap: Place = :before(if last_known is some(position) { position + 1 } else { 0 })
  place = step.place_to_carry_on(position_of, end_of_lap, () => {
    if lap.order is :listed { taken.min() } else { none }
  })

  added = lap.order.lap(@ids()).filter(position => @entries[position].id > lap.newest)
  reached = if lap.order.is_shuffled() { 0 } else { place.first_ahead(taken) }
  rows = taken + added.filter(position => position >= reached)
  @waiting = still_to_play(rows, place, lap.order, @entries.size)
  @missed = lap.missed
  @place = place
  @order = lap.order

  proof filter_all(rows, position => @place != :on(position))
  proof listed_lap_has_rest(self)

  prove every position in @waiting.items() { @waiting_ids().has(@id_list()[position]) }
}

// Undoes a step whose lap can't be reopened, by making this one begin earlier. Shuffled, it only
// gains the entry that playback was on. Otherwise it gains all that lies between the two places.
fn Source.rewind_past_restart(edit self, step: Step, taken: [Size], position_of: Map<Id, Size>) {
  proved require @has_located(step, taken, position_of), @steps_since_restart == 0

  claim @playing_id() is not none or @is_in_gap_of(step, old self)
  claim if not @order.is_shuffled() {
    every position in @place.following()..old @place.following() { @has_kept_turn(position) }
  }

  // Going back through an earlier list's plays leaves this one unplayed.
  fallback: Place = if @place is :start { :start } else { :before(@place.gap()) }
  place = step.place_to_carry_on(position_of, fallback, () => {
    if @order.is_shuffled() { none } else { @first_owed(taken) }
  })

  first = if @order.is_shuffled() { @place.gap() } else { min(@place.gap(), place.following()) }
  returned = positions(first, @place.following())
  prove every position in first..@place.following() { returned[position - first] == position }
  @put_back(returned, place)
}

// Returns the first position that's taken, playing or waiting, or else the end of the list.
fn Source.first_owed(self, taken: [Size]) -> Size {
  end = @entries.size
  first_in_lap = min(@place.position() else end, @waiting.into_list().min() else end)
  min(first_in_lap, taken.min() else end)
}

// Goes back to a place in this lap, and returns some positions to its front.
fn Source.put_back(edit self, returned: [Size], place: Place) {
  proved require has_no_repeats(returned, @entries.size), place.is_within(@entries.size)

  claim @place == place
  claim if @order is not :listed {
    @waiting_ids() == @put_in_front(ids_at(returned, @id_list()), (old self).waiting_ids())
  }

  claim every position in returned + old @waiting.items() {
    @has_kept_turn(position) or @order is :listed
  }

  claim if @order is :listed {
    every position in place.following()..@entries.size { @waiting.items().has(position) }
  }

  @place = place
  is_returned = Set.of(returned)
  rows = returned + @waiting.into_list().filter(position => not is_returned.has(position))
  @waiting = still_to_play(rows, @place, @order, @entries.size)

  spec before = (old self).waiting.items()
  spec returned_ids = ids_at(returned, @id_list())
  spec playing = @playing_id()
  proof filter_by_id(
    before,
    @id_list(),
    position => not is_returned.has(position),
    id => not returned_ids.has(id),
  )
  proof filter_by_id(rows, @id_list(), position => @place != :on(position), id => playing != id)
  proof listed_lap_has_rest(self)
}

// Keeps the missed entries that are still in the list, and are neither waiting nor playing.
fn Source.recheck_missed(edit self, position_of: Map<Id, Size>) {
  if @missed.is_empty() { return }
  var has_turn = List.filled(@entries.size, false)
  for position in @waiting { has_turn[position] = true }
  if @place is :on(position) { has_turn[position] = true }
  @missed.retain(id => position_of.get(id) is some(position) and not has_turn[position])
}

pub fn Source.keep_last_steps(edit self, count: Size) {
  claim identical(self, Source {
    ..old self,
    steps: (old @steps)[old @steps.size - count..],
    steps_since_restart: min(old @steps_since_restart, count),
    choices_since_restart: @choices_since_restart,
  })

  @steps.remove_range(0, @steps.size - count)
  @steps_since_restart = min(@steps_since_restart, count)
  @choices_since_restart = @steps.last_items(@steps_since_restart).count(step => step.is_choice)
}

pub spec fn Source.step_count(self) -> Int { @steps.size }

pub spec fn Source.has_steps_of(self, other: Source<Item>) -> Bool {
  identical(@steps, other.steps) and @steps_since_restart == other.steps_since_restart
}

// Whether `position_of` finds just the list's entries, and `taken` is where it finds the step's.
spec fn Source.has_located(self, step: Step, taken: [Size], position_of: Map<Id, Size>) -> Bool {
  (every id, position in position_of { position < @entries.size and @entries[position].id == id })
    and has_no_repeats(taken, @entries.size)
    and every position, each in @entries {
      position_of.has(each.id) and step.taken.has(each.id) == taken.has(position)
    }
}

// Whether this has one more step than `before`, which says how to get back there after taking its
// first `taken` rows.
spec fn Source.has_recorded_step(
  self,
  before: Source<Item>,
  taken: Int,
  ends_lap: Bool,
  is_choice: Bool,
) -> Bool {
  step = @steps.last() else return false
  identical(@steps, before.steps + [step])
    and @steps_since_restart == before.steps_since_restart + 1
    and step.is_choice == is_choice
    and step.leads_back_to(before, taken, ends_lap)
}

spec fn Step.leads_back_to<Item: Owned + Copy>(
  self,
  before: Source<Item>,
  taken: Int,
  ends_lap: Bool,
) -> Bool {
  @on == before.playing_id()
    and @following == before.id_list().get(before.place.following())
    and @was_at_start == (before.place is :start)
    and 0 <= taken <= before.waiting.size
    and @taken == before.waiting_ids()[..taken]
    and match @ended {
      none => not ends_lap or before.entries.is_empty()
      some(lap) => ends_lap
        and lap.order == before.order
        and before.id_list().has(lap.newest)
        and every id in before.id_list() { id <= lap.newest }
    }
}

// Whether this is `before` after it played an upcoming row. That row and those ahead of it leave
// the lap, and a step remembers them.
pub spec fn Source.has_played_row(self, before: Source<Item>, row: Int) -> Bool {
  is_in_lap = row < before.waiting.size
  beyond = row - before.waiting.size
  size = before.entries.size
  row >= 0
    and identical(@entries, before.entries)
    and @has_recorded_step(
      before,
      min(row + 1, before.waiting.size),
      not is_in_lap,
      is_choice: false,
    )
    and if is_in_lap {
      @order == before.order and @waiting_ids() == before.waiting_ids()[row + 1..]
    } else {
      @order is not :rearranged(_)
        and size > 0
        and @waiting.items() == before.later_lap(beyond / size)[beyond % size + 1..]
    }
}

// Whether this is `before` with its latest step undone.
pub spec fn Source.has_rewound(self, before: Source<Item>) -> Bool {
  step = before.steps.last() else return false
  is_past_restart = before.steps_since_restart == 0

  // A step's rows come back if they're still in the list. Past a restart, the entry that playback
  // was on does instead, and unshuffled, so do any between the new place and that one.
  left = before.place.position() else before.place.following()
  first = if before.order.is_shuffled() { left } else { min(@place.following(), left) }
  returned = if is_past_restart {
    before.id_list()[first..before.place.following()]
  } else {
    within(step.taken, @id_list())
  }

  identical(@entries, before.entries)
    and identical(@steps + [step], before.steps)
    and @steps_since_restart == max(before.steps_since_restart - 1, 0)
    and @is_on_or_has_lost(step.on)
    and (@playing_id() is not none or @is_in_gap_of(step, before))
    and if not is_past_restart and step.ended is some(lap) {
      @has_reopened(lap, returned)
    } else {
      @order == before.order
        and (@order is :listed or @waiting_ids() == @put_in_front(returned, before.waiting_ids()))
    }
}

// Whether going back from `before` has cost no entry its turn. What the step took is waiting again,
// and in the same lap, what was waiting still is. Past a restart, an unshuffled lap has all that
// playback has gone back over.
pub spec fn Source.has_lost_no_turn(self, before: Source<Item>) -> Bool {
  step = before.steps.last() else return false
  every position, each in @entries {
    if before.steps_since_restart == 0 {
      if not @order.is_shuffled() and @place.following() <= position < before.place.following() {
        @has_kept_turn(position)
      }
    } else if step.taken.has(each.id)
        or step.ended is none and before.waiting.items().has(position) {
      @has_kept_turn(position)
    }
  }
}

// Whether going back from `before` past a restart, unshuffled and with no entry to be on, has
// left playback before all that's still to play, wherever edits have put it.
pub spec fn Source.has_passed_nothing(self, before: Source<Item>) -> Bool {
  step = before.steps.last() else return false
  if before.steps_since_restart > 0 or @order.is_shuffled() or @place is :on(_) { return true }
  every position, each in @entries {
    if step.following == each.id or before.owes_turn(step, position) {
      @place.following() <= position
    }
  }
}

// Whether a step took the entry at this position, or playback is on it, or it's waiting.
spec fn Source.owes_turn(self, step: Step, position: Size) -> Bool {
  id = @id_list().get(position) else return false
  step.taken.has(id) or @place == :on(position) or @waiting.items().has(position)
}

// Whether an entry is waiting or playing, or else a listed lap is on a later one.
spec fn Source.has_kept_turn(self, position: Size) -> Bool {
  @waiting.items().has(position)
    or @place is :on(playing) and (position == playing or @order is :listed and position < playing)
}

// Whether playback is in the gap that a step left, as far as the entries that remain can show it.
// A listed lap may carry on earlier, but only at an entry that the step took or that was waiting.
// Past a restart, any unshuffled lap may, and also at the entry that was playing.
spec fn Source.is_in_gap_of(self, step: Step, before: Source<Item>) -> Bool {
  if step.was_at_start { return @place is :start }
  is_past_restart = before.steps_since_restart == 0
  if is_past_restart and not @order.is_shuffled() and before.owes_turn(step, @place.following()) {
    return true
  }

  if @order is :listed and not is_past_restart and @id_list().get(@place.following()) is some(id) {
    if step.taken.has(id) or step.ended is none and before.waiting.items().has(@place.following()) {
      return true
    }
  }

  if step.following is some(id) and @id_list().has(id) {
    return @id_list().get(@place.following()) == id
  }

  if not is_past_restart and step.ended is some(lap) { @is_past_end_of(lap) } else { true }
}

// Whether playback is in the gap just after the last entry that a lap had.
spec fn Source.is_past_end_of(self, lap: EndedLap) -> Bool {
  @place is :before(gap)
    and (gap == 0 or @entries[gap - 1].id <= lap.newest)
    and every position in gap..@entries.size { @entries[position].id > lap.newest }
}

// Returns the returned ids and then the others in their order, apart from the one that's playing.
spec fn Source.put_in_front(self, returned: [Id], waiting: [Id]) -> [Id] {
  (returned + waiting.filter(id => not returned.has(id))).filter(id => @playing_id() != id)
}

// Whether all that's left of a lap is the returned ids, and then entries that it never had. Under
// shuffle that's all of those.
spec fn Source.has_reopened(self, lap: EndedLap, returned: [Id]) -> Bool {
  @order == lap.order
    and (@order is :listed
      or returned.is_prefix_of(@waiting_ids())
        and every id in @waiting_ids()[returned.size..] { id > lap.newest })
    and (@order is not :shuffled(_)
      or every id in @id_list() { id <= lap.newest or @waiting_ids().has(id) })
}
