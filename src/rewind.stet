// Going back. Each play of a source entry leaves a Step that says how to undo it. Steps name
// entries by id, since the list may be edited before they're undone.

part of source

type Step {
  // The entry that playback was on, and the one that came next in the list.
  on: Id?,
  following: Id?,
  was_at_start: Bool,
  // The entries that this step took from the lap that it began in. A choice keeps all that were
  // waiting, until a restart gives up that lap.
  taken: List<Id>,
  // That lap, if the step ran past the end of it or was a choice.
  ended: EndedLap?,
  is_choice: Bool,
}
  claim @taken.all_distinct(id => id)
  claim if @on is some(id) { not @was_at_start and not @taken.has(id) }
  claim if @ended is some(lap) {
    (@on else lap.newest) <= lap.newest and every id in @taken { id <= lap.newest }
  }

// Any entry whose id is above `newest` was added after the lap ended.
type EndedLap { order: Order, newest: Id, missed: List<Id> = [] }

// Records a step that's about to take this lap's first `taken` rows.
fn Source.record_step(edit self, taken: Size, ends_lap: Bool, is_choice: Bool = false) {
  proved require not is_choice or @choices_since_restart < max_choices

  claim @has_recorded_step(old self, taken, ends_lap, is_choice)

  step = Step {
    on: @place.position().map(position => @entries[position].id),
    following: @entries.get(@place.following())?.id,
    was_at_start: @place is :start,
    taken: List.filled_by(taken, row => @entries[@waiting[row]].id),
    ended: if ends_lap {
      @ids().max().map(newest => EndedLap { order: @order, newest, missed: @missed })
    } else {
      none
    },
    is_choice,
  }

  @steps.push(step)
  @steps_since_restart += 1
  if is_choice { @choices_since_restart += 1 }
}

// Undoes the latest play of a source entry.
pub fn Source.rewind(edit self) {
  proved require @step_count() > 0

  claim @has_rewound(old self)
  claim @has_lost_no_turn(old self)
  claim @has_passed_nothing(old self)

  step = @steps.pop() else panic("each source entry that played has a step")
  position_of = positions_by_id(@entries)
  place = step.place_before(position_of)
  returned = step.taken.filter_map(id => position_of.get(id))
  proof locating_keeps_ids(step.taken, position_of, @id_list())
  prove every position, each in @entries { step.taken.has(each.id) == returned.has(position) }
  if @steps_since_restart == 0 {
    @begin_lap_earlier(@place_to_carry_on(place, returned))
    return @recheck_missed(position_of)
  }

  @steps_since_restart -= 1
  if step.is_choice { @choices_since_restart -= 1 }
  still_ahead = if step.ended is none { @place.following() } else { @entries.size }
  match step.ended {
    some(lap) => @reopen(lap, returned, place)
    none => @put_back(returned, place)
  }

  @recheck_missed(position_of)

  // A listed lap is only what follows its place. With no entry to be on, that has to come before
  // all that's left to play, wherever edits have put it.
  if @order is :listed and @place is :before(_) {
    @carry_on_at(min(@place.first_ahead(returned), still_ahead))
  }

  prove if @order is :listed {
    every position in @place.following()..@entries.size {
      @waiting.items()[position - @place.following()] == position
    }
  }
}

// Returns where this lap carries on, for a step from before it began. Unshuffled, and with no entry
// to be on, that has to come before all that's left to play, wherever edits have put it.
fn Source.place_to_carry_on(self, place: Place?, taken: [Size]) -> Place {
  // Going back through an earlier list's plays leaves this one unplayed.
  if place is none and @place is :start { return :start }

  there = place else :before(@place.position() else @place.following())
  if @order.is_shuffled() or there is not :before(_) { return there }
  gap = min(there.first_ahead(taken), there.first_ahead(@waiting.into_list()))
  :before(min(gap, @place.position() else gap))
}

// Goes back to a place from before this lap began. A shuffled lap only gains the entry that
// playback was on, and any other gains all that lies between the two places.
fn Source.begin_lap_earlier(edit self, place: Place) {
  proved require place.is_within(@entries.size)

  claim if not @order.is_shuffled() {
    every position in @place.following()..old @place.following() { @has_kept_turn(position) }
  }

  var first = @place.position() else @place.following()
  if not @order.is_shuffled() { first = min(first, place.following()) }
  returned = positions(first, @place.following())
  prove every position in first..@place.following() { returned[position - first] == position }
  @put_back(returned, place)
  prove if @order is :listed {
    every position in @place.following()..@entries.size {
      @waiting.items()[position - @place.following()] == position
    }
  }
}

// Puts playback in a gap of a listed lap, with all that follows waiting.
fn Source.carry_on_at(edit self, gap: Size) {
  proved require @order is :listed, gap <= @entries.size

  claim @place == :before(gap)
  claim every position in gap..@entries.size { @waiting.items().has(position) }

  @place = :before(gap)
  @waiting = Deque.of(positions(gap, @entries.size))
}

// Goes back to a place in this lap, and returns some positions to its front. If that place has
// gone, playback stays just before the entry that it was on.
fn Source.put_back(edit self, returned: [Size], place: Place?) {
  proved require has_no_repeats(returned, @entries.size)
  proved require if place is some(there) { there.is_within(@entries.size) }

  claim if place is some(there) { @place == there } else { @place is :before(_) }
  claim if @order is not :listed {
    @waiting_ids() == @put_in_front(ids_at(returned, @id_list()), (old self).waiting_ids())
  }

  claim every position in returned + old @waiting.items() {
    @has_kept_turn(position) or @order is :listed
  }

  @place = place else :before(@place.position() else @place.following())
  is_returned = Set.of(returned)
  rows = returned + @waiting.into_list().filter(position => not is_returned.has(position))
  @waiting = still_to_play(rows, @place, @order, @entries.size)

  spec before = (old self).waiting.items()
  spec returned_ids = ids_at(returned, @id_list())
  spec playing = @playing_id()
  proof filter_by_id(
    before,
    @id_list(),
    position => not is_returned.has(position),
    id => not returned_ids.has(id),
  )
  proof filter_by_id(rows, @id_list(), position => @place != :on(position), id => playing != id)
}

// Goes back to a place in a lap that had ended, or to its end if that place has gone. After the
// returned positions, all that's left to play is the entries that would have joined it since.
fn Source.reopen(edit self, lap: EndedLap, returned: [Size], place: Place?) {
  proved require lap.order.is_shuffled() == @order.is_shuffled()
  proved require has_no_repeats(returned, @entries.size)
  proved require every position in returned {
    @entries[position].id <= lap.newest and place != some(Place.on(position))
  }

  proved require if place is some(there) { there.is_within(@entries.size) }
  proved require if place is some(:on(position)) { @entries[position].id <= lap.newest }

  claim if place is some(there) { @place == there } else { @is_past_end_of(lap) }
  claim @has_reopened(lap, ids_at(returned, @id_list()))
  claim every position in returned { @has_kept_turn(position) or @order is :listed }

  added = lap.order.lap(@ids()).filter(position => @entries[position].id > lap.newest)
  last_known = @entries.find_last_where(each => each.id <= lap.newest)
  @place = place else :before(if last_known is some(position) { position + 1 } else { 0 })
  @order = lap.order
  reached = if @order is :shuffled(_) { 0 } else { @place.first_ahead(returned) }
  rows = returned + added.filter(position => position >= reached)
  @waiting = still_to_play(rows, @place, @order, @entries.size)
  @missed = lap.missed

  proof filter_all(rows, position => @place != :on(position))

  prove every position in @waiting.items() { @waiting_ids().has(@id_list()[position]) }
}

// Keeps the missed entries that are still in the list, and are neither waiting nor playing.
fn Source.recheck_missed(edit self, position_of: Map<Id, Size>) {
  if @missed.is_empty() { return }
  var has_turn = List.filled(@entries.size, false)
  for position in @waiting { has_turn[position] = true }
  if @place is :on(position) { has_turn[position] = true }
  @missed.retain(id => position_of.get(id) is some(position) and not has_turn[position])
}

pub fn Source.keep_last_steps(edit self, count: Size) {
  claim identical(self, Source {
    ..old self,
    steps: (old @steps)[old @steps.size - count..],
    steps_since_restart: min(old @steps_since_restart, count),
    choices_since_restart: @choices_since_restart,
  })

  @steps.remove_range(0, @steps.size - count)
  @steps_since_restart = min(@steps_since_restart, count)
  @choices_since_restart = @steps.last_items(@steps_since_restart).count(step => step.is_choice)
}

// Returns where playback was before this step, or none if the entries around it have gone.
fn Step.place_before(self, position_of: Map<Id, Size>) -> Place? {
  if @was_at_start { return :start }
  if @on is some(id) and position_of.get(id) is some(position) { return :on(position) }
  :before(try position_of.get(try @following))
}

pub spec fn Source.step_count(self) -> Int { @steps.size }

pub spec fn Source.has_steps_of(self, other: Source<Item>) -> Bool {
  identical(@steps, other.steps) and @steps_since_restart == other.steps_since_restart
}

// Whether this has one more step than `before`, which says how to get back there after taking its
// first `taken` rows.
spec fn Source.has_recorded_step(
  self,
  before: Source<Item>,
  taken: Int,
  ends_lap: Bool,
  is_choice: Bool,
) -> Bool {
  step = @steps.last() else return false
  identical(@steps, before.steps + [step])
    and @steps_since_restart == before.steps_since_restart + 1
    and step.is_choice == is_choice
    and step.leads_back_to(before, taken, ends_lap)
}

spec fn Step.leads_back_to<Item: Owned + Copy>(
  self,
  before: Source<Item>,
  taken: Int,
  ends_lap: Bool,
) -> Bool {
  @on == before.playing_id()
    and @following == before.id_list().get(before.place.following())
    and @was_at_start == (before.place is :start)
    and 0 <= taken <= before.waiting.size
    and @taken == before.waiting_ids()[..taken]
    and match @ended {
      none => not ends_lap or before.entries.is_empty()
      some(lap) => ends_lap
        and lap.order == before.order
        and before.id_list().has(lap.newest)
        and every id in before.id_list() { id <= lap.newest }
    }
}

// Whether this is `before` after it played an upcoming row. That row and those ahead of it leave
// the lap, and a step remembers them.
pub spec fn Source.has_played_row(self, before: Source<Item>, row: Int) -> Bool {
  is_in_lap = row < before.waiting.size
  beyond = row - before.waiting.size
  size = before.entries.size
  row >= 0
    and identical(@entries, before.entries)
    and @has_recorded_step(
      before,
      min(row + 1, before.waiting.size),
      not is_in_lap,
      is_choice: false,
    )
    and if is_in_lap {
      @order == before.order and @waiting_ids() == before.waiting_ids()[row + 1..]
    } else {
      @order is not :rearranged(_)
        and size > 0
        and @waiting.items() == before.later_lap(beyond / size)[beyond % size + 1..]
    }
}

// Whether this is `before` with its latest step undone.
pub spec fn Source.has_rewound(self, before: Source<Item>) -> Bool {
  step = before.steps.last() else return false
  is_past_restart = before.steps_since_restart == 0

  // A step's rows come back if they're still in the list. Past a restart, the entry that
  // playback was on does instead, and unshuffled, so do any between the new place and that one.
  left = before.place.position() else before.place.following()
  first = if before.order.is_shuffled() { left } else { min(@place.following(), left) }
  returned = if is_past_restart {
    before.id_list()[first..before.place.following()]
  } else {
    within(step.taken, @id_list())
  }

  identical(@entries, before.entries)
    and identical(@steps + [step], before.steps)
    and @steps_since_restart == max(before.steps_since_restart - 1, 0)
    and @is_on_or_has_lost(step.on)
    and (@playing_id() is not none or @is_in_gap_of(step, before))
    and if not is_past_restart and step.ended is some(lap) {
      @has_reopened(lap, returned)
    } else {
      @order == before.order
        and (@order is :listed or @waiting_ids() == @put_in_front(returned, before.waiting_ids()))
    }
}

// Whether going back from `before` has cost no entry its turn. What the step took is waiting again,
// and in the same lap, what was waiting still is. Past a restart, an unshuffled lap
// has all that playback has gone back over.
pub spec fn Source.has_lost_no_turn(self, before: Source<Item>) -> Bool {
  step = before.steps.last() else return false
  every position, each in @entries {
    if before.steps_since_restart == 0 {
      if not @order.is_shuffled() and @place.following() <= position < before.place.following() {
        @has_kept_turn(position)
      }
    } else if step.taken.has(each.id)
        or step.ended is none and before.waiting.items().has(position) {
      @has_kept_turn(position)
    }
  }
}

// Whether going back from `before` past a restart, unshuffled and with no entry to be on, has
// left playback before all that's still to play, wherever edits have put it.
pub spec fn Source.has_passed_nothing(self, before: Source<Item>) -> Bool {
  step = before.steps.last() else return false
  if before.steps_since_restart > 0 or @order.is_shuffled() or @place is :on(_) { return true }
  every position, each in @entries {
    if step.following == each.id or before.owes_turn(step, position) {
      @place.following() <= position
    }
  }
}

// Whether a step took the entry at this position, or playback is on it, or it's waiting.
spec fn Source.owes_turn(self, step: Step, position: Size) -> Bool {
  id = @id_list().get(position) else return false
  step.taken.has(id) or @place == :on(position) or @waiting.items().has(position)
}

// Whether an entry is waiting or playing, or else a listed lap is on a later one.
spec fn Source.has_kept_turn(self, position: Size) -> Bool {
  @waiting.items().has(position)
    or @place is :on(playing) and (position == playing or @order is :listed and position < playing)
}

// Whether playback is in the gap that a step left, as far as the entries that remain can show it.
// A listed lap may carry on earlier, but only at an entry that the step took or that was waiting.
// Past a restart, any unshuffled lap may, and also at the entry that was playing.
spec fn Source.is_in_gap_of(self, step: Step, before: Source<Item>) -> Bool {
  if step.was_at_start { return @place is :start }
  is_past_restart = before.steps_since_restart == 0
  if is_past_restart and not @order.is_shuffled() and before.owes_turn(step, @place.following()) {
    return true
  }

  if @order is :listed and not is_past_restart and @id_list().get(@place.following()) is some(id) {
    if step.taken.has(id) or step.ended is none and before.waiting.items().has(@place.following()) {
      return true
    }
  }

  if step.following is some(id) and @id_list().has(id) {
    return @id_list().get(@place.following()) == id
  }

  if not is_past_restart and step.ended is some(lap) { @is_past_end_of(lap) } else { true }
}

// Whether playback is in the gap just after the last entry that a lap had.
spec fn Source.is_past_end_of(self, lap: EndedLap) -> Bool {
  @place is :before(gap)
    and (gap == 0 or @entries[gap - 1].id <= lap.newest)
    and every position in gap..@entries.size { @entries[position].id > lap.newest }
}

// Returns the returned ids and then the others in their order, apart from the one that's playing.
spec fn Source.put_in_front(self, returned: [Id], waiting: [Id]) -> [Id] {
  (returned + waiting.filter(id => not returned.has(id))).filter(id => @playing_id() != id)
}

// Whether all that's left of a lap is the returned ids, and then entries that it never had. Under
// shuffle that's all of those.
spec fn Source.has_reopened(self, lap: EndedLap, returned: [Id]) -> Bool {
  @order == lap.order
    and (@order is :listed
      or returned.is_prefix_of(@waiting_ids())
        and every id in @waiting_ids()[returned.size..] { id > lap.newest })
    and (@order is not :shuffled(_)
      or every id in @id_list() { id <= lap.newest or @waiting_ids().has(id) })
}
