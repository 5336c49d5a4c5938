// How far playback has got through the source, and the way back, as they're saved.

part of source

pub type SavedSource {
  // This is empty for a listed lap, which has all that follows its place.
  waiting: List<Size>,
  place: Place,
  order: Order,
  steps: List<SavedStep>,
  steps_since_restart: Size,
  // Format 1 doesn't have this, here or in an EndedLap.
  missed: List<Id> = [],
}

pub SavedSource is Bytes

// A Step that may not meet that type's claims.
data SavedStep {
  on: Id?,
  following: Id?,
  was_at_start: Bool,
  taken: List<Id>,
  ended: EndedLap?,
  is_choice: Bool,
}

pub EndedLap is Bytes

// Keeps the latest `count` steps, and nothing that only those before them needed.
pub fn Source.saved(self, count: Size) -> SavedSource {
  claim result.describes_lap_of(self)

  var saved = SavedSource {
    waiting: if @order is :listed { [] } else { (copy @waiting).into_list() },
    place: @place,
    order: copy @order,
    steps: @steps.last_items(count).map(step => step.saved()),
    steps_since_restart: min(@steps_since_restart, count),
    missed: @missed,
  }

  saved.forget_spent_drags(@ids())
  saved
}

fn Step.saved(self) -> SavedStep {
  Step { on, following, was_at_start, taken, ended, is_choice } = self
  SavedStep { on, following, was_at_start, taken, ended, is_choice }
}

// A drag only matters while its entry can still wait in that lap. Bringing one up is a new drag.
fn SavedSource.forget_spent_drags(edit self, ids: [Id]) {
  claim @place == old @place and @waiting == old @waiting and @order.plays_like(old @order)

  before_restart = @steps.size - @steps_since_restart
  for edit step in @steps[..before_restart] { step.ended = none }

  // Going back to before a lap began can bring any entry into it. That can happen to every lap but
  // the one that the history starts in.
  if before_restart > 0 { return }
  var may_wait = Set<Id>()
  for edit step in @steps {
    may_wait.extend(step.taken)
    if edit step.ended is some(lap) { return lap.order.keep_drags_of(may_wait) }
  }

  for position in @waiting { may_wait.add(ids[position]) }
  @order.keep_drags_of(may_wait)
}

pub fn SavedSource.step_count(self) -> Size { @steps.size }

pub fn SavedSource.is_at_start(self) -> Bool { @place is :start }

// Before format 3, the start of the list was saved as the gap before its first entry.
pub fn SavedSource.take_first_gap_as_start(edit self) {
  if @place == :before(0) { @place = :start }
}

// Returns none if the source would break a rule. `plays` are the source entries that the history
// has, and then the current one.
pub fn SavedSource.restore<Item: Owned + Copy>(
  take self,
  take entries: List<Entry<Item>>,
  plays: [Id],
  next_id: Id,
) -> Source<Item>? {
  proved require entries.all_distinct(each => each.id)
  proved require @step_count() <= plays.size

  claim if result is some(source) {
    identical(source.entries, old entries) and (old self).describes_lap_of(source)
  }

  if not @has_sound_lap(entries.size) or not @has_sound_steps() { return none }
  ids = entries.map(each => each.id)
  if not @names_only_ids_below(next_id) or not @leads_back_through(plays, ids) { return none }
  if not @has_sound_misses(ids) { return none }
  if @order.is_shuffled() and not @gives_one_turn_each(ids) { return none }

  waiting = still_to_play(@waiting, @place, @order, entries.size)

  var steps = List.filled(plays.size - @steps.size, Step.blank())
  spec saved_steps = @steps
  spec blanks = steps.size
  for at, step in take @steps {
    invariant steps.size == blanks + at
    invariant every index in 0..blanks { not steps[index].is_choice }
    invariant every index in blanks..steps.size { saved_steps[index - blanks].is_of(steps[index]) }

    steps.push(try step.restore())
  }

  choices_since_restart = steps.last_items(@steps_since_restart).count(step => step.is_choice)
  if choices_since_restart > max_choices { return none }
  Source {
    entries,
    waiting,
    missed: take @missed,
    place: @place,
    order: take @order,
    steps,
    steps_since_restart: @steps_since_restart,
    choices_since_restart,
  }
}

fn SavedStep.restore(take self) -> Step? {
  SavedStep { on, following, was_at_start, taken, ended, is_choice } = take self
  if Set.of(taken).size != taken.size { return none }
  if on is some(id) and (was_at_start or taken.has(id)) { return none }
  if ended is some(lap) {
    if (on else lap.newest) > lap.newest or taken.any(id => id > lap.newest) { return none }
  }

  Step { on, following, was_at_start, taken, ended, is_choice }
}

// Whether the lap fits a list of this size, and gives no entry two turns.
fn SavedSource.has_sound_lap(self, size: Size) -> Bool {
  is_in_list = match @place {
    :start => true
    :on(position) => position < size and not @waiting.has(position)
    :before(position) => position <= size
  }

  is_in_list
    and @waiting.all(position => position < size)
    and Set.of(@waiting).size == @waiting.size
    and (@order is not :listed or @waiting.is_empty())
}

// Whether the laps that Previous can reopen are shuffled if this one is, and no other choice has
// kept its lap.
fn SavedSource.has_sound_steps(self) -> Bool {
  claim if result {
    @steps_since_restart <= @steps.size and every at, step in @steps {
      if at < @steps.size - @steps_since_restart {
        not step.is_choice or step.taken.is_empty()
      } else if step.ended is some(lap) {
        lap.order.is_shuffled() == @order.is_shuffled()
      }
    }
  }

  before_restart = Size.of(@steps.size - @steps_since_restart) else return false
  @steps[..before_restart].all(step => not step.is_choice or step.taken.is_empty())
    and @steps[before_restart..].all(step => {
      lap = step.ended else return not step.is_choice
      lap.order.is_shuffled() == @order.is_shuffled()
    })
}

// An entry that's added later mustn't be taken for one that was played, dragged or in an old lap.
fn SavedSource.names_only_ids_below(self, next_id: Id) -> Bool {
  @order.has_drags_only_below(next_id) and @steps.all(step => {
    if step.on is some(id) and id >= next_id { return false }
    if step.following is some(id) and id >= next_id { return false }
    if step.taken.any(id => id >= next_id) { return false }
    lap = step.ended else return true
    lap.newest < next_id and lap.order.has_drags_only_below(next_id)
  })
}

// Whether playback is on the latest play, and each step returns its own play to the lap and leaves
// playback on the one before.
fn SavedSource.leads_back_through(self, plays: [Id], ids: [Id]) -> Bool {
  in_list = Set.of(ids)
  for at, step in @steps {
    play = plays.size - @steps.size + at
    if play > 0 and not is_on_play(step.on, plays[play - 1], in_list) { return false }
    is_within_lap = at >= @steps.size - @steps_since_restart and step.ended is none
    if is_within_lap and step.taken.last() != plays[play] { return false }
  }

  latest = plays.last() else return true
  is_on_play(@place.position().map(position => ids[position]), latest, in_list)
}

// Whether playback is on the entry that played, or else neither is in the list.
fn is_on_play(on: Id?, played: Id, in_list: Set<Id>) -> Bool {
  on == played or not (in_list.has(played) or on is some(id) and in_list.has(id))
}

// Whether only shuffled laps have missed entries, none lists one twice, and this one's are in the
// list and not waiting. Previous sees to the last two for a lap that it reopens.
fn SavedSource.has_sound_misses(self, ids: [Id]) -> Bool {
  if not @order.is_shuffled() {
    return @missed.is_empty()
      and not @steps.any(step => step.ended is some(lap) and not lap.missed.is_empty())
  }

  missed = Set.of(@missed)
  ids.count(id => missed.has(id)) == @missed.size
    and not @waiting.any(position => missed.has(ids[position]))
    and not @steps.any(
      step => step.ended is some(lap) and Set.of(lap.missed).size < lap.missed.size
    )
}

// Whether no entry can play twice in this lap, or in one that Previous can reopen. Only a shuffle
// needs that, since an unshuffled lap plays an entry again if it's moved ahead of playback.
fn SavedSource.gives_one_turn_each(self, ids: [Id]) -> Bool {
  in_list = Set.of(ids)
  var had_turn = Set<Id>()
  for step in @steps.last_items(@steps_since_restart) {
    if step.on is some(id) { had_turn.add(id) }
    if step.taken.any(id => had_turn.has(id)) { return false }

    // A step passed over all but the last entry that it took, so the others can be brought up.
    if step.taken.last() is some(id) { had_turn.add(id) }
    lap = step.ended else continue
    if lap.missed.any(id => had_turn.has(id)) { return false }

    // Reopening a lap gives a turn to every entry that's newer than it.
    if had_turn.any(id => id > lap.newest and in_list.has(id)) { return false }
    had_turn = Set()
  }

  if @place is :on(position) { had_turn.add(ids[position]) }
  not @missed.any(id => had_turn.has(id))
    and not @waiting.any(position => had_turn.has(ids[position]))
}

// Stands in for the oldest play's step, which is never undone.
fn Step.blank() -> Step {
  Step { on: none, following: none, was_at_start: false, taken: [], ended: none, is_choice: false }
}

spec fn SavedStep.is_of(self, step: Step) -> Bool {
  @is_choice == step.is_choice and @taken == step.taken and identical(@ended, step.ended)
}

// Whether this has the very place and rows of the source's lap. It says nothing of the way back.
pub spec fn SavedSource.describes_lap_of<Item: Owned + Copy>(self, source: Source<Item>) -> Bool {
  @place == source.place
    and @order.plays_like(source.order)
    and (@order is :listed or @waiting == source.waiting.items())
}
