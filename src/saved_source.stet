// How far playback has got through the source, and the way back, as they're saved.

part of source

pub type SavedSource {
  // This is empty for a listed lap, which has all that follows its place.
  waiting: List<Size>,
  place: Place,
  order: Order,
  steps: List<SavedStep>,
  steps_since_restart: Size,
  missed: List<Id> = [],
}

pub SavedSource is Bytes

// A Step that may not meet that type's claims.
data SavedStep {
  on: Id?,
  following: Id?,
  was_at_start: Bool,
  taken: List<Id>,
  ended: EndedLap?,
  is_choice: Bool,
}

pub EndedLap is Bytes

// Brings what was decoded from any format up to the latest. The formats differ only in the source:
//   1  has no `missed`, here or in an EndedLap, so those decode as empty.
//   2  adds them.
//   3  adds the place `:start`, which used to be saved as the gap before the first entry.
pub fn SavedSource.convert_from(edit self, format: u32) {
  if format is 1 | 2 and @place == :before(0) { @place = :start }
}

// Keeps the latest `count` steps, and nothing that only those before them needed.
pub fn Source.saved(self, count: Size) -> SavedSource {
  claim result.describes_lap_of(self)

  var saved = SavedSource {
    waiting: if @order is :listed { [] } else { (copy @waiting).into_list() },
    place: @place,
    order: copy @order,
    steps: @steps.last_items(count).map(step => step.saved()),
    steps_since_restart: min(@steps_since_restart, count),
    missed: @missed,
  }

  saved.forget_spent_drags(@ids())
  saved
}

fn Step.saved(self) -> SavedStep {
  Step { on, following, was_at_start, taken, ended, is_choice } = self
  SavedStep { on, following, was_at_start, taken, ended, is_choice }
}

// A drag only matters while its entry can still wait in that lap. Bringing one up is a new drag.
fn SavedSource.forget_spent_drags(edit self, ids: [Id]) {
  claim @place == old @place and @waiting == old @waiting and @order.plays_like(old @order)

  before_restart = @steps_before_restart()
  for edit step in @steps[..before_restart] { step.ended = none }

  // Going back to before a lap began can bring any entry into it. That can happen to every lap but
  // the one that the history starts in.
  if before_restart > 0 { return }
  var may_wait = Set<Id>()
  for edit step in @steps {
    may_wait.extend(step.taken)
    if edit step.ended is some(lap) { return lap.order.keep_drags_of(may_wait) }
  }

  for position in @waiting { may_wait.add(ids[position]) }
  @order.keep_drags_of(may_wait)
}

pub fn SavedSource.step_count(self) -> Size { @steps.size }

fn SavedSource.steps_before_restart(self) -> Int { @steps.size - @steps_since_restart }

pub fn SavedSource.is_at_start(self) -> Bool { @place is :start }

// Returns none if the source would break a rule. `plays` are the source entries that the history
// has, and then the current one.
pub fn SavedSource.restore<Item: Owned + Copy>(
  take self,
  take entries: List<Entry<Item>>,
  plays: [Id],
  next_id: Id,
) -> Source<Item>? {
  proved require entries.all_distinct(each => each.id)
  proved require @step_count() <= plays.size

  claim if result is some(source) {
    identical(source.entries, old entries) and (old self).describes_lap_of(source)
  }

  if not @passes_checks(entries.map(each => each.id), plays, next_id) { return none }

  waiting = still_to_play(@waiting, @place, @order, entries.size)

  var steps = List.filled(plays.size - @steps.size, Step.blank())
  spec saved_steps = @steps
  spec blanks = steps.size
  for at, step in take @steps {
    invariant steps.size == blanks + at
    invariant every index in 0..blanks { not steps[index].is_choice }
    invariant every index in blanks..steps.size { saved_steps[index - blanks].is_of(steps[index]) }

    steps.push(try step.restore())
  }

  choices_since_restart = steps.last_items(@steps_since_restart).count(step => step.is_choice)
  if choices_since_restart > max_choices { return none }
  Source {
    entries,
    waiting,
    missed: take @missed,
    place: @place,
    order: take @order,
    steps,
    steps_since_restart: @steps_since_restart,
    choices_since_restart,
  }
}

fn SavedStep.restore(take self) -> Step? {
  SavedStep { on, following, was_at_start, taken, ended, is_choice } = take self
  if has_repeats(taken) { return none }
  if on is some(id) and (was_at_start or taken.has(id)) { return none }
  if ended is some(lap) {
    if (on else lap.newest) > lap.newest or taken.any(id => id > lap.newest) { return none }
  }

  Step { on, following, was_at_start, taken, ended, is_choice }
}

// Stands in for the oldest play's step, which is never undone.
fn Step.blank() -> Step {
  Step { on: none, following: none, was_at_start: false, taken: [], ended: none, is_choice: false }
}

spec fn SavedStep.is_of(self, step: Step) -> Bool {
  @is_choice == step.is_choice and @taken == step.taken and identical(@ended, step.ended)
}

// Whether this has the very place and rows of the source's lap. It says nothing of the way back.
pub spec fn SavedSource.describes_lap_of<Item: Owned + Copy>(self, source: Source<Item>) -> Bool {
  @place == source.place
    and @order.plays_like(source.order)
    and (@order is :listed or @waiting == source.waiting.items())
}
