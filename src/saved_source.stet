// How far playback has got through the source, and the way back, as they're saved.

part of source

pub type SavedSource {
  // This is empty for a listed lap, which has all that follows its place.
  waiting: List<Size>,
  place: Place,
  order: Order,
  steps: List<Step>,
  steps_since_restart: Size,
}

pub SavedSource is Bytes

// A step is tested against its type's claims as it's read.
pub Step is Bytes
pub EndedLap is Bytes

// Keeps the latest `count` steps, and nothing that only those before them needed.
pub fn Source.saved(self, count: Size) -> SavedSource {
  var saved = SavedSource {
    waiting: if @order is :listed { [] } else { @waiting.into_list() },
    place: @place,
    order: @order,
    steps: @steps.last_items(count),
    steps_since_restart: min(@steps_since_restart, count),
  }

  saved.forget_spent_drags(@ids())
  saved
}

// A drag only matters while its entry can still wait in that lap.
fn SavedSource.forget_spent_drags(edit self, ids: [Id]) {
  abandoned = @steps.size - @steps_since_restart
  for edit step in @steps[..abandoned] { step.ended = none }

  // Going back to before a lap began can bring any entry into it. That can happen to every lap but
  // the one that the history starts in.
  if abandoned > 0 { return }
  var may_wait = Set<Id>()
  for edit step in @steps {
    may_wait.extend(step.taken)
    if edit step.ended is some(lap) { return lap.order.keep_drags_of(may_wait) }
  }

  for position in @waiting { may_wait.add(ids[position]) }
  @order.keep_drags_of(may_wait)
}

pub fn SavedSource.step_count(self) -> Size { @steps.size }

// Returns a source with a step for each of its `plays`, or none if it would break a rule.
pub fn SavedSource.restore<Item: Owned + Copy>(
  take self,
  take entries: List<Entry<Item>>,
  plays: Size,
) -> Source<Item>? {
  proved require entries.all_distinct(each => each.id)
  proved require @step_count() <= plays

  if not @has_sound_lap(entries.size) or not @has_sound_steps() { return none }
  waiting = still_to_play(@waiting, @place, @order, entries.size)
  choices_since_restart = @steps.last_items(@steps_since_restart).count(step => step.is_choice)
  if choices_since_restart > max_choices { return none }
  Source {
    entries,
    waiting,
    place: @place,
    order: take @order,
    steps: List.filled(plays - @steps.size, Step.blank()) + take @steps,
    steps_since_restart: @steps_since_restart,
    choices_since_restart,
  }
}

// Whether the lap fits a list of this size, and gives no entry two turns.
fn SavedSource.has_sound_lap(self, size: Size) -> Bool {
  is_in_list = match @place {
    :on(position) => position < size and not @waiting.has(position)
    :before(position) => position <= size
  }

  is_in_list
    and @waiting.all(position => position < size)
    and Set.of(@waiting).size == @waiting.size
    and (@order is not :listed or @waiting.is_empty())
}

// Whether the laps that Previous can reopen are shuffled if this one is, and no other choice has
// kept its lap.
fn SavedSource.has_sound_steps(self) -> Bool {
  abandoned = Size.of(@steps.size - @steps_since_restart) else return false
  @steps[..abandoned].all(step => not step.is_choice or step.taken.is_empty())
    and @steps[abandoned..].all(step => {
      lap = step.ended else return not step.is_choice
      lap.order.is_shuffled() == @order.is_shuffled()
    })
}

// Stands in for the oldest play's step, which is never undone.
fn Step.blank() -> Step {
  Step { on: none, following: none, was_at_start: false, taken: [], ended: none, is_choice: false }
}
