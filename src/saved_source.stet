// How far playback has got through the source, and the way back, as they're saved.

part of source

pub type SavedSource {
  // This is empty for a listed lap, which has all that follows its place.
  waiting: List<Size>,
  place: Place,
  order: Order,
  steps: List<Step>,
  steps_since_restart: Size,
}

pub SavedSource is Bytes

// A step is tested against its type's claims as it's read.
pub Step is Bytes
pub EndedLap is Bytes

pub fn Source.saved(self) -> SavedSource {
  SavedSource {
    waiting: if @order is :listed { [] } else { @waiting.into_list() },
    place: @place,
    order: @order,
    steps: @steps,
    steps_since_restart: @steps_since_restart,
  }
}

// Returns none if the source would break a rule.
pub fn SavedSource.restore<Item: Owned + Copy>(
  take self,
  take entries: List<Entry<Item>>,
) -> Source<Item>? {
  proved require entries.all_distinct(each => each.id)

  if not @has_sound_lap(entries.size) or not @has_sound_steps() { return none }
  waiting = still_to_play(@waiting, @place, @order, entries.size)
  choices_since_restart = @steps.last_items(@steps_since_restart).count(step => step.is_choice)
  if choices_since_restart > max_choices { return none }
  Source {
    entries,
    waiting,
    place: @place,
    order: take @order,
    steps: take @steps,
    steps_since_restart: @steps_since_restart,
    choices_since_restart,
  }
}

// Whether the lap fits a list of this size, and gives no entry two turns.
fn SavedSource.has_sound_lap(self, size: Size) -> Bool {
  is_in_list = match @place {
    :on(position) => position < size and not @waiting.has(position)
    :before(position) => position <= size
  }

  is_in_list
    and @waiting.all(position => position < size)
    and Set.of(@waiting).size == @waiting.size
    and (@order is not :listed or @waiting.is_empty())
}

// Whether the laps that Previous can reopen are shuffled if this one is, and no other choice has
// kept its lap.
fn SavedSource.has_sound_steps(self) -> Bool {
  abandoned = Size.of(@steps.size - @steps_since_restart) else return false
  @steps[..abandoned].all(step => not step.is_choice or step.taken.is_empty())
    and @steps[abandoned..].all(step => {
      lap = step.ended else return not step.is_choice
      lap.order.is_shuffled() == @order.is_shuffled()
    })
}

pub fn Source.can_undo(self, plays: Size) -> Bool { @steps.size == plays }
