// A plain model of a listener, who makes random calls and keeps lists of what they should do.
import playqueue { Entry, Repeat }
import random
import ./checks { are_distinct }
import ./letters { Letters, items, lap_ids, playing, source_ids }
import ./random_calls { edit_source, random_letter }

pub type Action =
  | next
  | finish
  | previous
  | skip_to
  | play_source
  | play_next
  | add_to_queue
  | drag
  | bring_up
  | remove
  | set_repeat
  | shuffle
  | unshuffle
  | edit_source
  | trim_history

// What the listener knows, without looking inside the queue.
pub type Listener {
  played: List<Entry<Char>> = [],
  trimmed: List<Entry<Char>> = [],
  queued: List<Char> = [],
  is_shuffled: Bool = false,
  // Whether a source row has been dragged or removed since the listener last began a lap.
  has_rearranged: Bool = false,
  // The ids that have had their turn in this shuffled lap.
  had_turn: Set<Int> = Set(),
  // Those of them that really played.
  heard: Set<Int> = Set(),
  undos: List<Undo> = [],
}

type Undo =
  | give_back(List<Int>)
  | reopen(had_turn: Set<Int>, heard: Set<Int>)
  | unchoose(had_turn: Set<Int>, heard: Set<Int>, has_rearranged: Bool)

pub fn Listener.new() -> Listener { Listener {} }

pub fn random_session(edit rng: random.Rng) -> Letters {
  var queue = playing("aabcde", 0), listener = Listener.new()
  for _ in 0..rng.below(30) { listener.act(edit queue, random_action(edit rng), edit rng) }
  queue
}

// Next and Previous are favored, so that sessions cross the ends of laps in both directions.
pub fn random_action(edit rng: random.Rng) -> Action {
  actions: List<Action> = copy Action.all[..] + [:next, :next, :next, :previous, :previous]
  actions[rng.below(actions.size)]
}

pub fn Listener.act(edit self, edit queue: Letters, action: Action, edit rng: random.Rng) {
  rows = queue.upcoming(queue.remaining() + 9)
  row = rng.below(queue.remaining() + 1)
  letter = random_letter(edit rng)
  match action {
    :next => {
      if not rows.is_empty() { @hear(queue, rows[..1]) }
      expect queue.next() == not rows.is_empty()
    }
    :finish => {
      replays = queue.repeat is :one and not @played.is_empty()
      if not replays and not rows.is_empty() { @hear(queue, rows[..1]) }
      expect queue.finish() == (replays or not rows.is_empty())
    }
    :previous => {
      expect queue.previous() == (@played.size > 1)
      if @played.size > 1 { @go_back() }
    }
    :skip_to => if not rows.is_empty() {
      target = rng.below(rows.size)
      @hear(queue, rows[..target + 1])
      queue.skip_to(target)
    }
    :play_source => if not queue.source_entries().is_empty() {
      position = rng.below(queue.source_entries().size)
      @choose(queue.source_entries()[position])
      queue.play_source(position)
    }
    :play_next => {
      @queued.insert(0, letter)
      queue.play_next(letter)
    }
    :add_to_queue => {
      @queued.push(letter)
      queue.add_to_queue(letter)
    }
    :drag => if row < queue.remaining() { @drag(edit queue, row, rng.below(queue.remaining())) }
    :bring_up => if not queue.source_entries().is_empty() {
      @bring_up(edit queue, rng.below(queue.source_entries().size))
    }
    :remove => if row < queue.remaining() {
      if row < @queued.size { @queued.remove(row) } else { @give_up(rows[row]) }
      queue.remove(row)
      expect queue.upcoming(queue.remaining()) == rows[..row] + rows[row + 1..queue.remaining() + 1]
    }
    :set_repeat => queue.set_repeat([Repeat.off, Repeat.all, Repeat.one][rng.below(3)])
    :shuffle => {
      @begin_lap()
      @is_shuffled = true
      queue.shuffle(rng.next())
    }
    :unshuffle => {
      if @is_shuffled { @begin_lap() }
      @is_shuffled = false
      queue.unshuffle()
    }
    :edit_source => {
      before = lap_ids(queue)
      kind = edit_source(edit queue, edit rng)
      if kind is :switch { @begin_lap() }

      // An unshuffled lap may follow entries that move, but no other edit disturbs it.
      if @is_shuffled or kind is :insert | :remove {
        expect lap_ids(queue).filter(id => before.has(id))
          == before.filter(id => source_ids(queue).has(id))
      }
    }
    :trim_history => @trim(edit queue, rng.below(12))
  }
}

pub fn Listener.trim(edit self, edit queue: Letters, count: Size) {
  while @played.size > count + 1 { @trimmed.push(@played.remove(0)) }
  queue.trim_history(count)
}

// Notes that the last of these upcoming rows is about to play.
fn Listener.hear(edit self, queue: Letters, rows: [Entry<Char>]) {
  @played.push(rows[rows.size - 1])
  if rows.size <= @queued.size {
    @queued.remove(rows.size - 1)
  } else if @is_shuffled {
    turns = rows[@queued.size..].map(entry => entry.id)
    left = source_ids(queue).count(id => not @had_turn.has(id))
    @undos.push(if turns.size > left { :reopen(@had_turn, @heard) } else { :give_back(turns) })
    for id in turns {
      if source_ids(queue).all(other => @had_turn.has(other)) {
        @had_turn = Set()
        @heard = Set()
      }

      expect not @had_turn.has(id) and not @heard.has(id)
      @had_turn.add(id)
    }

    @heard.add(turns[turns.size - 1])
  } else {
    @undos.push(:give_back([]))
  }
}

fn Listener.choose(edit self, entry: Entry<Char>) {
  @played.push(entry)
  @undos.push(:unchoose(@had_turn, @heard, @has_rearranged))
  while @undos.count(undo => undo is :unchoose(_, _, _)) > 10 { @undos.remove(0) }
  @had_turn = Set.of([entry.id])
  @heard = @had_turn
  @has_rearranged = false
}

fn Listener.go_back(edit self) {
  left = @played.remove(@played.size - 1)
  if left.origin is :queued { return @queued.insert(0, left.item) }
  @heard.swap_remove(left.id)
  match @undos.pop() {
    some(:give_back(turns)) => @had_turn.retain(id => not turns.has(id))
    some(:reopen(had_turn, heard)) => {
      @had_turn = had_turn
      @heard = heard
    }
    some(:unchoose(had_turn, heard, has_rearranged)) => {
      @had_turn = had_turn
      @heard = heard
      @has_rearranged = has_rearranged
    }
    none => {
      @had_turn.retain(id => id != left.id)
      if @latest_source_id() is some(id) {
        @had_turn.add(id)
        @heard.add(id)
      }
    }
  }
}

fn Listener.drag(edit self, edit queue: Letters, from: Int, to: Int) {
  if from < @queued.size <= to {
    expect queue.drag(from, to) fails :behind_source
    return
  }

  var rows = queue.upcoming(queue.remaining())
  dragged = rows.remove(from)
  rows.insert(to, dragged)
  if from < @queued.size {
    @queued = items(rows[..@queued.size])
  } else if to < @queued.size {
    @queued.insert(to, dragged.item)
    @give_up(dragged)
  } else if from != to {
    @has_rearranged = true
  }

  queue.drag(from, to)
  expect items(queue.upcoming(queue.remaining())) == items(rows)
}

fn Listener.bring_up(edit self, edit queue: Letters, position: Int) {
  entry = queue.source_entries()[position]
  if @latest_source_id() == entry.id {
    expect queue.bring_up(position) fails :latest_to_play(position)
    return
  }

  rows = queue.upcoming(queue.remaining())
  var dragged = copy queue
  queue.bring_up(position)
  if dragged.upcoming(1) == [entry] {
    expect queue.save() == dragged.save()
    return
  }

  if rows.find(entry) is some(row) {
    @drag(edit dragged, row, 0)
    expect queue.save() == dragged.save()
    return
  }

  top = queue.upcoming(1)[0]
  expect queue.upcoming(queue.remaining()) == [top] + rows
  @has_rearranged = true
  if @queued.is_empty() and not (@is_shuffled and @heard.has(entry.id)) {
    expect top == entry
    @had_turn.swap_remove(entry.id)
  } else {
    @queued.insert(0, entry.item)
  }
}

fn Listener.give_up(edit self, entry: Entry<Char>) {
  @had_turn.add(entry.id)
  @has_rearranged = true
}

fn Listener.begin_lap(edit self) {
  @had_turn = Set()
  if @latest_source_id() is some(id) { @had_turn.add(id) }
  @heard = @had_turn
  @undos.clear()
  @has_rearranged = false
}

fn Listener.latest_source_id(self) -> Int? {
  (@trimmed + @played).last_where(entry => entry.origin is :source)?.id
}

pub fn Listener.check(self, queue: Letters) {
  expect queue.current() == @played.last()
  expect queue.history() == @played[..max(@played.size - 1, 0)]
  expect queue.is_shuffled() == @is_shuffled

  rows = queue.upcoming(queue.remaining() + 9)
  expect items(rows[..@queued.size]) == @queued
  expect rows[..@queued.size].all(entry => entry.origin is :queued)
  expect rows[@queued.size..].all(entry => queue.source_entries().has(entry))

  ids = source_ids(queue)
  expect are_distinct(ids + rows[..@queued.size].map(entry => entry.id))
  expect are_distinct(lap_ids(queue))
  if @is_shuffled {
    expect lap_ids(queue).sorted() == ids.filter(id => not @had_turn.has(id)).sorted()
  } else if not @has_rearranged and @latest_source_id() is some(id) and ids.find(id) is some(at) {
    expect lap_ids(queue) == ids[at + 1..]
  }
}
