// The order of a whole lap. A shuffled lap's order comes from its seed, and each seed leads to the
// next, so laps that haven't begun can be listed just as they'll play. A save holds just the seed,
// so the laps that one gives must never change.

import random
import ./entry { Id }

// A rearranged lap began in the list's order, and then had a row dragged or removed. Its set is
// boxed because each play in the history has room for an Order.
pub type Order = listed | rearranged(dragged: Box<Set<Id>>) | shuffled(seed: u64)

pub fn Order.is_shuffled(self) -> Bool { self is :shuffled(_) }

// Stops a lap from following the list's order.
pub fn Order.rearrange(edit self) {
  if self is :listed { self = :rearranged(Box.of(Set<Id>())) }
}

pub fn Order.has_drags_only_below(self, limit: Id) -> Bool {
  :rearranged(dragged) = self else return true
  dragged.all(id => id < limit)
}

// This sorts them too. An entry can be brought up after its drag is forgotten, and a save's bytes
// mustn't depend on whether it was.
pub fn Order.keep_drags_of(edit self, ids: Set<Id>) {
  :rearranged(dragged) = self else return
  self = :rearranged(Box.of(Set.of(dragged.keys().filter(id => ids.has(id)).sorted())))
}

// Mixes a caller's random number, so that numbers that are close together don't share their laps.
pub fn shuffle_from(number: i128) -> Order {
  var rng = random.new(number)
  :shuffled(rng.next())
}

// Returns the order of the lap that comes next, once `skipped` laps have been passed over.
pub fn Order.next(self, skipped: Int = 0) -> Order {
  match self {
    :listed | :rearranged(_) => :listed
    :shuffled(seed) => :shuffled(seed +% u64.wrap(skipped) +% 1)
  }
}

// Returns each position in `ids` once. In a shuffle, an entry's rank depends only on the seed and
// its own id, so adding, removing or moving one entry doesn't reorder the others.
pub fn Order.lap(self, ids: [Id]) -> List<Size> {
  claim is_whole_lap(result, ids.size)

  var lap = positions(0, ids.size)
  if self is :shuffled(seed) {
    ranks = ids.map(id => rank(id, seed))
    lap.sort_by_int(position => ranks[position])
  }

  lap
}

// Returns the lap that comes `skipped` laps after the next, if this one ends on position `last`. It
// doesn't work out the laps in between.
pub fn Order.later_lap(self, skipped: Int, last: Size?, ids: [Id]) -> List<Size> {
  claim is_whole_lap(result, ids.size)

  // Two entries can only take turns.
  if skipped == 0 or ids.size <= 2 { return @next().lap_after(last, ids) }

  // With more, how a lap ends doesn't depend on the lap before it.
  @next(skipped).lap_after(@next(skipped - 1).lap(ids).last(), ids)
}

// Returns the lap to play straight after the entry at position `last`.
fn Order.lap_after(self, last: Size?, ids: [Id]) -> List<Size> {
  claim is_whole_lap(result, ids.size)

  var lap = @lap(ids)

  // A shuffle that played the same entry twice running would sound broken.
  if self is :shuffled(_) and lap.size > 1 and last == lap[0] { lap.swap(0, 1) }
  lap
}

pub fn positions(from: Size, to: Size) -> List<Size> {
  List.filled_by(to - from, offset => from + offset)
}

fn rank(id: Id, seed: u64) -> Int {
  var rng = random.stream(seed, id)
  Int(rng.next() >> 1)
}

// Whether two orders are the same, apart from which entries were dragged.
pub spec fn Order.plays_like(self, other: Order) -> Bool {
  match self {
    :listed => other is :listed
    :rearranged(_) => other is :rearranged(_)
    :shuffled(seed) => other is :shuffled(other_seed) and seed == other_seed
  }
}

// Whether a lap has each position of a list of this size exactly once.
pub spec fn is_whole_lap(lap: [Size], size: Int) -> Bool {
  lap.size == size
    and has_no_repeats(lap, size)
    and every position: Size { position >= size or lap.has(position) }
}

// Whether these are all different positions in a list of this size.
pub spec fn has_no_repeats(rows: [Size], size: Int) -> Bool {
  rows.all_distinct(position => position) and every position in rows { position < size }
}

// Once the next lap has begun, the laps after it are the ones that were foreseen.
pub proof fn later_laps_stand(order: Order, skipped: Int, last: Size?, ids: [Id]) {
  require ids.size > 0, 0 <= skipped < Int.max_value()

  claim order.next().later_lap(skipped, order.later_lap(0, last, ids).last(), ids)
    == order.later_lap(skipped + 1, last, ids)
}
