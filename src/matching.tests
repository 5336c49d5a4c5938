type Song = one | two | three

test "as many items are paired as can be, each with an equal one" (
  before: List<Song>,
  after: List<Song>,
) {
  var used = Set<Size>()
  for now, index in old_indexes(before, after) {
    was = index else continue
    expect before[was] == after[now] and not used.has(was)
    used.add(was)
  }

  expect used.size == Song.all.sum(song => min(copies(before, song), copies(after, song)))
}

fn copies(songs: [Song], song: Song) -> Int { songs.count(other => other == song) }
