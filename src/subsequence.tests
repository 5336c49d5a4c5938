type Song = one | two | three | four

test "it finds as long a subsequence as the plain way does" (a: List<Song>, b: List<Song>) {
  first = a.first_items(max_misses)
  second = b.first_items(max_misses)
  size = plain_size(first, second)
  expect longest(first, second, size) is none
  if size == 0 { return }

  pairs = longest(first, second, size - 1) else []
  expect pairs.size == size
  for at, (in_first, in_second) in pairs {
    expect first[in_first] == second[in_second]
    if at > 0 {
      expect pairs[at - 1].0 < in_first and pairs[at - 1].1 < in_second
    }
  }
}

test "it gives up just past its limit" {
  // Reversing a list leaves one item in order.
  (misses, expected) = each((100, some(1)), (101, none))
  items = List.filled_by(misses + 1, item => item)
  expect longest(items, items.reversed(), 0).map(pairs => Int(pairs.size)) == expected
}

fn plain_size(first: [Song], second: [Song]) -> Size {
  var sizes: List<List<Size>> = List.filled(first.size + 1, List.filled(second.size + 1, 0))
  for i, a in first {
    for j, b in second {
      sizes[i + 1][j + 1] = if a == b {
        sizes[i][j] + 1
      } else {
        max(sizes[i][j + 1], sizes[i + 1][j])
      }
    }
  }

  sizes[first.size][second.size]
}
