fn three_of_four() -> Layout { Layout(Quorums { group_size: 4, copies: 3, acks: 2 }) }

test "entries go round the group" {
  layout = three_of_four()
  expect layout.stripe(0) == [0, 1, 2]
  expect layout.stripe(1) == [1, 2, 3]
  expect layout.stripe(2) == [2, 3, 0]
  expect layout.stripe(3) == [3, 0, 1]
  expect layout.stripe(4) == [0, 1, 2]
}

test "a swap moves later entries, and leaves earlier ones" {
  layout = three_of_four().swapped(Swap { failed: 1, spare: 7 }, 5)
  expect layout.stripe(4) == [0, 1, 2]
  expect layout.stripe(5) == [7, 2, 3]
  expect layout.stripe(8) == [0, 7, 2]
}

test "two swaps at the same entry make one segment" {
  first = each(0, 5)
  layout = three_of_four()
    .swapped(Swap { failed: 1, spare: 7 }, first)
    .swapped(Swap { failed: 2, spare: 6 }, first)
  expect layout.current() == Segment { first, group: [0, 7, 6, 3] }
  expect layout.segments.size == if first == 0 { 1 } else { 2 }
}
