fn three_of_four() -> Layout { Layout(Quorums { group_size: 4, copies: 3, acks: 2 }) }

test "entries go round the group" {
  layout = three_of_four()
  expect layout.stripe(0) == [0, 1, 2]
  expect layout.stripe(1) == [1, 2, 3]
  expect layout.stripe(2) == [2, 3, 0]
  expect layout.stripe(3) == [3, 0, 1]
  expect layout.stripe(4) == [0, 1, 2]
}

test "a swap moves later entries, and leaves earlier ones" {
  layout = three_of_four().swapped(Swap { failed: 1, spare: 7 }, 5)
  expect layout.stripe(4) == [0, 1, 2]
  expect layout.stripe(5) == [7, 2, 3]
  expect layout.stripe(8) == [0, 7, 2]
}

test "two swaps at the same entry make one range" {
  first = each(0, 5)
  layout = three_of_four()
    .swapped(Swap { failed: 1, spare: 7 }, first)
    .swapped(Swap { failed: 2, spare: 6 }, first)
  expect layout.current() == Range { first, group: [0, 7, 6, 3] }
  expect layout.ranges.size == if first == 0 { 1 } else { 2 }
}

// Its ranges start at entries 0, 5, 6 and 9.
fn four_ranges() -> Layout {
  three_of_four()
    .swapped(Swap { failed: 0, spare: 4 }, 5)
    .swapped(Swap { failed: 1, spare: 5 }, 6)
    .swapped(Swap { failed: 2, spare: 6 }, 9)
}

test "each entry is in one range, and the last range ends with the log" {
  layout = four_ranges()
  expect List.filled_by(11, entry => layout.range_id_of(entry)) == [0, 0, 0, 0, 0, 1, 2, 2, 2, 3, 3]
  expect List.filled_by(4, range_id => layout.end_of(range_id, 11)) == [5, 6, 9, 11]
}

test "a range changes its group, and the others keep theirs" {
  before = four_ranges()
  after = before.regrouped(2, [7, 5, 0, 3])
  expect List.filled_by(3, at => after.stripe(6 + at)) == [[0, 3, 7], [3, 7, 5], [7, 5, 0]]
  for entry in [0, 4, 5, 9, 10] { expect after.stripe(entry) == before.stripe(entry) }
}
