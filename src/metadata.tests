fn new_store() -> Store { Store(Quorums { group_size: 3, copies: 2, acks: 2 }) }

test "of two proposals for the same version, the first wins, and both clients hear of it" {
  var store = new_store()
  record = store.handle(:fetch)
  first = record.next(:sealed(Seal { length: 4, reader: 0 }), record.layout)
  second = record.next(:sealed(Seal { length: 5, reader: 1 }), record.layout)
  expect store.handle(:replace(first)) == first
  expect store.handle(:replace(second)) == first
  expect store.handle(:fetch) == first
}

test "a proposal can't skip a version or go back" {
  var store = new_store()
  record = store.handle(:fetch)
  expect store.handle(:replace(Record { ..record, version: each(0, 2), state: :recovering }))
    == record
}
