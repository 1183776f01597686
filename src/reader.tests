import ./layout { Quorums }

fn Record.with_state(self, state: metadata.State) -> Record { @next(state, @layout) }
fn open_record() -> Record { Record(Quorums { group_size: 2, copies: 2, acks: 2 }) }
fn recovering_record() -> Record { open_record().with_state(:recovering) }

// Node 0 has said that 3 entries are acknowledged.
fn searching_reader() -> Reader {
  var reader = Reader(7, 2)
  _ = reader.on_reply(:store(recovering_record()))
  _ = reader.on_reply(:node(0, :fenced(3)))
  reader
}

test "a reader marks the record, fences, searches and seals" {
  var reader = Reader(7, 2)
  expect reader.on_timeout() == [:store(:fetch)]
  expect reader.on_reply(:store(open_record())) == [:store(:replace(recovering_record()))]
  expect reader.on_reply(:store(recovering_record())) == [:node(0, :fence), :node(1, :fence)]
  expect reader.on_reply(:node(0, :fenced(3))) == [:node(1, :read(3)), :node(0, :read(3))]

  seal = Seal { length: 3, reader: 7 }
  sealed = recovering_record().with_state(:sealed(seal))
  expect reader.on_reply(:node(1, :absent(3))) == [:store(:replace(sealed))]
  expect reader.on_timeout() == [:store(:replace(sealed))]
  expect reader.seal is none
  expect reader.on_reply(:store(sealed)).is_empty()
  expect reader.seal == seal
  expect reader.on_timeout().is_empty()
}

test "a reader that loses the race takes the winner's length" {
  var reader = searching_reader()
  _ = reader.on_reply(:node(1, :absent(3)))
  seal = Seal { length: 4, reader: 0 }
  _ = reader.on_reply(:store(recovering_record().with_state(:sealed(seal))))
  expect reader.seal == seal
}

test "a late record doesn't start the recovery again" {
  var reader = searching_reader()
  expect reader.on_reply(:store(each(open_record(), recovering_record()))).is_empty()
  expect reader.on_timeout() == [:node(1, :read(3)), :node(0, :read(3)), :store(:fetch)]
}
